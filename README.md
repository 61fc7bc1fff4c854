# Dish Margin Change Explainer

Explains why each dish earns more or less per plate than it did. It splits the change in margin into
supplier price, yield, portion and selling price effects, which add up to the cent.

    stet build                                # writes the program to tmp/main
    tmp/main example/q1 example/q2
    tmp/main --detail example/q1 example/q2   # also lists the ingredients behind each effect

The first run prints:

    Margin per plate, from example/q1 to example/q2

    Dish           Before  After  Change  Supplier price  Yield  Portion  Selling price
    Rack of lamb    29.49  25.76   -3.73           -1.88  -0.97    -1.88          +1.00
    Fries            5.50   5.50    0.00            0.00   0.00     0.00           0.00
    Roast chicken   20.85  22.09   +1.24           -0.26   0.00     0.00          +1.50

    On only one menu
      Crab cakes: dropped, and had a margin of 10.70
      Omelette: added, with a margin of 12.92

    Flagged and left uncosted
      Tomato soup: Cream needs a density (1 cup = ? g) in example/q2/conversions.csv

A minus sign is margin lost. [example/report.txt](example/report.txt) shows `--detail`. The exit code
is 0 if every dish was costed, 1 if one was flagged, and 2 if the files have mistakes, which are
listed by line, or the report couldn't be written.

## The files
Each period is a folder of CSV files, saved as UTF-8. Start a new period by copying the last one.

| File | Columns | A line |
|-|-|-|
| menu.csv | `dish,price` | `Rack of lamb,42.00` |
| recipes.csv | `dish,ingredient,portion` | `Rack of lamb,Lamb rack,8 oz` |
| prices.csv | `ingredient,price,per,yield` | `Lamb rack,216.00,case,75%` |
| conversions.csv, if needed | `ingredient,amount,equals` | `Lamb rack,1 case,12 lb` |

- To keep a recipe that you're not selling, give the dish the price **`off`** in menu.csv. It's then
  not on that period's menu, and needs no recipe or prices there. A recipe line whose dish is named
  in neither period's menu.csv is a mistake, since it's probably misspelled.
- A **portion** is what goes into one plate after trimming, such as `6 oz`, `1/2 each` or `1 1/2 tsp`.
- A **yield** needs its percent sign, and a blank one is 100%.
- A **conversion** gives a pack size (`1 case,4 x 5 lb`), a density (`1 cup,238 g`) or a piece size
  (`1 each,50 g`). They chain, so a case can hold cans that hold ounces.
- The built-in **units** are mg, g, kg, oz and lb; ml, cl, dl, L, tsp, tbsp, fl oz, cup, pt, qt and
  gal, in US sizes; and each and dozen. `oz` is always a weight.
- A built-in unit followed by a **pack word**, or its plural, is just that unit, as in `50 lb sack`,
  `50# sack`, `12 x 750 ml bottles` or `15 dozen case`. The pack words are bag, block, bottle, box,
  can, carton, case, jar, jug, pail, sack and tub. `10# can` is a mistake: write `#10 can` for the
  size of can, or `10 lb` for the weight.
- Anything else, such as `sack`, `#10 can` or `1 cup chopped`, is a **unit of your own**, and means
  what that ingredient's conversions say. So `2 oz ladle` counts as two of "oz ladle", and
  `5 kg drum` as five of "kg drum". Convert those as they're written: `2 oz ladle,2 fl oz`.

## How the change is divided
An ingredient costs price × portion ÷ yield. When several of those move at once, each gets its
average effect over the six orders in which they could have changed (its Shapley value). An added or
dropped ingredient is all portion effect. A renamed one is dropped and added, so keep an
ingredient's name when you change supplier.

A changed conversion has no effect of its own. A smaller pack at the same price is a price rise, and
fewer servings from a pack of the same size are a bigger portion. Give the pack's weight or volume
as well as its servings, since otherwise fewer servings look like a smaller pack. If a pack and its
number of servings both change, all of it is supplier price unless you give the serving's own weight
or volume (`1 glass,150 ml`). A new density can count as supplier price too.

The arithmetic is exact. Each plate's cost is rounded once, to the nearest cent. Each effect is then
rounded up or down so that they add up, with the largest fractions of a cent going up, and so is
each ingredient's part of an effect.

## What's proved and what's tested
The proofs start from the two periods as they've been read, with names matched and ounces, cups and
dozens turned into grams, milliliters and items. They stop at the figures, before those are printed.
They assume the claims of Stet's own libraries.

**Proved,** for every run that finishes:
- The four effects add up to the change in margin, and the ingredients' parts add up to each effect.
  The selling price effect is the change in the menu price (src/effects.stet).
- A margin is the menu price less the plate's exact cost, to the nearest cent. The plate has each
  ingredient of that period's recipe once (src/comparison.stet), at that period's price, yield and
  conversions (src/costing.stet).
- Every pack size, density or piece size that's used follows from your conversions, and one is found
  whenever a chain of them leads to it. A conversion is refused as a contradiction only if it is
  one, and a line between units that already convert has to agree (src/conversions.stet).
- A yield that's written the same in both periods gets exactly 0. So does a price or a portion, but
  only if all of that ingredient's conversions are written the same too. An added or dropped
  ingredient gets no price or yield effect.
- Each ingredient is compared in one unit for both periods, such as grams or slices, and its price
  and portion are converted to that exactly. Counted in that unit, a higher price, a lower yield or
  a bigger portion is never a gain, nor the reverse a loss. Each effect, and each ingredient's part
  of it, is less than a cent from its Shapley value.
- Each dish on either menu gets exactly one outcome. It's flagged, with a reason and no figures,
  just when it lacks a recipe, a price, a conversion, or a unit to compare its two portions in.
  Otherwise it's explained, added or dropped, by the menus that it's on (src/comparison.stet).
- There's no report while a recipe that was read is for a dish that neither menu.csv names
  (src/main.stet).

**Only tested:**
- Reading the files: numbers, the sizes of the built-in units, that a pack word changes no built-in
  unit, matching names, `off`, and listing mistakes, including an unknown dish on a line whose
  portion is 0.
- Which unit an ingredient is compared in. When a conversion changes, that decides whether price or
  portion is blamed, though never the margin. The tests check that the supplier isn't blamed for a
  pack of the same price and size. They also check that nothing is blamed when the same amount is
  rewritten in other units, or when only a conversion that the dish doesn't need changes.
- Printing: that no dish is missing from the page, that each figure stands beside the right dish or
  ingredient, what a flag says, the order of the rows and the exit code.
- Which part gets a rounding cent, and that a run finishes without a crash.

src/model.tests and src/whole_menu.tests compare the printed report with separate models, on
generated kitchens. The second has several dishes, repeated ingredients, the chef's own units,
conversions that change or are missing, and `--detail`.

**Checked on every call,** where a failure would stop the program: that a common denominator divides
exactly, that no divisor is 0, and that each portion converts to the chosen unit.

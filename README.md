# Dish Margin Change Explainer

This command tells a chef why each dish earns more or less per plate than it used to. It reads two
periods' menus, recipes and supplier prices. A dish's margin is its selling price less the cost of
its ingredients, and the report splits the change in that margin into four effects, which add up to
the cent: supplier price, yield (the share of a purchase that's left after trimming), portion and
selling price.

## Running it
Build the program, and give it the earlier period's folder and then the later one's. To try it on
the example kitchen, run this from the project's top:

    stet build
    tmp/main example/q1 example/q2

The second command prints:

    Margin per plate, from example/q1 to example/q2

    Dish           Before  After  Change  Supplier price  Yield  Portion  Selling price
    Rack of lamb    29.49  25.76   -3.73           -1.88  -0.97    -1.88          +1.00
    Steak           24.34  23.71   -0.63           -0.29  -0.34     0.00           0.00
    Fries            5.50   5.50    0.00            0.00   0.00     0.00           0.00
    Roast chicken   20.85  22.09   +1.24           -0.26   0.00     0.00          +1.50

    In dollars, on the plates sold in example/q2

    Dish           Sold  Change  Supplier price  Yield  Portion  Selling price
    Steak           900    -567            -261   -306        0              0
    Rack of lamb    120    -448            -226   -116     -226           +120
    Roast chicken   450    +558            -117      0        0           +675
    Total          1470    -457            -604   -422     -226           +795

    On only one menu
      Crab cakes: dropped, and had a margin of 10.70
      Omelette: added, with a margin of 12.92

    Flagged and left uncosted
      Tomato soup: Cream needs a density (1 cup = ? g) in example/q2/conversions.csv

A minus sign is margin lost. Add `--detail`, or `-d`, to see the ingredients behind each effect, as
in [example/report.txt](example/report.txt).

The exit code is 0 if every dish was costed, and 1 if one was flagged, as the soup is here. It's 2
if the report couldn't be written, or if the files have mistakes. Those are listed by line, in place
of the report.

## The files
Each period is a folder of CSV files, saved as UTF-8. Start a new period by copying the last one.

| File | Columns | A line |
|-|-|-|
| menu.csv | `dish,price`, and `sold` if you like | `Rack of lamb,42.00,120` |
| recipes.csv | `dish,ingredient,portion` | `Rack of lamb,Lamb rack,8 oz` |
| prices.csv | `ingredient,price,per,yield` | `Lamb rack,216.00,case,75%` |
| conversions.csv, if needed | `ingredient,amount,equals` | `Lamb rack,1 case,12 lb` |
| preps.csv, if needed | `prep,makes` | `Demi-glace,2 qt` |

- To keep a recipe that you're not selling, give the dish the price **`off`** in menu.csv. It's then
  not on that period's menu, and needs no recipe or prices there. A recipe line whose dish is named
  in neither period's menu.csv or preps.csv is a mistake, since it's probably misspelled. So is one
  that's left under a name from the other period's preps.csv, as after renaming a sauce, unless its
  own period has a price for that name or uses it in a recipe.
- **`sold`** is a count of plates, in digits only, or blank if you don't know it. Anything else is a
  mistake in either period, but only the later period's counts are used.
- A **portion** is what goes into one plate or batch after trimming, such as `6 oz`, `1/2 each` or
  `1 1/2 tsp`. Only a whole number, with no decimal point, may come before a fraction.
- A **yield** needs its percent sign, and a blank one is 100%.
- A **conversion** gives a pack size (`1 case,4 x 5 lb`), a density (`1 cup,238 g`) or a piece size
  (`1 each,50 g`). They chain, so a case can hold cans that hold ounces.
- The built-in **units** are mg, g, kg, oz and lb; ml, cl, dl, L, tsp, tbsp, fl oz, cup, pt, qt and
  gal, in US sizes; and each and dozen. `oz` is always a weight.
- A built-in unit followed by a **pack word**, or its plural, is just that unit, as in `50 lb sack`,
  `50# sack`, `12 x 750 ml bottles` or `15 dozen case`. The pack words are bag, block, bottle, box,
  can, carton, case, jar, jug, pail, sack and tub. `10# can` is a mistake: write `#10 can` for the
  size of can, or `10 lb` for the weight.
- Anything else, such as `sack`, `#10 can` or `1 cup chopped`, is a **unit of your own**, and means
  what that ingredient's conversions say. So `2 oz ladle` counts as two of "oz ladle", and
  `5 kg drum` as five of "kg drum". Convert those as they're written: `2 oz ladle,2 fl oz`.
- A **preparation** is something house-made. List it in preps.csv with the size of one batch, and
  put that batch's ingredients in recipes.csv under its name (`Demi-glace,Stock,2 gal`). A dish or
  another preparation then uses it like any ingredient, with any conversions under its name, and
  pays for its share of the batch. It can't also have a supplier price, be named in menu.csv, be
  listed twice, contain itself or head a chain of more than six preparations, even if it's unused.
  Anything that it lacks flags only the dishes that need it.

### What can spoil a margin
These are accepted with no warning, but may not mean what you intended.

- **A yield on a preparation is ignored,** whether it's in prices.csv or in an extra column of
  preps.csv. Give the usable amount as `makes`.
- **`1 ea case` is one item,** since the pack word is ignored. Eggs at 45.00 per `1 ea case` cost
  45.00 each. Write `case` with a conversion, or `15 dozen case`.
- **A grade such as `16/20` in a portion is read as a fraction,** so `5 16/20 ct` is 5.8 shrimp. Put
  the grade in the ingredient's name.
- **Ditto marks can swallow lines.** In CSV, a cell that starts with `"` runs to the next `"`. So
  two of them in a notes column join their rows and any between, and only the first is costed. Write
  the note out.
- **A `bottle` in a recipe isn't the price's bottle.** A price per `12 x 500 ml bottles` is just for
  6 L, and `1 bottle` is whatever conversions.csv says, even an old 750 ml. Change both together, or
  buy by `12 bottles`.

## How the change is divided
An ingredient costs price × portion ÷ yield. When several of those move at once, each gets its
average effect over the six orders in which they could have changed, which is known as its Shapley
value. An added or dropped ingredient is all portion effect. A renamed one is dropped and added, so
keep an ingredient's name when you change supplier.

The arithmetic is exact, and a batch's cost is never rounded. Each plate's cost is rounded once, to
the nearest cent. Each effect is then rounded up or down so that they add up, with the largest
fractions of a cent going up, and so is each line of `--detail`.

### Preparations
Each bought ingredient is followed along each of its routes to the plate, such as Bones in Stock in
Demi-glace. Its price and pack are supplier price, and its trim is yield. How much of the
preparation goes on the plate is portion.

Within a batch, what counts is how much of an ingredient goes into each unit made. A change in that
is yield if the batch changed size, and otherwise portion. So reducing a sauce further is yield,
more butter in the same batch is portion, and doubling the whole batch is neither. **If a batch's
size and recipe both change, the net change is yield,** since the files can't tell the two apart. A
batch has changed size if its `makes` did, or if a conversion changes what that comes to in the unit
that the preparation is compared in.

Anything that's added or dropped, at any depth, is one ingredient, and all portion. Something that's
made in one period and bought in the other is one ingredient too. While it's made, its price is the
batch's cost, and its yield is 100%.

With `--detail`, Supplier price has a line for each route whose price changed. Yield and Portion
have one line for a preparation on the plate, which quotes the changes inside it.

### Packs and pots
A changed conversion has no effect of its own. Each ingredient or preparation is compared in one
unit for both periods, such as ounces, slices or bottles. A change in how much of that unit a pack
holds is supplier price, a change in how much a batch makes is yield, and a change in how much is
served is portion. The choice of unit never changes a margin. [NOTES.md](NOTES.md) says exactly how
it's made, and this is what it comes to:

| What changed | What gets the blame |
|-|-|
| A pack is smaller, at the same price. | Supplier price |
| A pack of the same size gives fewer servings. | Portion |
| A 12 lb `case` is now called a 12 lb `box`, at the same price. | Nothing |
| `1/5 bottle` of 750 ml is now `1/4 bottle` of 600 ml, which is the same pour. | Supplier price |
| A batch makes `1 pot`, and the pot goes from 2 qt to 1.5 qt. | Yield |
| A pan of the same weight is cut into fewer pieces. | Portion |

A pack is known by its size, whatever it's called. That goes for `each` too, which is treated like
`loaf` if both periods give its weight or volume and the recipe doesn't measure by count. When a
recipe's number of pots, bottles or other items changes, per plate or per unit made, they're
compared by weight, or else by volume, if both periods give it.

So **give the weight or volume of each pack, pot and pan,** as well as its servings. The blame can
only be as good as those sizes, and has these limits:

- Without the size, fewer servings look like a smaller pack, and fewer pieces like a smaller batch.
- A pot that grows needs its weight or volume, and a count of ladles or pieces won't do. A recipe
  that takes it by the pot otherwise treats it as the same size in both periods, so doubling both
  batches shows yield and portion effects that cancel.
- If a pack and its number of servings both change, all of it is supplier price, unless you give the
  serving's own weight or volume, as in `1 glass,150 ml`.
- If a recipe's number of items stays the same, a change in their size can go unseen. `2 bunches` of
  kale, bought by the bunch, get no blame when a bunch gets heavier. To see that, write the line as
  a weight or a volume.
- A new density can count as supplier price. But a new number of ladles doesn't move something to
  weight if both periods buy or make it by volume.

### On the plates sold
The second table has each dish of the first that has a count, even 0, and is left out if there's
none. The biggest loss comes first, and ties go by name. Total adds up the figures printed above it.
`--detail` is always per plate.

Each figure is the first table's times the count, to the nearest dollar, with a half going away from
zero. **But a row always adds up,** so where it otherwise wouldn't, as few effects as possible are
rounded the other way, starting with the closest to a half. Effects of -1.30 and -1.40 are shown as
-1 and -2, since the change is -3.

## What's proved and what's tested
`stet prove` checks the proofs, and `stet test --scripts` runs the tests.

### Proved
These hold for every run that finishes. The proofs start once the files have been read, with names
matched and ounces, cups and dozens turned into grams, milliliters and items. They stop at the
figures, before those are printed, and they trust what Stet's own libraries promise.

**The figures add up.**
- A dish's four effects add up to its change in margin, and the ingredients' shares of an effect add
  up to that effect. The selling price effect is the change in the menu price.
- The table in dollars has one row for each dish of the first table that has a count, with the
  biggest loss first. A row is that dish's figures, already rounded to the cent, times the count.
  Its change is rounded to the nearest dollar, and its effects add up to that. Each effect is
  rounded up or down, so 0 stays 0 and a loss is never a gain, and they're the nearest dollars
  whenever those add up. Each figure in Total is the sum of the rows' figures.

**The margins are right.**
- A margin is the menu price less the plate's exact cost, to the nearest cent. That cost counts each
  ingredient of the period's recipe once, at that period's price, yield and conversions.
- A preparation's price is the exact cost of its batch. Where both periods make it, the things that
  are bought for it together cost exactly the plate's share of the batch, at any depth.
- Every pack size, density or piece size that's used follows from your conversions, and one is found
  whenever a chain of them leads to it. A conversion is refused as a contradiction only if it is
  one, and a line between units that already convert has to agree with them.

**What didn't change isn't blamed.** Each ingredient's or preparation's price and amounts are
converted exactly to the unit that it's compared in. These rules count in that unit, even if it's a
pot or a bottle that changed size.
- A bought ingredient gets no yield effect if its yield is written the same in both periods. The
  same goes for its price and its portion, but only if all of its conversions are written the same
  too. If it's added or dropped, it gets no price or yield effect. For an ingredient inside a batch,
  just the parts about price are proved.
- A preparation that both periods make gets no yield effect if no trim inside it changed, and each
  batch that changed size still has as much of each ingredient in each unit made.
- Such a preparation gets no portion effect if its portion and conversions are written the same,
  nothing inside it was added or dropped, and each batch that kept its size kept its amounts.
- A bought ingredient's higher price, lower yield or bigger portion is never a gain, and the reverse
  is never a loss. Inside a batch, that's proved only of the price.
- On a plate with no preparation, each effect, and each ingredient's share of it, is less than a
  cent from its average over the six orders.

**Nothing is lost or guessed.**
- Each dish with a price on either menu is dealt with exactly once. It's flagged, with a reason and
  no figures, just when it, or a preparation in it, lacks a recipe, a price, a batch size, a
  conversion, or a unit to compare two portions in. Otherwise it's explained if it's on both menus,
  and added or dropped if it's on one.
- There's no report while a recipe that was read is for something that no menu.csv or preps.csv
  names, or for something that's in neither menu.csv and that its own period doesn't make, buy or
  use. Nor is there one while a preparation has a supplier price or is named in its period's
  menu.csv.

### Only tested
- Reading the files is only tested. That covers numbers, the sizes of the built-in units, that a
  pack word changes no built-in unit, matching names, and `off`. It also covers listing mistakes,
  such as an unknown dish on a line whose portion is 0, or a preparation that's listed twice,
  contains itself or heads too long a chain.
- Which unit something is compared in is only tested, and so is the blame that "Packs and pots"
  describes. The tests also check that nothing is blamed when the same amount is rewritten in other
  units, or when only a conversion that the dish doesn't need changes.
- How a change in a preparation is divided among the effects is only tested, beyond the rules above.
  The tests check that reducing a sauce further, or serving more of it, is never a gain, and that
  something added to or dropped from a batch is all portion.
- Whether a batch changed size is only tested. It's proved just that it counts as changed if its
  size differs in the unit that it's compared in.
- Tests check, from the files to the page, that a margin is the same with each bought share written
  on the dish's own recipe. They check that scaling whole batches changes nothing, even if one takes
  another by a pot whose weight or volume is given.
- Tests check that the counts of plates are the later period's, and that a valid count changes
  nothing else in the report, nor the exit code.
- Printing is only tested: that no dish is missing from the page, that each figure stands beside the
  right dish or ingredient, that Total covers just the rows above it, what a flag or `--detail`
  says, the order of the rows and the exit code.
- Which effect or ingredient gets a rounding cent or dollar is only tested, and so is that a run
  finishes without a crash.

Many tests compare the printed report with a separate, simple calculation, on generated kitchens.
Those have repeated ingredients, units of your own, conversions that change or are missing,
preparations inside preparations, and counts of plates.

### Checked as it runs
A few things are checked on every call instead, and a failure would stop the program: that its
fractions divide exactly where they should and never by 0, that each portion and batch size converts
to the chosen unit, and that no route passes through more than six preparations.

## Finding your way in the code
The code is in src/, and each file begins by saying what it's for. A run goes through it like this:

| Step | Files |
|-|-|
| Read the periods | main, reading, cells, units, conversions, period, preps, stray_recipes |
| Match the periods up | comparison, pairing, common_measure |
| Cost each dish, and split its change | costing, batches, effects, cents, sales, dollars |
| Write the report | report, detail |

Each proved rule is a `claim` beside its code, and the longer proofs are in src/proofs/.
A test of the whole program writes its files with src/period_files.tests, and reads the report with
src/printed.tests.

# Dish Margin Change Explainer

Explains why each dish earns more or less per plate than it did. It splits the change in margin into
supplier price, yield, portion and selling price effects, which add up to the cent.

    stet build                                # writes the program to tmp/main
    tmp/main example/q1 example/q2
    tmp/main --detail example/q1 example/q2   # also lists the ingredients behind each effect

The first run prints:

    Margin per plate, from example/q1 to example/q2

    Dish           Before  After  Change  Supplier price  Yield  Portion  Selling price
    Rack of lamb    29.49  25.76   -3.73           -1.88  -0.97    -1.88          +1.00
    Fries            5.50   5.50    0.00            0.00   0.00     0.00           0.00
    Roast chicken   20.85  22.09   +1.24           -0.26   0.00     0.00          +1.50

    On only one menu
      Crab cakes: dropped, and had a margin of 10.70
      Omelette: added, with a margin of 12.92

    Flagged and left uncosted
      Tomato soup: Cream needs a density (1 cup = ? g) in example/q2/conversions.csv

A minus sign is margin lost. [example/report.txt](example/report.txt) shows `--detail`. The exit code
is 0 if every dish was costed, 1 if one was flagged, and 2 if the files have mistakes, which are
listed by line, or the report couldn't be written.

## The files
Each period is a folder of CSV files, saved as UTF-8. Start a new period by copying the last one.

| File | Columns | A line |
|-|-|-|
| menu.csv | `dish,price` | `Rack of lamb,42.00` |
| recipes.csv | `dish,ingredient,portion` | `Rack of lamb,Lamb rack,8 oz` |
| prices.csv | `ingredient,price,per,yield` | `Lamb rack,216.00,case,75%` |
| conversions.csv, if needed | `ingredient,amount,equals` | `Lamb rack,1 case,12 lb` |

- A **portion** is what goes into one plate after trimming, such as `6 oz`, `1/2 each` or `1 1/2 tsp`.
- A **yield** needs its percent sign, and a blank one is 100%.
- A **conversion** gives a pack size (`1 case,4 x 5 lb`), a density (`1 cup,238 g`) or a piece size
  (`1 each,50 g`). They chain, so a case can hold cans that hold ounces.
- The built-in **units** are mg, g, kg, oz and lb; ml, cl, dl, L, tsp, tbsp, fl oz, cup, pt, qt and
  gal, in US sizes; and each and dozen. `oz` is always a weight. Any other word, such as `sack` or
  `slice`, means what that ingredient's conversions say.

## How the change is divided
An ingredient costs price × portion ÷ yield. When several of those move at once, each gets its
average effect over the six orders in which they could have changed (its Shapley value). An added or
dropped ingredient is all portion effect. A smaller pack at the same price is a price rise.

The arithmetic is exact. Each plate's cost is rounded once, to the nearest cent. Each effect is then
rounded up or down so that they add up, with the largest fractions of a cent going up, and so is each
ingredient's part of an effect.

## What's proved and what's tested
Given each ingredient's price and portion in one measure, and how much is bought for each unit served
(1 ÷ yield), it's proved in src/effects.stet that:
- The four effects add up to the change in margin, and the ingredients' parts add up to each effect.
- The selling price effect is the change in the menu price.
- A price, yield or portion that didn't change gets exactly 0.
- An ingredient's higher price, lower yield or bigger portion is never a gain, nor the reverse a loss.

Getting those numbers from the files is only tested: reading them, converting units, matching names
and flagging dishes. So is printing the report, with no dish missing. That a margin is right to the
nearest cent, and that an effect is within a cent of its Shapley value, is tested against a separate
model on generated kitchens. That a common denominator divides exactly is checked on every call.

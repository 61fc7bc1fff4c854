# Notes

No question about the spec is open.

## Rules that must always hold
These hold for every dish, with or without preparations.

1. A dish's four effects add up to the change in its margin, to the cent. On the plates sold, they
   add up to the change as it's printed, in dollars.
2. Something that didn't change gets none of the blame, not even a rounding cent or dollar.
3. An effect never points the wrong way: dearer food, more waste or a bigger portion is never a
   gain.
4. A margin is the selling price less the true cost of the plate, with cases, ounces and cups
   converted exactly.
5. Nothing is guessed. A dish that needs a pack size, a density or a price that I haven't given is
   flagged and gets no figures, and the other dishes are still explained.
6. No dish with a price on either menu goes missing from the report.
7. A recipe line whose dish is named in neither menu.csv, and in neither preps.csv, always stops the
   report. So does one whose dish only the other period's preps.csv names, unless its own period has
   a price for that name or uses it in a recipe.
8. A built-in weight, volume or count gives the same figures with a pack word as without it, unless
   it's refused.
9. A dish's margin is exactly what it would be with its share of each bought ingredient written on
   its own recipe. A batch's cost is never rounded.
10. Multiplying a batch's size and all its amounts by one number, and changing nothing else in it,
    gets no blame. If a recipe takes the batch by the pot, a pot that grows needs its weight or
    volume in both periods. A count of ladles or pieces doesn't stand in for that.
11. A valid count of plates sold changes nothing in the report but the table in dollars, nor the
    exit code.
12. Each figure in that table's Total is the sum of those printed above it.
13. If both periods buy by the same word of my own, giving it a new name in one changes no figure,
    unless a recipe measures by it.

## Other rules that a user would notice

### Which unit something is compared in
Whatever is in both periods' recipes, on a plate or in a batch, is compared in the first of these
that both periods can convert to. If there's none, the dish is flagged.

1. Weight, or else volume, if the recipe has a new number of items, unless both periods buy or make
   it by volume.
2. The first of weight, volume and count that both periods know, if the pack kept its size in it.
3. A weight, volume or count that all of its costing passes through, or else one that it's served
   in.
4. A unit of the chef's own that it's served in: one in which the pack kept its size, then one that
   all of its costing passes through, and then by name. A case that's only bought won't do.
5. Any weight, volume or count. Count waits until this step if both periods give the weight or
   volume of an `each`, and neither recipe measures by count.

In that order:
- An *item* is `each` or any unit of the chef's own, even a slice. Its number is *new* if the lines
  in that unit add up to another number, and so does the whole portion when it's converted to that
  unit. So `1 bottle` can become `1/12 case` of 12 and be the same number.
- The number is per plate, or per unit that a batch makes. That's the unit that the batch is itself
  compared in, so two dishes that take one sauce in different units can be blamed differently.
- The *pack* is the unit that's bought, or the unit of a preparation's `makes`. It *kept its size*
  if the old and new packs are the same size, whatever they're called. So did one that's swapped for
  another, if both periods give a size for either and no such size changed. But a preparation's
  `1 pan` that becomes `1 tray` is resized, even at the same weight.
- *Costing* follows the shortest chain of conversions, and a tie goes to the one through weight,
  volume, count, and then the chef's units by name.

### Reading the files
- Names match whatever their capitals. In any cell, a run of spaces of any kind is one space, and
  invisible characters are dropped.
- Columns can be in any order, others are ignored, and so are blank rows. Every other row needs as
  many cells as the header. Nothing is read past a fault in a file's header, quotes or line endings.
- Units ignore capitals, periods and a regular plural of their last word. So patties are a patty's
  plural. Loaves, leaves and halves match loaf, leaf and half too, even in meatloaves, but no other
  irregular plural does. A unit of one letter is refused, apart from g, L and # (pounds), since c, T
  and t are too easily confused.
- `#` needs no space after it, so `50#sack` is 50 lb. `#` followed by can or cans is a mistake, even
  with more words after it.
- A size with a slash is refused, since an invoice's 4/5 lb means 4 x 5 lb. Only a portion can be a
  fraction, and it has to be a proper one, so 11/2 is refused.
- A supplier price may be 0, or have parts of a cent. A menu price is in whole cents, or `off` in
  any capitals. Either price may start with $, and neither may have a comma.
- A count of plates can be of any size, and `007` is 7. It's checked even if its dish is off.
- A blank supplier price, conversion or batch size hasn't been supplied. A line of prices.csv with a
  blank price is ignored, yield and all.
- A portion of 0 adds nothing. It isn't a use of its ingredient, and makes no circle or chain.
- A file that's a link to somewhere outside its period's folder is refused.

### Mistakes
- These are mistakes too: a dish twice on a menu, off or not, two `sold` columns in a menu.csv, an
  ingredient with two prices, and conversions that disagree, even by rounding.
- Each recipe line that breaks rule 7 is listed after the other mistakes, even if its portion is 0.
  That check is skipped if a menu.csv or a preps.csv has mistakes or can't be read. A use in any
  recipe counts, even one that's off, but a line with a mistake doesn't.
- A preparation's mistakes are listed at its line of preps.csv, and count as that file's. Only those
  in a circle are said to contain themselves, and they aren't counted in a chain.

### Costing
- An ingredient on several lines of one recipe has its portions added. The order of a file's lines
  changes no figure.
- The yield applies in every unit, so 1 each at 50% costs two.
- One period's prices and pack sizes are never used to cost the other.
- Something is made in a period just when that period's preps.csv lists it. Otherwise it needs a
  price, even if its recipe is still there.
- A dish with no recipe is flagged. What a dish lacks is listed once for each route to the plate.

### The report
- The first table lists the biggest loss first. A dish's change is the difference of its two rounded
  margins, as they're printed.
- A plate cost that ends in half a cent rounds up. A tie for a rounding cent or dollar favors the
  margin of the earliest column, and within a column, of the first ingredient by name.
- A dish that's off in one period and has a price in the other is added or dropped. With a price in
  neither, it has no margin in the report.
- "Recipes that aren't on the menu" lists a recipe whose dish is named in just the other period's
  menu.csv, with a price or as off, and in neither preps.csv. It doesn't change the exit code.
- With `--detail`, a preparation's quotes go a level at a time, and by name within a batch. Each
  names just its own batch, however deep. A change that's reached twice, such as the trim of
  something in two batches, is quoted where it's nearest to the plate.
- An amount that kept in step with its batch's size isn't quoted. Nor is `makes`, if each amount
  did or was added or dropped. Changes that only cancel out on the plate are quoted, beside 0.00.
- For something that's made in just one period, `--detail` shows the batch's cost to the nearest
  cent, as in `8.00 per 2 qt`.

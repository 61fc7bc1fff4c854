# Notes

## Open questions about the spec
- **Should something that both periods buy or make by volume be compared by weight, when its number
  of ladles changes?** Oil at 20.00 a liter in both periods would then get supplier price for a new
  density that its cost doesn't depend on. Rule 2 outranks the ticket, so it's compared as if the
  number were the same. That only matters if its density changed.
- **Should a pot's count of ladles or pieces stand in for its size?** It doesn't, since they may
  have changed size too. So rule 10 needs the weight or volume of a pot that grows, if a recipe
  takes it by the pot. Without that, doubling both batches shows yield and portion effects that
  cancel.

## Rules that must always hold
1. A dish's four effects add up to the change in its margin, to the cent. On the plates sold, they
   add up to the change as it's printed, in dollars.
2. Something that didn't change gets none of the blame, not even a rounding cent or dollar.
3. An effect never points the wrong way: dearer food, more waste or a bigger portion is never a
   gain.
4. A margin is the selling price less the true cost of the plate, with cases, ounces and cups
   converted exactly.
5. Nothing is guessed. A dish that needs a pack size, a density or a price that I haven't given is
   flagged and gets no figures, and the other dishes are still explained.
6. No dish with a price on either menu goes missing from the report.
7. A recipe line whose dish is named in neither menu.csv, and in neither preps.csv, always stops the
   report. So does one whose dish only the other period's preps.csv names, unless its own period has
   a price for that name or uses it in a recipe.
8. A built-in weight, volume or count gives the same figures with a pack word as without it, unless
   it's refused.
9. A dish's margin is exactly what it would be with its share of each bought ingredient written on
   its own recipe. A batch's cost is never rounded.
10. Multiplying a batch's size and all its amounts by one number, and changing nothing else in it,
    gets no blame, even when one batch takes another by the pot.
11. A valid count of plates sold changes nothing in the report but the table in dollars, nor the
    exit code.
12. Each figure in that table's Total is the sum of those printed above it.
13. If both periods buy by the same word of my own, giving it a new name in one changes no figure,
    unless a recipe measures by it.

They all hold for dishes with preparations too.

## Other rules that a user would notice
- The change is the difference of the two rounded margins, as they're printed.
- There are four effects, and none is for a changed conversion. A pack that keeps its size is like
  buying that amount loose, so fewer glasses from a 750 ml bottle, or a heavier "each" of something
  bought by the pound, are a portion effect. A lighter case at the same price is a supplier price
  effect. So are fewer slices from a loaf of unknown weight, as fewer rolls in a case are. In full,
  an ingredient is compared by the first of these that both periods can convert to:
  1. the first of weight, volume and count that both know, if the pack kept its size in it;
  2. a weight, volume or count that all of its costing passes through, or else that it's served in;
  3. a unit of the chef's own that it's served in: one in which the pack kept its size, then one
     that all of its costing passes through, and then by name;
  4. any weight, volume or count.

  If both periods give the weight or volume of an `each`, and the recipe doesn't measure by count,
  count waits until step 4. So a dish that `loaf` would leave flagged is still explained by `each`.
- A new number of items, per plate or per unit made, is compared by weight or volume ahead of that
  order. An item is `each` or any unit of the chef's own, even a slice. Its number is new if the
  lines in that unit add up to another number, and so does the whole portion when it's converted to
  that unit. So `1 bottle` can become `1/12 case` of 12 and be the same number.
- A batch's unit made is the one that it's compared in, which can differ from dish to dish.
- A pack has kept its size if the old and new packs are the same size, whatever they're called. So
  has one that's swapped for another, if both periods give a size for either and no such size
  changed. But a preparation's `1 pan` that becomes `1 tray` is resized, even at the same weight.
- A renamed ingredient is dropped and added.
- Names match whatever their capitals. In any cell, a run of spaces of any kind is one space, and
  invisible characters are dropped.
- Columns can be in any order, others are ignored, and so are blank rows. Every other row needs as
  many cells as the header. Nothing is read past a fault in a file's header, quotes or line endings.
- Units ignore capitals, periods and a regular plural of their last word. So patties are a patty's
  plural. Loaves, leaves and halves match loaf, leaf and half too, even in meatloaves, but no other
  irregular plural does. A unit of one letter is refused, apart from g, L and # (pounds), since c, T
  and t are too easily confused.
- `#` needs no space after it, so `50#sack` is 50 lb. `#` followed by can or cans is a mistake, even
  with more words after it.
- A size with a slash is refused, since an invoice's 4/5 lb means 4 x 5 lb. Only a portion can be a
  fraction, and it has to be a proper one, so 11/2 is refused.
- An ingredient on several lines of one recipe has its portions added. A portion of 0 adds nothing.
- The yield applies in every unit, so 1 each at 50% costs two.
- A supplier price may be 0, or have parts of a cent. A menu price is in whole cents. Either may
  start with $, and neither may have a comma.
- A blank supplier price or conversion counts as not supplied. A dish with no recipe is flagged.
- One period's prices and pack sizes are never used to cost the other.
- If a portion moves to another measure, as from grams to each, one of the periods has to convert
  between them, or both have to convert to the same one of weight, volume and count. Otherwise the
  dish is flagged, even if both are bought by the case, since a case may have changed size.
- The order of a file's lines changes no figure. Costing follows the shortest chain of conversions,
  and a tie goes to the one through weight, volume, count, and then the chef's units by name.
- A dish twice on a menu, off or not, an ingredient with two prices, or conversions that disagree,
  even by rounding, are mistakes. Any mistake in a file stops the whole report.
- `off` can be in any capitals. A dish that's off in one period and has a price in the other is
  added or dropped. With a price in neither, it has no margin in the report.
- Each recipe line that breaks rule 7 is listed after the other mistakes, even if its portion is 0.
  That check is skipped if a menu.csv or a preps.csv has mistakes or can't be read. A use in any
  recipe counts, even one that's off. A portion of 0, a blank price or a line with a mistake
  doesn't.
- "Recipes that aren't on the menu" lists a recipe whose dish is named in just the other period's
  menu.csv, with a price or as off, and in neither preps.csv. It doesn't change the exit code.
- The biggest loss is listed first. A plate cost that ends in half a cent rounds up. A tie for a
  rounding cent favors the margin of the earliest: price, yield, portion, and ingredients by name.
- In dollars, a dish's change is always the nearest dollar. If its effects' nearest dollars don't
  add up to that, as few as possible are rounded the other way, starting with the closest to a half.
  A tie favors the margin of the earliest column.
- A count can be of any size, and `007` is 7. It's checked even if its dish is off. Two `sold`
  columns in a menu.csv are a mistake.
- A file that's a link to somewhere outside its period's folder is refused.
- A preparation's mistakes are listed at its line of preps.csv, and count as that file's. Only those
  in a circle are said to contain themselves, and they aren't counted in a chain. A portion of 0
  makes no circle or chain, and a line of prices.csv with a blank price is ignored, yield and all.
- Something is made in a period just when that period's preps.csv lists it. Otherwise it needs a
  price, even if its recipe is still there.
- A gap is listed once for each route to the plate. A preparation is compared in a unit that's
  chosen as for any ingredient, with `makes` as its pack. A dish is flagged if there's none, for the
  preparation or for an ingredient that's in both periods' batches.
- A pan that's cut into fewer pieces is a smaller batch, and so yield, unless both periods give its
  weight or volume, since it's otherwise compared in pieces.
- With `--detail`, a preparation's quotes go a level at a time, and by name within a batch. Each
  names just its own batch, however deep. A change that's reached twice, such as the trim of
  something in two batches, is quoted where it's nearest to the plate.
- An amount that kept in step with its batch's size isn't quoted. Nor is `makes`, if each amount
  did or was added or dropped. Changes that only cancel out on the plate are quoted, beside 0.00.
- For something that's made in just one period, `--detail` shows the batch's cost to the nearest
  cent, as in `8.00 per 2 qt`.

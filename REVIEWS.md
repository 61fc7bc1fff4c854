# Reviews

## 2027-01-06: independent review
I read the spec, the code and the claims, and ran the built program on some 60 small kitchens: the
same facts written in different ways, each gap that README.md and NOTES.md name, plurals, pasted
text, odd numbers, ragged and blank rows, links, and a period against itself. 2,000 dishes take
1.4 s and 20,000 take 13 s. Nothing panicked, and no row failed to add up.

### Bugs, worst first
All four have since been fixed.

1. **The supplier is blamed for a bigger serving.** Wine is `20,bottle` with `bottle = 750 ml` in
   both periods, and `bottle = 5 glasses` becomes `4 glasses`. The $1.00 lost on `1 glass` is a
   portion effect, since the price and the bottle didn't change. The program called it supplier
   price, though it said portion if the glass was given in ml. The same went for a 12 lb case of 24
   and then 20 `each`. And when `5 cubes` became `4 slices` of a loaf that had 20 slices in both
   periods, a change in cubes per loaf was called price, but portion if cubes were named wedges.
2. **A character that can't be seen makes two names differ.** `Lamb rack` goes from 16 to 20 a
   pound, and the later files have a no-break space in its name, as pasted text does. That's -2.00
   of supplier price on 8 oz, since NOTES.md says that spacing doesn't matter. The program gave
   -2.00 of portion, with no warning. A zero-width space did the same. In `fl oz`, a no-break space
   flagged the dish, and in `1 1/2 cup` it stopped the report.
3. **Some regular plurals are taken for another unit.** With `case = 40 patties`, a portion of
   `1 patty` should be costed, by NOTES.md. The dish was flagged for "1 pattie = ? patty". So were
   tomatoes, quiches and mousses.
4. **A blank row or an unused column can stop the report,** though NOTES.md says that both are
   ignored: a line with just a space, a row of commas above the header, or two columns named Notes.
   And a row with too few cells hid the mistakes below it, which README.md says are listed.

### For the owner to decide
All five have since been decided, and NOTES.md has the rules. A misspelled dish is now a mistake,
`50 lb bag` is 50 lb, and the other three stay as they are.

- **A changed conversion has no effect of its own,** so an unchanged line can still be blamed. With
  only `bottle = 5 glasses` and then `4 glasses`, the loss is supplier price. So is a new density
  for oil that's bought by the liter and served by the gram. If the bottle also goes from 750 to 700
  ml, all of the $1.00 is price when glasses are given per bottle, but only $0.31 when they're in
  ml. The alternatives are a fifth effect, or flagging the dish.
- **A misspelled dish on one recipe line gives a wrong margin, with exit code 0.** `Dsh,Lamb,8 oz`
  showed as a portion gain of $8.00, and the only sign is a list at the end of the report. It could
  be a mistake instead, but then a recipe couldn't be kept for a dish that's off the menu.
- **`50 lb bag` is read as 50 of a unit named "lb bag".** The flag then asks "1 lb bag = ? oz", and
  answering with the whole bag's weight makes the food 50 times too cheap. `50 lb` is read properly.
  Such units could be refused, but that would also refuse `1 cup chopped` and `2 oz ladle`.
- **A renamed ingredient is dropped and added,** so its price rise counts as portion. Only
  `--detail` shows that.
- **A rounded repeat of a conversion stops the whole report,** as with `case = 12 lb` and
  `case = 5.44 kg`. It could flag just the dishes that use it.

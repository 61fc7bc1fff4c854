# Reviews

## 2027-01-06: independent review
I read the spec, the code and the claims, and ran the built program on some 60 small kitchens: the
same facts written in different ways, each gap that README.md and NOTES.md name, plurals, pasted
text, odd numbers, ragged and blank rows, links, and a period against itself. 2,000 dishes take
1.4 s and 20,000 take 13 s. Nothing panicked, and no row failed to add up.

### Bugs, worst first
All four have since been fixed.

1. **The supplier is blamed for a bigger serving.** Wine is `20,bottle` with `bottle = 750 ml` in
   both periods, and `bottle = 5 glasses` becomes `4 glasses`. The $1.00 lost on `1 glass` is a
   portion effect, since the price and the bottle didn't change. The program called it supplier
   price, though it said portion if the glass was given in ml. The same went for a 12 lb case of 24
   and then 20 `each`. And when `5 cubes` became `4 slices` of a loaf that had 20 slices in both
   periods, a change in cubes per loaf was called price, but portion if cubes were named wedges.
2. **A character that can't be seen makes two names differ.** `Lamb rack` goes from 16 to 20 a
   pound, and the later files have a no-break space in its name, as pasted text does. That's -2.00
   of supplier price on 8 oz, since NOTES.md says that spacing doesn't matter. The program gave
   -2.00 of portion, with no warning. A zero-width space did the same. In `fl oz`, a no-break space
   flagged the dish, and in `1 1/2 cup` it stopped the report.
3. **Some regular plurals are taken for another unit.** With `case = 40 patties`, a portion of
   `1 patty` should be costed, by NOTES.md. The dish was flagged for "1 pattie = ? patty". So were
   tomatoes, quiches and mousses.
4. **A blank row or an unused column can stop the report,** though NOTES.md says that both are
   ignored: a line with just a space, a row of commas above the header, or two columns named Notes.
   And a row with too few cells hid the mistakes below it, which README.md says are listed.

### For the owner to decide
All five have since been decided, and NOTES.md has the rules. A misspelled dish is now a mistake,
`50 lb bag` is 50 lb, and the other three stay as they are.

- **A changed conversion has no effect of its own,** so an unchanged line can still be blamed. With
  only `bottle = 5 glasses` and then `4 glasses`, the loss is supplier price. So is a new density
  for oil that's bought by the liter and served by the gram. If the bottle also goes from 750 to 700
  ml, all of the $1.00 is price when glasses are given per bottle, but only $0.31 when they're in
  ml. The alternatives are a fifth effect, or flagging the dish.
- **A misspelled dish on one recipe line gives a wrong margin, with exit code 0.** `Dsh,Lamb,8 oz`
  showed as a portion gain of $8.00, and the only sign is a list at the end of the report. It could
  be a mistake instead, but then a recipe couldn't be kept for a dish that's off the menu.
- **`50 lb bag` is read as 50 of a unit named "lb bag".** The flag then asks "1 lb bag = ? oz", and
  answering with the whole bag's weight makes the food 50 times too cheap. `50 lb` is read properly.
  Such units could be refused, but that would also refuse `1 cup chopped` and `2 oz ladle`.
- **A renamed ingredient is dropped and added,** so its price rise counts as portion. Only
  `--detail` shows that.
- **A rounded repeat of a conversion stops the whole report,** as with `case = 12 lb` and
  `case = 5.44 kg`. It could flag just the dishes that use it.

## 2027-01-06: second review, after preparations and plates sold
I read the spec, the code and the claims, and ran the built program on some 80 small kitchens: pots
and pans written in different ways, each gap that README.md and NOTES.md name, odd counts and batch
sizes, ties, and files that were doubled or cut short. I also tried links, and one period's folder
inside the other. On 5,000 random kitchens with nested preparations, every margin matched an exact
model of my own, both tables and `--detail` added up, and swapping the periods reversed each effect,
to a cent. 100 dishes on 80 preparations, four deep, take 2.3 s. Nothing panicked.

### Bugs, worst first
In both, the margin is right, but the wrong thing is blamed, with exit code 0. NOTES.md's order of
units allows these answers, but its rules 2 and 10, and README.md, don't.

1. **Doubling a batch gets blame, if a recipe takes it by the pot.** The earlier period has:

       menu.csv         Steak,34.00,900
       preps.csv        Demi-glace,2 qt            Stock,1 pot
       recipes.csv      Steak,Demi-glace,2 fl oz   Demi-glace,Stock,1 pot   Stock,Bones,24 lb
       prices.csv       Bones,2.00,lb,
       conversions.csv  Stock,pot,2 gal

   The later one doubles both batches: `Demi-glace,4 qt`, `Stock,pot,4 gal` and `Stock,Bones,48 lb`.
   Every effect should be 0, by rule 10, as it is if the demi-glace takes `2 gal` and then `4 gal`.
   The program gave yield +1.13 and portion -1.13, or +1017 and -1017 in dollars.

   A smaller pot goes wrong too. Let the pot go from 2 gal to 1.5 gal on the same bones, while the
   demi-glace takes `1/2 pot` and then `2/3 pot`, which is a gallon both times. That's -0.25 of
   yield, by the ticket, and it is if the line says `1 gal`. The program gave -0.25 of portion.
2. **A smaller pack is called a bigger portion, if the portion is a part of the pack.** Wine is
   `20,bottle` in both periods, and `bottle,750 ml` becomes `bottle,600 ml`. The pour is
   `1/5 bottle` and then `1/4 bottle`, which is 150 ml both times. That's -1.00 of supplier price,
   since README.md says that a smaller pack at the same price is a price rise, and the pour didn't
   change. The program says so for `150 ml` or `1 glass`, but here it gave -1.00 of portion.

### For the owner to decide
- **A line left under a preparation's old name is lost, with no warning.** Rename Jus to Lamb jus in
  the later period, but miss `Jus,Bones,24 lb`. The bones then cost nothing, the margin is 1.50 too
  high, and the exit code is 0. Nothing names the line, since the earlier preps.csv lists Jus. It
  could be a mistake, or be listed, if the later period neither makes nor buys Jus.
- **A yield on a preparation is ignored, with no warning.** With `Jus,,,50%` in prices.csv, or a
  `yield` column in preps.csv, 3.00 of jus is costed at 1.50. It could be used, or be a mistake.
- **A pan of the same weight that's cut into fewer pieces is yield, if `makes` is in pieces.**
  `12 pieces` and then `10 pieces` gave -0.40 of yield, though both periods convert them to 9 lb.
  One ticket says that a changed `makes` is yield, and the next that such a pan is portion, as it is
  with `1 pan` or `9 lb`. It's also yield if the pan and its recipe double and it's cut into 20.
- **A small matter in conversions.csv can move a whole effect.** Bones going from 24 to 36 lb in
  2 qt of jus is portion. But if its density also goes from 240 to 241 g a cup, it's all yield on a
  dish that serves the jus by weight, and still portion on one that serves it by volume. And a pot
  going from 2 qt to 1.5 qt is portion if an unused `pot,4 lb` is left in both periods.
- **Stretching a sauce with something new shows a gain in yield.** Adding a quart of cream, so that
  2 qt becomes 3 qt, gave yield +0.58 and portion -0.21, though no less was wasted.
- **A renamed preparation hides the price rises inside it,** since it's dropped and added. So does
  moving an ingredient from a batch to the plate.
- **`1 ea case` is one item.** Eggs at 45.00 per `1 ea case` cost 45.00 each, even with
  `case,15 dozen`, since the pack word is ignored. `each` before a pack word could be refused.
- **The table in dollars multiplies a rounding cent.** On 900 plates, a cost going from 0.104 to
  0.105 shows as -9, and from 0.105 to 0.114 as 0. The true losses are 0.90 and 8.10.
- **NOTES.md's open question isn't rare.** In 7% of my random rows, an effect wasn't the nearest
  dollar that the ticket asks for, so that the row would add up.

# Reviews

## 2027-01-06: independent review
I read the spec, the code and the claims, and ran the built program on some 60 small kitchens: the
same facts written in different ways, each gap that README.md and NOTES.md name, plurals, pasted
text, odd numbers, ragged and blank rows, links, and a period against itself. 2,000 dishes take
1.4 s and 20,000 take 13 s. Nothing panicked, and no row failed to add up.

### Bugs, worst first
All four have since been fixed.

1. **The supplier is blamed for a bigger serving.** Wine is `20,bottle` with `bottle = 750 ml` in
   both periods, and `bottle = 5 glasses` becomes `4 glasses`. The $1.00 lost on `1 glass` is a
   portion effect, since the price and the bottle didn't change. The program called it supplier
   price, though it said portion if the glass was given in ml. The same went for a 12 lb case of 24
   and then 20 `each`. And when `5 cubes` became `4 slices` of a loaf that had 20 slices in both
   periods, a change in cubes per loaf was called price, but portion if cubes were named wedges.
2. **A character that can't be seen makes two names differ.** `Lamb rack` goes from 16 to 20 a
   pound, and the later files have a no-break space in its name, as pasted text does. That's -2.00
   of supplier price on 8 oz, since NOTES.md says that spacing doesn't matter. The program gave
   -2.00 of portion, with no warning. A zero-width space did the same. In `fl oz`, a no-break space
   flagged the dish, and in `1 1/2 cup` it stopped the report.
3. **Some regular plurals are taken for another unit.** With `case = 40 patties`, a portion of
   `1 patty` should be costed, by NOTES.md. The dish was flagged for "1 pattie = ? patty". So were
   tomatoes, quiches and mousses.
4. **A blank row or an unused column can stop the report,** though NOTES.md says that both are
   ignored: a line with just a space, a row of commas above the header, or two columns named Notes.
   And a row with too few cells hid the mistakes below it, which README.md says are listed.

### For the owner to decide
All five have since been decided, and NOTES.md has the rules. A misspelled dish is now a mistake,
`50 lb bag` is 50 lb, and the other three stay as they are.

- **A changed conversion has no effect of its own,** so an unchanged line can still be blamed. With
  only `bottle = 5 glasses` and then `4 glasses`, the loss is supplier price. So is a new density
  for oil that's bought by the liter and served by the gram. If the bottle also goes from 750 to 700
  ml, all of the $1.00 is price when glasses are given per bottle, but only $0.31 when they're in
  ml. The alternatives are a fifth effect, or flagging the dish.
- **A misspelled dish on one recipe line gives a wrong margin, with exit code 0.** `Dsh,Lamb,8 oz`
  showed as a portion gain of $8.00, and the only sign is a list at the end of the report. It could
  be a mistake instead, but then a recipe couldn't be kept for a dish that's off the menu.
- **`50 lb bag` is read as 50 of a unit named "lb bag".** The flag then asks "1 lb bag = ? oz", and
  answering with the whole bag's weight makes the food 50 times too cheap. `50 lb` is read properly.
  Such units could be refused, but that would also refuse `1 cup chopped` and `2 oz ladle`.
- **A renamed ingredient is dropped and added,** so its price rise counts as portion. Only
  `--detail` shows that.
- **A rounded repeat of a conversion stops the whole report,** as with `case = 12 lb` and
  `case = 5.44 kg`. It could flag just the dishes that use it.

## 2027-01-06: second review, after preparations and plates sold
I read the spec, the code and the claims, and ran the built program on some 80 small kitchens: pots
and pans written in different ways, each gap that README.md and NOTES.md name, odd counts and batch
sizes, ties, and files that were doubled or cut short. I also tried links, and one period's folder
inside the other. On 5,000 random kitchens with nested preparations, every margin matched an exact
model of my own, both tables and `--detail` added up, and swapping the periods reversed each effect,
to a cent. 100 dishes on 80 preparations, four deep, take 2.3 s. Nothing panicked.

### Bugs, worst first
Both have since been fixed.

In both, the margin is right, but the wrong thing is blamed, with exit code 0. NOTES.md's order of
units allows these answers, but its rules 2 and 10, and README.md, don't.

1. **Doubling a batch gets blame, if a recipe takes it by the pot.** The earlier period has:

       menu.csv         Steak,34.00,900
       preps.csv        Demi-glace,2 qt            Stock,1 pot
       recipes.csv      Steak,Demi-glace,2 fl oz   Demi-glace,Stock,1 pot   Stock,Bones,24 lb
       prices.csv       Bones,2.00,lb,
       conversions.csv  Stock,pot,2 gal

   The later one doubles both batches: `Demi-glace,4 qt`, `Stock,pot,4 gal` and `Stock,Bones,48 lb`.
   Every effect should be 0, by rule 10, as it is if the demi-glace takes `2 gal` and then `4 gal`.
   The program gave yield +1.13 and portion -1.13, or +1017 and -1017 in dollars.

   A smaller pot goes wrong too. Let the pot go from 2 gal to 1.5 gal on the same bones, while the
   demi-glace takes `1/2 pot` and then `2/3 pot`, which is a gallon both times. That's -0.25 of
   yield, by the ticket, and it is if the line says `1 gal`. The program gave -0.25 of portion.
2. **A smaller pack is called a bigger portion, if the portion is a part of the pack.** Wine is
   `20,bottle` in both periods, and `bottle,750 ml` becomes `bottle,600 ml`. The pour is
   `1/5 bottle` and then `1/4 bottle`, which is 150 ml both times. That's -1.00 of supplier price,
   since README.md says that a smaller pack at the same price is a price rise, and the pour didn't
   change. The program says so for `150 ml` or `1 glass`, but here it gave -1.00 of portion.

### For the owner to decide
All nine have since been decided. The first is now a mistake, and the others stay as they are.

- **A line left under a preparation's old name is lost, with no warning.** Rename Jus to Lamb jus in
  the later period, but miss `Jus,Bones,24 lb`. The bones then cost nothing, the margin is 1.50 too
  high, and the exit code is 0. Nothing names the line, since the earlier preps.csv lists Jus. It
  could be a mistake, or be listed, if the later period neither makes nor buys Jus.
- **A yield on a preparation is ignored, with no warning.** With `Jus,,,50%` in prices.csv, or a
  `yield` column in preps.csv, 3.00 of jus is costed at 1.50. It could be used, or be a mistake.
- **A pan of the same weight that's cut into fewer pieces is yield, if `makes` is in pieces.**
  `12 pieces` and then `10 pieces` gave -0.40 of yield, though both periods convert them to 9 lb.
  One ticket says that a changed `makes` is yield, and the next that such a pan is portion, as it is
  with `1 pan` or `9 lb`. It's also yield if the pan and its recipe double and it's cut into 20.
- **A small matter in conversions.csv can move a whole effect.** Bones going from 24 to 36 lb in
  2 qt of jus is portion. But if its density also goes from 240 to 241 g a cup, it's all yield on a
  dish that serves the jus by weight, and still portion on one that serves it by volume. And a pot
  going from 2 qt to 1.5 qt is portion if an unused `pot,4 lb` is left in both periods.
- **Stretching a sauce with something new shows a gain in yield.** Adding a quart of cream, so that
  2 qt becomes 3 qt, gave yield +0.58 and portion -0.21, though no less was wasted.
- **A renamed preparation hides the price rises inside it,** since it's dropped and added. So does
  moving an ingredient from a batch to the plate.
- **`1 ea case` is one item.** Eggs at 45.00 per `1 ea case` cost 45.00 each, even with
  `case,15 dozen`, since the pack word is ignored. `each` before a pack word could be refused.
- **The table in dollars multiplies a rounding cent.** On 900 plates, a cost going from 0.104 to
  0.105 shows as -9, and from 0.105 to 0.114 as 0. The true losses are 0.90 and 8.10.
- **NOTES.md's open question isn't rare.** In 7% of my random rows, an effect wasn't the nearest
  dollar that the ticket asks for, so that the row would add up.

## 2027-01-06: third review, where the second didn't look
The code is the same as in the second review, so its two bugs are still open. I ran some 90 small
kitchens: packs under other names, lookalike names, odd portions, and what spreadsheets export. I
also tried odd folder names and arguments, and a full disk. On 1,285 random kitchens, answering each
flag in its own units always got the dish costed, and `--detail` added up. On 2,000 more, changing
only conversions that the dish doesn't need blamed nothing. 100,000 prices take 0.7 s, and 100
dishes on preparations six deep, with 14-place decimals, take 3.8 s. Nothing panicked.

### Bugs, worst first
Both have since been fixed.

In both, the margin is right, but the wrong thing is blamed, with exit code 0. Unlike in the second
review's, no recipe line changes, or measures by the pack.

1. **A smaller pack is called a bigger portion, if it's bought by `each`.** The earlier period has:

       menu.csv         Toast,9.00,900
       recipes.csv      Toast,Bread,2 slices
       prices.csv       Bread,8.00,each,
       conversions.csv  Bread,each,20 oz    Bread,each,20 slices

   The later one has `Bread,each,16 oz` and `Bread,each,16 slices`. The plate has 2 slices and 2 oz
   both times, and README.md says that a smaller pack at the same price is a price rise. So that's
   -0.20 of supplier price, as it is with `loaf` in place of `each`. The program gave -0.20 of
   portion, or -180 in dollars. NOTES.md's order of units allows that, but its rule 2 doesn't.
   Adding `Bread,slice,1 oz` doesn't help, and buying by a case of `12 ct` goes wrong too.

   So does a preparation that makes `1 each`. Let 12 lb of meat at 5.00 a pound make 10 lb and 20
   slices, and then 8 lb and 16 slices. On `1 slice`, that's -0.75 of yield, by the ticket, as it is
   with `1 roast`. The program gave -0.75 of portion.
2. **Another word for the same pack blames the supplier, and can make dearer food a gain.** A plate
   has `1 each` of Chop, which is `120,case`, with `case,12 lb` and `case,24 each`. Later it's
   `120,box`, with `box,12 lb` and `box,20 each`. It's 120.00 for 12 lb both times, and the chop is
   heavier, so that's -1.00 of portion: README.md says so of fewer servings from a pack of the same
   size. The program gave -1.00 of supplier price, against rule 2, and did so for `cs` too. It says
   portion if the word is still `case`, or if an unused `case,12 lb` is left in the later file.

   With `132,box` and `box,30 each`, the same 12 lb costs 10% more. That's -0.45 of supplier price
   and +1.05 of portion, as it is with `case`. The program gave +0.60 of supplier price, against
   rule 3.

### For the owner to decide
All seven have since been decided, and stay as they are. The first three give a wrong margin, with
exit code 0, so README.md warns of them.

- **Two ditto marks in an unused column swallow a recipe line.** With a notes column in recipes.csv,
  `Steak,Butter,1 oz,"` and then `Steak,Morels,2 oz,"` are read as one row, which is valid CSV. The
  morels cost nothing, and the margin was 4.00 too high. This needs a file that's typed by hand. A
  line break in a cell could be refused, but a spreadsheet's notes can have those.
- **A shrimp's grade is read as a fraction.** `5 16/20 shrimp` and `5 16/20 ct` are 5.8 shrimp, so
  5.00 of them was costed at 5.80. A fraction with an unusual denominator could be refused.
- **`1 bottle` isn't the bottle that the price names.** Wine at 120.00 per `12 x 750 ml bottles` is
  flagged until `bottle,750 ml` is given too. If that line is copied to a period that buys
  `12 x 500 ml bottles` for 120.00, `1 bottle` is costed at 15.00, and not 10.00. Two sizes for one
  pack word could be a mistake.
- **A small second line can bring large effects that cancel.** A 48.00 case of 96 lemons goes from
  24 to 18 lb. With `2 each`, nothing is blamed. With `5 g` as well, in both periods, supplier price
  is -0.30 and portion +0.29. Each line could be compared in its own unit.
- **Starting to make something can show a gain in yield, with the same waste.** Fish at 10.00 a
  pound and 50% becomes a preparation of only that fish, at the same price and yield. On 8 oz,
  supplier price is -7.50 and yield +7.50. That follows the ticket, but sits badly with rule 2.
- **A pan that's renamed and cut into fewer pieces is yield.** `1 pan` of 12 pieces and then
  `1 tray` of 10, both 9 lb, gave -0.40 of yield. One ticket says that a move to another measure is
  a change of size, and the next that such a pan is portion.
- **A price with a blank `per` stops the whole report,** even if no dish uses it. It could flag just
  the dishes that need it, as a blank price, conversion or batch size does.

#!/bin/sh
# Runs the built program, $PROGRAM, on far more than any menu holds: 2,000 dishes of 20 ingredients,
# and one of 1,000. Every printed row has to add up, and so does each column in dollars.
set -eu

for period in 1 2; do
  mkdir "q$period"
  awk -v seed="$period" -v dir="q$period" 'BEGIN {
    srand(seed)
    menu = dir "/menu.csv"; recipes = dir "/recipes.csv"
    prices = dir "/prices.csv"; conversions = dir "/conversions.csv"
    print "dish,price,sold" > menu
    print "dish,ingredient,portion" > recipes
    print "ingredient,price,per,yield" > prices
    print "ingredient,amount,equals" > conversions
    for (i = 0; i < 1000; i++) {
      printf "food%d,%.2f,case,%.1f%%\n", i, rand() * 200, 40 + rand() * 60 > prices
      printf "food%d,1 case,%.2f lb\n", i, 1 + rand() * 40 > conversions
      printf "food%d,1 cup,%d g\n", i, 100 + rand() * 200 > conversions
    }
    for (d = 0; d <= 2000; d++) {
      printf "dish%d,%.2f,%d\n", d, rand() * 60, d * 37 % 1000 > menu
      for (i = 0; i < (d ? 20 : 1000); i++) {
        unit = rand() < 0.5 ? "oz" : "tbsp"
        printf "dish%d,food%d,%.2f %s\n", d, (d + i * 7) % 1000, rand() * 4, unit > recipes
      }
    }
  }'
done

"$PROGRAM" --detail q1 q2 > out
tr -d . < out | awk '
  /^dish/ && NF == 8 { rows++; if ($3 - $2 != $4 || $5 + $6 + $7 + $8 != $4) wrong++ }
  /^dish/ && NF == 7 {
    if ($4 + $5 + $6 + $7 != $3 || (counted++ && $3 < last)) wrong++
    last = $3
    for (i = 2; i <= 7; i++) sums[i] += $i
  }
  /^Total/ { totals++; for (i = 2; i <= 7; i++) if (sums[i] != $i) wrong++ }
  /^  (Supplier price|Yield|Portion)/ { if (left) wrong++; left = $NF + 0 }
  /^    food/ { left -= $2 }
  END { exit !(rows == 2001 && counted == 2001 && totals == 1 && !wrong && !left) }
'

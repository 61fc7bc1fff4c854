#!/bin/sh
# Runs the built program, $PROGRAM, on six levels of five preparations, each of which uses all five
# on the next level. That's 19,530 routes to one plate, and every printed figure has to add up.
set -eu

for period in 1 2; do
  mkdir "q$period"
  awk -v seed="$period" -v dir="q$period" 'BEGIN {
    srand(seed)
    menu = dir "/menu.csv"; recipes = dir "/recipes.csv"
    prices = dir "/prices.csv"; preps = dir "/preps.csv"
    print "dish,price\ndish,30" > menu
    print "dish,ingredient,portion" > recipes
    print "ingredient,price,per,yield" > prices
    print "prep,makes" > preps
    for (i = 0; i < 30; i++) {
      printf "food%d,%.2f,lb,%.1f%%\n", i, seed * 20 + rand() * 10, 40 + rand() * 60 > prices
      printf "prep%d,%d qt\n", i, 2 + rand() * 2 > preps
      printf "prep%d,food%d,%.2f oz\n", i, i, 1 + rand() * 20 > recipes
      if (i < 5) printf "dish,prep%d,%d fl oz\n", i, 1 + rand() * 4 > recipes
      for (j = 0; i < 25 && j < 5; j++) {
        printf "prep%d,prep%d,%d fl oz\n", i, i - i % 5 + 5 + j, 1 + rand() * 16 > recipes
      }
    }
  }'
done

"$PROGRAM" --detail q1 q2 > out
tr -d . < out | awk -F '  +' '
  /^dish/ && NF == 8 { rows++; if ($3 - $2 != $4 || $5 + $6 + $7 + $8 != $4) wrong++ }
  /^  (Supplier price|Yield|Portion)/ { if (left) wrong++; left = $3 + 0 }
  /^    food/ { routes++; left -= $3 }
  /^    prep/ { lines++; left -= $3 }
  END { exit !(rows == 1 && routes == 19530 && lines == 10 && !wrong && !left) }
'

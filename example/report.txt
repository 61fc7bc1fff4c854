Margin per plate, from q1 to q2

Dish           Before  After  Change  Supplier price  Yield  Portion  Selling price
Rack of lamb    29.49  25.76   -3.73           -1.88  -0.97    -1.88          +1.00
Steak           24.34  23.71   -0.63           -0.29  -0.34     0.00           0.00
Fries            5.50   5.50    0.00            0.00   0.00     0.00           0.00
Roast chicken   20.85  22.09   +1.24           -0.26   0.00     0.00          +1.50

In dollars, on the plates sold in q2

Dish           Sold  Change  Supplier price  Yield  Portion  Selling price
Steak           900    -567            -261   -306        0              0
Rack of lamb    120    -448            -226   -116     -226           +120
Roast chicken   450    +558            -117      0        0           +675
Total          1470    -457            -604   -422     -226           +795

Rack of lamb      -3.73
  Supplier price  -1.88
    Lamb rack     -1.84  216.00 per case -> 246.00 per case
    Olive oil     -0.04  42.00 per 3 L -> 42.00 per 2.5 L
  Yield           -0.97
    Lamb rack     -0.97  75% -> 70%
  Portion         -1.88
    Lamb rack     -1.66  8 oz -> 9 oz
    Mint          -0.22  added, 5 g
  Selling price   +1.00  42.00 -> 43.00

Steak                             -0.63
  Supplier price                  -0.29
    Bones in Stock in Demi-glace  -0.29  2.00 per lb -> 2.64 per lb
  Yield                           -0.34
    Demi-glace                    -0.34  makes 2 qt -> 1.5 qt

Roast chicken     +1.24
  Supplier price  -0.26
    Chicken       -0.26  2.80 per lb -> 2.95 per lb
  Selling price   +1.50  26.00 -> 27.50

On only one menu
  Crab cakes: dropped, and had a margin of 10.70
  Omelette: added, with a margin of 12.92

Flagged and left uncosted
  Tomato soup: Cream needs a density (1 cup = ? g) in q2/conversions.csv

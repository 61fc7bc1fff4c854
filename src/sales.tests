// These tests run the real main on menus that say how many plates were sold.
import server/scenarios { CommandResult }
import ./period_files { Files, run }
import ./printed { dollar_rows, refusal }

const grill = Files {
  menu: "Steak,30.00;Lamb,40.00",
  recipes: "Steak,Beef,8 oz;Lamb,Lamb rack,8 oz",
  prices: "Beef,16.00,lb,;Lamb rack,18.00,lb,",
}

const dearer = Files { ..grill, prices: "Beef,17.20,lb,;Lamb rack,26.00,lb," }

test "a small loss on many plates comes before a large one on a few" with scenarios {
  stdout = """
    Margin per plate, from a to b

    Dish   Before  After  Change  Supplier price  Yield  Portion  Selling price
    Lamb    31.00  28.00   -3.00           -4.00   0.00     0.00          +1.00
    Steak   22.00  21.40   -0.60           -0.60   0.00     0.00           0.00

    In dollars, on the plates sold in b

    Dish   Sold  Change  Supplier price  Yield  Portion  Selling price
    Steak   900    -540            -540      0        0              0
    Lamb    120    -360            -480      0        0           +120
    Total  1020    -900           -1020      0        0           +120

    """
  expect run(grill, dearer.counting("Steak,30.00,900;Lamb,41.00,120")) == CommandResult { stdout }
}

test "each figure is rounded to a dollar, and Total adds up what's printed" with scenarios {
  others = "Fries,Potatoes,1 lb;Mash,Potatoes,8 oz;Salad,Kale,4 oz;Soup,Leeks,8 oz;Tart,Apples,4 oz"
  steady = "Apples,2.00,lb,;Cod fillet,12.00,lb,"
  before = Files {
    menu_header: "dish,price,sold",
    menu: "Fries,6.00,10;Mash,6.00,10;Salad,9.00,10;Soup,8.00,10;Tart,10.00,10;Cod,24.00,10",
    recipes: "{others};Cod,Cod fillet,6 oz",
    prices: "Potatoes,0.60,lb,;Kale,4.00,lb,;Leeks,2.00,lb,;{steady}",
  }

  after = Files {
    menu_header: "Sold,dish,price",
    menu: "25,Fries,6.00;66,Mash,6.00;7,Salad,9.00;203,Soup,8.00;50,Tart,10.25;311,Cod,25.00",
    recipes: "{others};Cod,Cod fillet,7 oz",
    prices: "Potatoes,0.70,lb,;Kale,4.28,lb,;Leeks,2.00,lb,80%;{steady}",
  }

  stdout = """
    Margin per plate, from a to b

    Dish   Before  After  Change  Supplier price  Yield  Portion  Selling price
    Soup     7.00   6.75   -0.25            0.00  -0.25     0.00           0.00
    Fries    5.40   5.30   -0.10           -0.10   0.00     0.00           0.00
    Salad    8.00   7.93   -0.07           -0.07   0.00     0.00           0.00
    Mash     5.70   5.65   -0.05           -0.05   0.00     0.00           0.00
    Cod     19.50  19.75   +0.25            0.00   0.00    -0.75          +1.00
    Tart     9.50   9.75   +0.25            0.00   0.00     0.00          +0.25

    In dollars, on the plates sold in b

    Dish   Sold  Change  Supplier price  Yield  Portion  Selling price
    Soup    203     -51               0    -51        0              0
    Fries    25      -3              -3      0        0              0
    Mash     66      -3              -3      0        0              0
    Salad     7       0               0      0        0              0
    Tart     50     +13               0      0        0            +13
    Cod     311     +78               0      0     -233           +311
    Total   662     +34              -6    -51     -233           +324

    """
  expect run(before, after) == CommandResult { stdout }
}

test "only a dish in the first table with a count has a row, and --detail stays per plate"
    with scenarios {
  before = Files {
    ..grill,
    menu: "{grill.menu};Burger,15.00;Stew,18.00;Soup,8.00;Tartare,off",
    recipes: "{grill.recipes};Burger,Beef,4 oz;Stew,Beef,6 oz;Soup,Cream,1 cup;Tartare,Beef,4 oz",
    prices: "{grill.prices};Cream,4.00,qt,",
  }

  menu = "Steak,30.00,412;Lamb,40.00,;Burger,15.00,0;Stew,off,30;Soup,8.00,200;Tartare,16.00,75"
  after = Files { ..before.counting(menu), prices: dearer.prices }
  stdout = """
    Margin per plate, from a to b

    Dish    Before  After  Change  Supplier price  Yield  Portion  Selling price
    Lamb     31.00  27.00   -4.00           -4.00   0.00     0.00           0.00
    Steak    22.00  21.40   -0.60           -0.60   0.00     0.00           0.00
    Burger   11.00  10.70   -0.30           -0.30   0.00     0.00           0.00

    In dollars, on the plates sold in b

    Dish    Sold  Change  Supplier price  Yield  Portion  Selling price
    Steak    412    -247            -247      0        0              0
    Burger     0       0               0      0        0              0
    Total    412    -247            -247      0        0              0

    Lamb              -4.00
      Supplier price  -4.00
        Lamb rack     -4.00  18.00 per lb -> 26.00 per lb

    Steak             -0.60
      Supplier price  -0.60
        Beef          -0.60  16.00 per lb -> 17.20 per lb

    Burger            -0.30
      Supplier price  -0.30
        Beef          -0.30  16.00 per lb -> 17.20 per lb

    On only one menu
      Stew: dropped, and had a margin of 12.00
      Tartare: added, with a margin of 11.70

    Flagged and left uncosted
      Soup: Cream needs a price in b/prices.csv

    """
  expect run(before, after, "--detail") == CommandResult { exit_code: 1, stdout }
}

test "the earlier period's counts make no table" with scenarios {
  before = grill.counting("Steak,30.00,900;Lamb,40.00,120")
  stdout = """
    Margin per plate, from a to b

    Dish   Before  After  Change  Supplier price  Yield  Portion  Selling price
    Lamb    31.00  28.00   -3.00           -4.00   0.00     0.00          +1.00
    Steak   22.00  21.40   -0.60           -0.60   0.00     0.00           0.00

    """
  expect run(before, dearer.counting("Steak,30.00,;Lamb,41.00,")) == CommandResult { stdout }
}

test "a bad count stops the report, in either period" with scenarios {
  fault = "isn't a count of plates in digits only, such as 1200"
  expect run(grill, grill.counting("Steak,30.00,12.5;Lamb,40.00,120"))
    == refusal(["b/menu.csv:2: \"12.5\" {fault}"])
  expect run(grill.counting("Steak,30.00,900;Lamb,40.00,-3"), grill)
    == refusal(["a/menu.csv:3: \"-3\" {fault}"])
}

test "a tie in whole dollars goes by name, and Total is last even among namesakes" with scenarios {
  before = Files {
    ..grill,
    menu: "Ziti,10;Total,10;apple,10",
    recipes: "Ziti,Beef,1 oz;Total,Beef,1 oz;apple,Beef,1 oz",
  }

  expect dollar_rows(run(before, before.counting("Ziti,6.60,1;Total,7,1;apple,7.40,1")))
    == ["apple 1 -3 0 0 0 -3", "Total 1 -3 0 0 0 -3", "Ziti 1 -3 0 0 0 -3", "Total 3 -9 0 0 0 -9"]
}

test "a row adds up, even if its effects' nearest dollars wouldn't" with scenarios {
  // The supplier price comes to -0.60, and the selling price to -0.70.
  expect dollar_rows(run(grill, dearer.counting("Steak,29.30,1;Lamb,40,")))
    == ["Steak 1 -1 0 0 0 -1", "Total 1 -1 0 0 0 -1"]
}

test "the effect that's closest to a half is the one that's rounded the other way" with scenarios {
  before = Files {
    menu: "Soup,8.00",
    recipes: "Soup,Kale,1 lb;Soup,Leeks,8 oz",
    prices: "Kale,1.00,lb,;Leeks,1.12,lb,",
  }

  after = Files {
    menu_header: "dish,price,sold",
    menu: "Soup,8.00,10",
    recipes: "Soup,Kale,1 lb;Soup,Leeks,10 oz",
    prices: "Kale,1.13,lb,;Leeks,1.12,lb,",
  }

  stdout = """
    Margin per plate, from a to b

    Dish  Before  After  Change  Supplier price  Yield  Portion  Selling price
    Soup    6.44   6.17   -0.27           -0.13   0.00    -0.14           0.00

    In dollars, on the plates sold in b

    Dish   Sold  Change  Supplier price  Yield  Portion  Selling price
    Soup     10      -3              -1      0       -2              0
    Total    10      -3              -1      0       -2              0

    """
  expect run(before, after) == CommandResult { stdout }
}

test "a count can be too large for 64 bits" with scenarios {
  zeros = "0".repeat(30)
  expect dollar_rows(run(grill, dearer.counting("Steak,30,10{zeros};Lamb,40,01{zeros}"))) == [
    "Steak 10{zeros} -6{zeros} -6{zeros} 0 0 0",
    "Lamb 1{zeros} -4{zeros} -4{zeros} 0 0 0",
    "Total 11{zeros} -10{zeros} -10{zeros} 0 0 0",
  ]
}

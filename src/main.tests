// These tests run the real main on a simulated machine.
import server/scenarios { CommandResult, run_command, write_file }
import ./period_files { Files, run, serving }
import ./printed { figures }

const soup_and_lamb = Files {
  menu: "Soup,9;Lamb,30",
  recipes: "Soup,Leek,8 oz;Lamb,Leg,8 oz",
  prices: "Leek,2,lb,50%;Leg,12,lb,75%",
}

// For tests of the folders and files themselves. Both periods start out the same, with neither of
// the optional files.
fn with_kitchen(scene: fn()) {
  scenarios.run(main, autostart: false, scene: () => {
    for folder in ["q1", "q2"] {
      soup_and_lamb.write(folder, left_out: ["conversions.csv", "preps.csv"])
    }

    scene()
  })
}

test "the biggest loss comes first" with scenarios {
  after = Files {
    ..soup_and_lamb,
    menu: "Soup,9;Lamb,32",
    prices: "Leek,2,lb,40%;Leg,13.50,lb,75%",
  }

  stdout = """
    Margin per plate, from a to b

    Dish  Before  After  Change  Supplier price  Yield  Portion  Selling price
    Soup    7.00   6.50   -0.50            0.00  -0.50     0.00           0.00
    Lamb   22.00  23.00   +1.00           -1.00   0.00     0.00          +2.00

    """
  expect run(soup_and_lamb, after) == CommandResult { stdout }
}

test "a flagged dish gets no figures, and the others are still explained" with scenarios {
  with_kitchen(() => {
    write_file("q2/prices.csv", "ingredient,price,per,yield\nLeek,2,lb,50%\nLeg,120,case,75%\n")
    stdout = """
      Margin per plate, from q1 to q2

      Dish  Before  After  Change  Supplier price  Yield  Portion  Selling price
      Soup    7.00   7.00    0.00            0.00   0.00     0.00           0.00

      Flagged and left uncosted
        Lamb: Leg needs a pack size (1 case = ? oz) in q2/conversions.csv

      """
    expect run_command("q1 q2") == CommandResult { exit_code: 1, stdout }
    write_file("q2/conversions.csv", "ingredient,amount,equals\nLeg,1 case,10 lb\n")
    unchanged = run_command("q1 q1").stdout.replace("to q1", "to q2")
    expect run_command("q1 q2") == CommandResult { stdout: unchanged }
  })
}

test "if every dish is flagged, there's no table" with scenarios {
  before = Files {
    menu: "Omelette,14.00;Pie,9.00;Roast,30.00",
    recipes: "Omelette,Egg,100 g;Pie,Apple,4 oz;Roast,Leg,8 oz",
    prices: "Egg,5.00,kg,;Apple,2.00,lb,;Leg,12.00,lb,",
  }

  after = Files {
    ..before,
    recipes: "Omelette,Egg,2 each;Roast,Leg,8 oz",
    prices: "Egg,3.60,dozen,;Leg,120.00,case,",
  }

  stdout = """
    Margin per plate, from a to b

    No dish could be costed in both periods.

    Flagged and left uncosted
      Omelette: Egg needs a piece size (1 each = ? oz) in conversions.csv, to compare its two portions
      Pie: it needs a recipe in b/recipes.csv
      Roast: Leg needs a pack size (1 case = ? oz) in b/conversions.csv

    """
  expect run(before, after) == CommandResult { exit_code: 1, stdout }
}

test "no dish or recipe goes missing, and no name can control the terminal" with scenarios {
  with_kitchen(() => {
    write_file("q2/menu.csv", "dish,price\nPie\u{1b}[2J,5\n")
    write_file("q2/recipes.csv", "dish,ingredient,portion\nPie\u{1b}[2J,Leg,6 oz\nSoup,Leek,1 oz\n")
    stdout = """
      Margin per plate, from q1 to q2/

      No dish could be costed in both periods.

      On only one menu
        Lamb: dropped, and had a margin of 22.00
        Pie\u{fffd}[2J: added, with a margin of -1.00
        Soup: dropped, and had a margin of 7.00

      Recipes that aren't on the menu
        Soup, in q2/recipes.csv

      """
    expect run_command("q1 q2/") == CommandResult { stdout }
  })
}

test "a dish that's off isn't on that period's menu, and needs nothing there" with scenarios {
  before = Files {
    menu: "Steak,30;Soup,9;Salad,off;Stew,off;Tart,12",
    recipes: "Steak,Beef,8 oz;Soup,Leeks,4 oz;Salad,Kale,4 oz;Stew,Venison,6 oz;Tart,Leeks,8 oz",
    prices: "Beef,16,lb,;Leeks,2,lb,",
  }

  after = Files {
    ..before,
    menu: "Steak,30;Soup,OFF;Salad,11;Stew,Off;Pie,off",
    prices: "Beef,18,lb,;Kale,3,lb,",
  }

  stdout = """
    Margin per plate, from a to b

    Dish   Before  After  Change  Supplier price  Yield  Portion  Selling price
    Steak   22.00  21.00   -1.00           -1.00   0.00     0.00           0.00

    On only one menu
      Salad: added, with a margin of 10.25
      Soup: dropped, and had a margin of 8.50
      Tart: dropped, and had a margin of 11.00

    Recipes that aren't on the menu
      Tart, in b/recipes.csv

    """
  expect run(before, after) == CommandResult { stdout }
}

test "mistakes in the files are all listed, and there's no report" with scenarios {
  with_kitchen(() => {
    write_file("q1/menu.csv", "dish,price\nSoup,nine\n")
    write_file("q2/conversions.csv", "ingredient,amount,equals\nLeg,1 case,4/5 lb\n")
    stderr = """
      dish-margin: q1/menu.csv:2: "nine" isn't a price, such as 12.50
      dish-margin: q2/conversions.csv:2: "4/5 lb" is ambiguous: write packs as 4 x 5 lb, and parts as 0.5 lb

      """
    expect run_command("q1 q2") == CommandResult { exit_code: 2, stderr }
  })
}

test "only an optional file may be missing, and even that may not be unreadable" with scenarios {
  with_kitchen(() => {
    write_file("q1/conversions.csv", [0xe9])
    write_file("q3/menu.csv", "dish,price\n")
    stderr = """
      dish-margin: q1/conversions.csv: it isn't UTF-8 text
      dish-margin: q3/recipes.csv: no such file or folder
      dish-margin: q3/prices.csv: no such file or folder

      """
    expect run_command("q1 q3") == CommandResult { exit_code: 2, stderr }
    expect run_command("q1").exit_code == 2
  })
}

test "a spreadsheet's export is matched with files that were typed" with scenarios {
  typed = Files {
    menu: "\"Sole, grilled\",28.00",
    recipes: "\"Sole, grilled\",Butter,2 oz",
    prices: "Butter,4.00,lb,",
  }

  exported = Files {
    menu_header: "\u{feff}Price,Notes,Dish\r",
    menu: "$28.00,new menu,\"Sole, grilled\"\r;,,\r",
    recipes_header: "Portion,Dish,Ingredient\r",
    recipes: "1 1/2 oz,\"SOLE,  grilled\",butter\r;1/2 oz,\"Sole, grilled\",Butter\r",
    prices: "BUTTER,$4.80,lb,100%",
  }

  stdout = """
    Margin per plate, from a to b

    Dish           Before  After  Change  Supplier price  Yield  Portion  Selling price
    Sole, grilled   27.50  27.40   -0.10           -0.10   0.00     0.00           0.00

    """
  expect run(typed, exported) == CommandResult { stdout }
}

test "--detail can come before or after the folders" with scenarios {
  with_kitchen(() => {
    Files { ..soup_and_lamb, menu: "Soup,9;Lamb,32" }.write("q2")
    outcome = run_command(each("--detail q1 q2", "q1 q2 --detail", "-d q1 q2"))
    expect outcome.stdout.ends_with("\n  Selling price  +2.00  30.00 -> 32.00\n")
  })
}

test "--detail names each ingredient that changed, and no other" with scenarios {
  recipes = "Soup,Leek,8 oz;Lamb,Leek,1 oz;Lamb,Leg,1 chop"
  prices = "Leek,2,lb,50%;Salt,1,kg,;Mint,0.10,g,"
  before = Files {
    menu: "Soup,9;Lamb,30",
    recipes: "{recipes};Lamb,Salt,1 g",
    prices: "{prices};Leg,120,case,100%",
    conversions: "Leg,case,20 lb;Leg,chop,4 oz",
  }

  after = Files {
    menu: "Soup,9;Lamb,32",
    recipes: "{recipes};Lamb,Mint,2 g;Lamb,Mint,1 g",
    prices: "{prices};Leg,120,case,50%",
    conversions: "Leg,case,10 lb;Leg,chop,8 oz",
  }

  // The leg's three factors all double, so they share the rise from 1.50 to 12.00 equally.
  stdout = """
    Margin per plate, from a to b

    Dish  Before  After  Change  Supplier price  Yield  Portion  Selling price
    Lamb   28.25  19.45   -8.80           -3.50  -3.50    -3.80          +2.00
    Soup    7.00   7.00    0.00            0.00   0.00     0.00           0.00

    Lamb              -8.80
      Supplier price  -3.50
        Leg           -3.50  120 per case (case = 20 lb) -> 120 per case (case = 10 lb)
      Yield           -3.50
        Leg           -3.50  100% -> 50%
      Portion         -3.80
        Leg           -3.50  1 chop (chop = 4 oz) -> 1 chop (chop = 8 oz)
        Mint          -0.30  added, 2 g + 1 g
        Salt           0.00  dropped, was 1 g
      Selling price   +2.00  30.00 -> 32.00

    """
  expect run(before, after, "--detail") == CommandResult { stdout }
}

test "-d shares out a change in all four, beside what was added and dropped" with scenarios {
  before = Files {
    menu: "Lamb,30.00",
    recipes: "Lamb,Leg,8 oz;Lamb,Garlic,1 oz",
    prices: "Leg,12.00,lb,75%;Garlic,4.80,lb,",
  }

  after = Files {
    menu: "Lamb,32.00",
    recipes: "Lamb,Leg,9 oz;Lamb,Mint,2 g",
    prices: "Leg,16.00,lb,50%;Mint,0.10,g,",
  }

  stdout = """
    Margin per plate, from a to b

    Dish  Before  After  Change  Supplier price  Yield  Portion  Selling price
    Lamb   21.70  13.80   -7.90           -3.56  -4.97    -1.37          +2.00

    Lamb              -7.90
      Supplier price  -3.56
        Leg           -3.56  12.00 per lb -> 16.00 per lb
      Yield           -4.97
        Leg           -4.97  75% -> 50%
      Portion         -1.37
        Garlic        +0.30  dropped, was 1 oz
        Leg           -1.47  8 oz -> 9 oz
        Mint          -0.20  added, 2 g
      Selling price   +2.00  30.00 -> 32.00

    """
  expect run(before, after, "-d") == CommandResult { stdout }
}

test "a 50 lb sack is 50 lb, and --detail quotes it as it's written" with scenarios {
  before = Files {
    menu: "Mash,6.00;Fries,5.00;Wine,12.00;Batter,4.00",
    recipes: "Mash,Potatoes,8 oz;Fries,Frozen fries,8 oz;Wine,Rioja,150 ml;"
      + "Batter,Beer,12 oz bottle",
    prices: "Potatoes,30.00,50 lb sack,;Frozen fries,30.00,case,;"
      + "Rioja,120.00,12 x 750 ml bottles,;Beer,36.00,24 x 12 oz cans,",
    conversions: "Frozen fries,case,6 x 5 lb bags",
  }

  after = Files {
    ..before,
    prices: "Potatoes,30.00,40# Bag,;Frozen fries,36.00,case,;Rioja,120.00,9 L,;Beer,36.00,18 lb,",
    conversions: "Frozen fries,case,30 lb box",
  }

  stdout = """
    Margin per plate, from a to b

    Dish    Before  After  Change  Supplier price  Yield  Portion  Selling price
    Fries     4.50   4.40   -0.10           -0.10   0.00     0.00           0.00
    Mash      5.70   5.62   -0.08           -0.08   0.00     0.00           0.00
    Batter    2.50   2.50    0.00            0.00   0.00     0.00           0.00
    Wine     10.00  10.00    0.00            0.00   0.00     0.00           0.00

    Fries             -0.10
      Supplier price  -0.10
        Frozen fries  -0.10  30.00 per case (case = 6 x 5 lb bags) -> 36.00 per case (case = 30 lb box)

    Mash              -0.08
      Supplier price  -0.08
        Potatoes      -0.08  30.00 per 50 lb sack -> 30.00 per 40# Bag

    """
  expect run(before, after, "--detail") == CommandResult { stdout }
}

test "a sack's whole weight isn't taken for each of its pounds" with scenarios {
  files = serving("Potatoes,8 oz", "Potatoes,30.00,50 lb sack,", "Potatoes,1 lb sack,800 oz")
  fault = "conversions.csv:2: 1 lb sack = 800 oz disagrees with those units' sizes"
  stderr = "dish-margin: a/{fault}\ndish-margin: b/{fault}\n"
  expect run(files, files) == CommandResult { exit_code: 2, stderr }
}

test "a 10# can isn't taken for ten pounds, nor for ten cans" with scenarios {
  before = serving("Tomatoes,6 oz", "Tomatoes,5.10,102 oz can,")
  after = serving("Tomatoes,6 oz", "Tomatoes,5.10,10# can,")
  stderr = "dish-margin: b/prices.csv:2: \"10# can\" is ambiguous: "
    + "write a can's size as #10 can, and a weight as 10 lb\n"
  expect run(before, after) == CommandResult { exit_code: 2, stderr }
}

test "1.5 1/2 oz isn't taken for 2 oz" with scenarios {
  before = serving("Butter,1 1/2 oz", "Butter,8.00,lb,")
  after = serving("Butter,1.5 1/2 oz", "Butter,8.00,lb,")
  stderr = "dish-margin: b/recipes.csv:2: \"1.5 1/2 oz\" isn't a portion, such as 6 oz or 1/2 cup\n"
  expect run(before, after) == CommandResult { exit_code: 2, stderr }
}

test "a #10 can and a 2 oz ladle are still the chef's own units" with scenarios {
  can = "Tomatoes,#10 can,102 oz"
  before = Files {
    menu: "Pasta,15.00;Roast,25.00",
    recipes: "Pasta,Tomatoes,6 oz;Roast,Gravy,2 oz ladle",
    prices: "Tomatoes,30.60,6 #10 cans,;Gravy,16.00,1 gal jug,",
    conversions: "{can};Gravy,2 oz ladle,2 fl oz",
  }

  after = Files { ..before.with_edits([("30.60", "36.72")]), conversions: can }
  stdout = """
    Margin per plate, from a to b

    Dish   Before  After  Change  Supplier price  Yield  Portion  Selling price
    Pasta   14.70  14.64   -0.06           -0.06   0.00     0.00           0.00

    Flagged and left uncosted
      Roast: Gravy needs a piece size (1 oz ladle = ? fl oz) in b/conversions.csv

    """
  expect run(before, after) == CommandResult { exit_code: 1, stdout }
}

test "loaves, leaves and halves are a loaf's, a leaf's and a half's plurals" with scenarios {
  before = Files {
    menu: "Toast,8.00",
    recipes: "Toast,Bread,2 slices;Toast,Sage,3 leaves;Toast,Peach,2 halves",
    prices: "Bread,36.00,case,;Sage,2.00,bunch,;Peach,0.25,half,",
    conversions: "Bread,case,12 loaves;Bread,loaf,20 slices;Sage,bunch,40 leaf",
  }

  after = before.with_edits([("36.00", "48.00")])
  stdout = """
    Margin per plate, from a to b

    Dish   Before  After  Change  Supplier price  Yield  Portion  Selling price
    Toast    7.05   6.95   -0.10           -0.10   0.00     0.00           0.00

    """
  expect run(before, after) == CommandResult { stdout }
}

test "what README.md says can spoil a margin is costed as it says" with scenarios {
  (recipes, prices, conversions, margin) = each(
    ("Dish,Jus,1 qt,;Jus,Bones,3 lb,", "Bones,1,lb,;Jus,,,50%", "", "47.00"),
    ("Dish,Eggs,1 each,", "Eggs,45,1 ea case,", "Eggs,case,15 dozen", "5.00"),
    ("Dish,Shrimp,5 16/20 ct,", "Shrimp,1,each,", "", "44.20"),
    ("Dish,Butter,1 oz,\";Dish,Morels,2 oz,\"", "Butter,1,oz,;Morels,2,oz,", "", "49.00"),
    ("Dish,Wine,1 bottle,", "Wine,120,12 x 500 ml bottles,", "Wine,bottle,750 ml", "35.00"),
  )
  files = Files {
    menu: "Dish,50",
    preps_header: "prep,makes,yield",
    preps: "Jus,1 qt,50%",
    recipes_header: "dish,ingredient,portion,notes",
    recipes,
    prices,
    conversions,
  }

  expect figures(run(files, files)).starts_with("{margin} ")
}

// These tests run the real main on kitchens that make their own stocks and sauces.
import server/scenarios { CommandResult }
import ./period_files { Files, run }
import ./printed { figures, flags, refusal, stories }

const steak = Files {
  menu: "Steak,34.00",
  preps: "Demi-glace,2 qt;Stock,4 gal",
  recipes: "Steak,Demi-glace,2 fl oz;Demi-glace,Stock,2 gal;Stock,Bones,25 lb",
  prices: "Bones,2.00,lb,",
}

test "a preparation can't also be bought, or be on the menu" with scenarios {
  expect run(steak, Files { ..steak, prices: "{steak.prices};stock,3.00,qt," })
    == refusal(["b/preps.csv:3: the preparation Stock has a supplier price in prices.csv"])
  expect run(Files { ..steak, menu: "{steak.menu};Stock,{each("4", "off")}" }, steak)
    == refusal(["a/preps.csv:3: the preparation Stock is named in menu.csv"])
}

test "a preparation can't contain itself, even through others" with scenarios {
  expect run(steak, Files { ..steak, recipes: "{steak.recipes};Stock,Demi-glace,1 cup" })
    == refusal([
      "b/preps.csv:2: the preparation Demi-glace contains itself",
      "b/preps.csv:3: the preparation Stock contains itself",
    ])
  expect run(steak, Files { ..steak, recipes: "{steak.recipes};Stock,Stock,1 cup" })
    == refusal(["b/preps.csv:3: the preparation Stock contains itself"])
}

test "a blank price or a portion of 0 makes no mistake" with scenarios {
  recipes = "{steak.recipes};Stock,Stock,0 cups"
  expect run(steak, Files { ..steak, recipes, prices: "{steak.prices};Stock,,qt,50%" })
    == run(steak, steak)
}

test "a chain can have six preparations, and no more, even if it's unused" with scenarios {
  var files = steak
  for i in 1..=5 {
    expect run(steak, files).stderr == ""
    files.preps.add(";Sauce {i},1 qt")
    files.recipes.add(";Sauce {i},{if i == 1 { "Demi-glace" } else { "Sauce {i - 1}" }},1 cup")
  }

  fault = "heads a chain of 7 preparations, and the most is 6"
  expect run(steak, files) == refusal(["b/preps.csv:8: the preparation Sauce 5 {fault}"])
}

test "only the preparation that heads too long a chain is a mistake" with scenarios {
  before = Files { menu: "Steak,30.00", recipes: "Steak,Beef,8 oz", prices: "Beef,16.00,lb," }

  after = Files {
    ..before,
    preps: "Sauce 1,1 qt;Sauce 2,1 qt;Sauce 3,1 qt;Sauce 4,1 qt;Sauce 5,1 qt;"
      + "Sauce 6,1 qt;Sauce 7,1 qt",
    recipes: "Steak,Beef,8 oz;Sauce 1,Sauce 2,1 cup;Sauce 2,Sauce 3,1 cup;"
      + "Sauce 3,Sauce 4,1 cup;Sauce 4,Sauce 5,1 cup;Sauce 5,Sauce 6,1 cup;"
      + "Sauce 6,Sauce 7,1 cup;Sauce 7,Beef,1 lb",
  }

  fault = "heads a chain of 7 preparations, and the most is 6"
  expect run(before, after) == refusal(["b/preps.csv:2: the preparation Sauce 1 {fault}"])
}

test "a dish pays for its share of each batch, however the preparations are listed" with scenarios {
  // A batch of stock costs $50, half of it goes into the demi-glace, and a plate gets 1/32 of that.
  reordered = Files { ..steak, preps: "Stock,4 gal;Demi-glace,2 qt" }
  expect figures(run(steak, reordered)) == "33.22 33.22 0.00 0.00 0.00 0.00 0.00"
}

test "a batch's cost is never rounded" with scenarios {
  files = Files {
    menu: "Dish,20",
    preps: "Brine,1 cup",
    recipes: "Dish,Brine,1000 cups;Brine,Salt,4 g",
    prices: "Salt,1.00,kg,",
  }

  expect figures(run(files, files)) == "16.00 16.00 0.00 0.00 0.00 0.00 0.00"
}

test "something made in one period and bought in the other is one ingredient" with scenarios {
  batches = "Mayonnaise,Eggs,8 each;Mayonnaise,Oil,1.5 qt;Guacamole,Avocados,8 each"
  plates = "Club,Mayonnaise,2 fl oz;Club,Bread,3 slices;Fries,Potatoes,8 oz"
  prices =
    "Bread,4.00,20 slices,;Potatoes,30.00,50 lb sack,;Eggs,45.00,15 dozen case,;Oil,16.00,gal,"
  made = Files {
    menu: "Club,15.00;Fries,6.00",
    preps: "Mayonnaise,2 qt;Guacamole,4 lb",
    recipes: "{plates};Fries,Guacamole,2 oz;{batches}",
    prices: "{prices};Avocados,48.00,48 ct case,",
  }

  bought = Files {
    ..made,
    preps: "Guacamole,4 lb",
    recipes: "{plates};{batches}",
    prices: "Mayonnaise,25.60,gal,;{prices};Avocados,60.00,48 ct case,",
  }

  stdout = """
    Margin per plate, from a to b

    Dish   Before  After  Change  Supplier price  Yield  Portion  Selling price
    Club    14.15  14.00   -0.15           -0.15   0.00     0.00           0.00
    Fries    5.45   5.70   +0.25            0.00   0.00    +0.25           0.00

    """
  expect run(made, bought) == CommandResult { stdout }
  expect run(made, bought, "--detail").stdout == stdout + """

    Club              -0.15
      Supplier price  -0.15
        Mayonnaise    -0.15  8.00 per 2 qt -> 25.60 per gal

    Fries          +0.25
      Portion      +0.25
        Guacamole  +0.25  dropped, was 2 oz

    """
}

test "a gap flags only the dishes that need it" with scenarios {
  plates = "Fries,Potatoes,8 oz;Gnocchi,Pesto,2 fl oz;Prawns,Aioli,1 fl oz;Steak,Demi-glace,2 fl oz"
  batches = "Aioli,Oil,3 cup;Demi-glace,Stock,2 gal;Salsa,Tomatoes,4 lb;Stock,Bones,25 lb"
  prices = "Potatoes,30.00,50 lb sack,;Oil,16.00,gal,;Tomatoes,2.00,lb,"
  before = Files {
    menu: "Fries,6.00;Gnocchi,19.00;Prawns,22.00;Steak,34.00;Tacos,14.00",
    preps: "Aioli,1 qt;Demi-glace,2 qt;Pesto,1 qt;Salsa,2 qt;Stock,4 gal",
    recipes: "{plates};Tacos,Salsa,2 fl oz;{batches};Pesto,Oil,2 cup",
    prices: "{prices};Bones,2.00,lb,",
  }

  after = Files {
    ..before,
    preps: "Aioli,;Demi-glace,2 qt;Pesto,1 qt;Salsa,2 qt;Stock,4 gal;Gravy,",
    recipes: "{plates};Tacos,Salsa,2 oz;{batches}",
    prices,
  }

  stdout = """
    Margin per plate, from a to b

    Dish   Before  After  Change  Supplier price  Yield  Portion  Selling price
    Fries    5.70   5.70    0.00            0.00   0.00     0.00           0.00

    Flagged and left uncosted
      Gnocchi: Pesto needs a recipe in b/recipes.csv
      Prawns: Aioli needs a batch size in b/preps.csv
      Steak: Bones in Stock in Demi-glace needs a price in b/prices.csv
      Tacos: Salsa needs a density (1 cup = ? g) in b/conversions.csv

    """
  expect run(before, after) == CommandResult { exit_code: 1, stdout }
}

test "a dish is flagged with everything that its preparations lack" with scenarios {
  lacking = Files {
    ..steak,
    preps: "Demi-glace,1 pot;Stock,;Roux,",
    recipes: "{steak.recipes};Demi-glace,Roux,1 lb;Stock,Mint,1 g",
    prices: "Bones,2.00,case,",
  }

  expect flags(run(steak, lacking)) == [
    "Steak: Demi-glace needs a pack size (1 pot = ? fl oz) in b/conversions.csv",
    "Steak: Stock in Demi-glace needs a batch size in b/preps.csv",
    "Steak: Bones in Stock in Demi-glace needs a pack size (1 case = ? oz) in b/conversions.csv",
    "Steak: Mint in Stock in Demi-glace needs a price in b/prices.csv",
    "Steak: Roux in Demi-glace needs a recipe in b/recipes.csv",
    "Steak: Roux in Demi-glace needs a batch size in b/preps.csv",
  ]
}

test "one period's preps.csv isn't used to cost the other" with scenarios {
  expect flags(run(Files { ..steak, preps: "Demi-glace,2 qt" }, steak))
    == ["Steak: Stock in Demi-glace needs a price in a/prices.csv"]
}

test "amounts that move to another measure need a conversion, at any depth" with scenarios {
  by_count = Files {
    ..steak,
    recipes: steak.recipes.replace("25 lb", "10 each"),
    prices: "Bones,5.00,each,",
  }

  reason = "in conversions.csv, to compare its two portions"
  expect flags(run(steak, by_count))
    == ["Steak: Bones in Stock in Demi-glace needs a piece size (1 each = ? oz) {reason}"]
  expect figures(run(steak, Files { ..by_count, conversions: "Bones,each,2.5 lb" }))
    == "33.22 33.22 0.00 0.00 0.00 0.00 0.00"

  by_weight = Files {
    ..steak,
    preps: "Demi-glace,2 qt;Stock,32 lb",
    recipes: steak.recipes.replace("2 gal", "16 lb"),
  }

  expect flags(run(steak, by_weight))
    == ["Steak: Stock in Demi-glace needs a density (1 cup = ? g) {reason}"]
}

test "more in each unit is yield if the batch's size changed, and otherwise portion"
    with scenarios {
  before = Files {
    menu: "Lamb,30.00;Sole,28.00;Pasta,18.00;Nachos,12.00;Bisque,14.00",
    preps: "Jus,2 qt;Beurre blanc,1 qt;Ragu,1 gal;Salsa,2 qt;Bisque base,1 gal",
    recipes: "Lamb,Jus,2 fl oz;Jus,Bones,24 lb;"
      + "Sole,Beurre blanc,2 fl oz;Beurre blanc,Butter,1 lb;Beurre blanc,Shallots,8 oz;"
      + "Pasta,Ragu,1 ladle;Ragu,Beef,6 lb;Ragu,Tomatoes,4 lb;"
      + "Nachos,Salsa,1/2 cup;Salsa,Tomatoes,4 lb;Salsa,Limes,4 each;"
      + "Bisque,Bisque base,8 fl oz;Bisque base,Shrimp,2 lb;Bisque base,Butter,1 lb",
    prices: "Bones,2.00,lb,;Butter,4.00,lb,;Shallots,3.60,lb,90%;Beef,4.00,lb,;Tomatoes,2.00,lb,;"
      + "Limes,0.40,each,;Shrimp,10.00,lb,",
    conversions: "Ragu,ladle,4 fl oz",
  }

  after = Files {
    ..before,
    preps: "Jus,1.5 qt;Beurre blanc,32 fl oz;Ragu,1 gal;Salsa,1 gal;Bisque base,2 gal",
    recipes: "Lamb,Jus,2 fl oz;Jus,Bones,24 lb;"
      + "Sole,Beurre blanc,2 fl oz;Beurre blanc,Butter,2 lb;Beurre blanc,Shallots,8 oz;"
      + "Pasta,Ragu,6 fl oz;Ragu,Beef,6 lb;Ragu,Tomatoes,4 lb;"
      + "Nachos,Salsa,1/2 cup;Salsa,Tomatoes,8 lb;Salsa,Limes,8 each;"
      + "Bisque,Bisque base,8 fl oz;Bisque base,Shrimp,5 lb;Bisque base,Butter,2 lb",
  }

  stdout = """
    Margin per plate, from a to b

    Dish    Before  After  Change  Supplier price  Yield  Portion  Selling price
    Lamb     28.50  28.00   -0.50            0.00  -0.50     0.00           0.00
    Pasta    17.00  16.50   -0.50            0.00   0.00    -0.50           0.00
    Bisque   12.50  12.19   -0.31            0.00  -0.31     0.00           0.00
    Sole     27.62  27.37   -0.25            0.00   0.00    -0.25           0.00
    Nachos   11.40  11.40    0.00            0.00   0.00     0.00           0.00

    """
  expect run(before, after) == CommandResult { stdout }
}

test "what's added or dropped is all portion, even deep in a batch that shrank" with scenarios {
  swapped = Files {
    ..steak,
    preps: "Demi-glace,1 qt;Stock,2 gal",
    recipes: steak.recipes.replace("Bones", "Veal"),
    prices: "Veal,4.00,lb,50%",
  }

  expect figures(run(steak, swapped)) == "33.22 21.50 -11.72 0.00 0.00 -11.72 0.00"
  expect figures(run(swapped, steak)) == "21.50 33.22 +11.72 0.00 0.00 +11.72 0.00"
}

test "--detail follows a new price along each route to the plate" with scenarios {
  before = Files {
    ..steak,
    recipes: "Steak,Sirloin,10 oz;Steak,Butter,1 oz;Steak,Demi-glace,2 fl oz;"
      + "Demi-glace,Stock,2 gal;Demi-glace,Red wine,750 ml;Demi-glace,Butter,1 lb;"
      + "Stock,Bones,25 lb;Stock,Onions,3 lb",
    prices: "Sirloin,14.00,lb,;Butter,4.00,lb,;Red wine,9.00,750 ml bottle,;Bones,2.00,lb,;"
      + "Onions,30.00,50 lb sack,90%",
  }

  prices = before.prices.replace("Butter,4.00", "Butter,4.96").replace("Bones,2.00", "Bones,2.64")
  stdout = """
    Margin per plate, from a to b

    Dish   Before  After  Change  Supplier price  Yield  Portion  Selling price
    Steak   23.78  23.44   -0.34           -0.34   0.00     0.00           0.00

    Steak                             -0.34
      Supplier price                  -0.34
        Butter                        -0.06  4.00 per lb -> 4.96 per lb
        Butter in Demi-glace          -0.03  4.00 per lb -> 4.96 per lb
        Bones in Stock in Demi-glace  -0.25  2.00 per lb -> 2.64 per lb

    """
  expect run(before, Files { ..before, prices }, "--detail") == CommandResult { stdout }
}

test "--detail gives a preparation one line under yield, and one under portion" with scenarios {
  others = "Sole,Sole fillet,6 oz;Beurre blanc,Shallots,8 oz;Lamb,Jus,2 fl oz;Jus,Bones,24 lb"
  prices = "Sole fillet,16.00,lb,;Butter,4.00,lb,;Saffron,8.00,g,"
  before = Files {
    menu: "Sole,28.00;Lamb,30.00",
    preps: "Beurre blanc,1 qt;Jus,2 qt",
    recipes: "{others};Sole,Beurre blanc,2 fl oz;Beurre blanc,Butter,2 lb",
    prices: "{prices};Shallots,3.60,lb,90%;Bones,2.00,lb,",
  }

  after = Files {
    ..before,
    preps: "Beurre blanc,1 qt;Jus,1.5 qt",
    recipes: "{others};Sole,Beurre blanc,3 fl oz;Beurre blanc,Butter,3 lb;Beurre blanc,Saffron,1 g",
    prices: "{prices};Shallots,3.60,lb,60%;Bones,2.40,lb,",
  }

  stdout = """
    Margin per plate, from a to b

    Dish  Before  After  Change  Supplier price  Yield  Portion  Selling price
    Sole   21.37  19.84   -1.53            0.00  -0.08    -1.45           0.00
    Lamb   28.50  27.60   -0.90           -0.35  -0.55     0.00           0.00

    Sole              -1.53
      Yield           -0.08
        Beurre blanc  -0.08  Shallots 90% -> 60%
      Portion         -1.45
        Beurre blanc  -1.45  2 fl oz -> 3 fl oz; Butter 2 lb -> 3 lb; Saffron added, 1 g

    Lamb              -0.90
      Supplier price  -0.35
        Bones in Jus  -0.35  2.00 per lb -> 2.40 per lb
      Yield           -0.55
        Jus           -0.55  makes 2 qt -> 1.5 qt

    """
  expect run(before, after, "--detail") == CommandResult { stdout }
}

test "--detail quotes a smaller batch under yield, and what was added to it under portion"
    with scenarios {
  before = Files {
    menu: "Steak,34.00",
    preps: "Demi-glace,2 qt;Stock,4 gal",
    recipes: "Steak,Demi-glace,2 fl oz;Demi-glace,Stock,2 gal;Stock,Bones,24 lb",
    prices: "Bones,2.00,lb,;Wine,9.60,L,",
  }

  after = Files {
    ..before,
    preps: "Demi-glace,2 qt;Stock,3 gal",
    recipes: "Steak,Demi-glace,2 fl oz;Demi-glace,Stock,2 gal;Stock,Bones,24 lb;"
      + "Stock,Wine,1 L",
  }

  stdout = """
    Margin per plate, from a to b

    Dish   Before  After  Change  Supplier price  Yield  Portion  Selling price
    Steak   33.25  32.80   -0.45            0.00  -0.25    -0.20           0.00

    Steak           -0.45
      Yield         -0.25
        Demi-glace  -0.25  Stock makes 4 gal -> 3 gal
      Portion       -0.20
        Demi-glace  -0.20  Wine in Stock added, 1 L

    """
  expect run(before, after, "--detail") == CommandResult { stdout }
}

// The stock is in the sauce twice, once by way of the glaze, and there are shallots in two batches.
const duck = Files {
  menu: "Duck,30",
  preps: "Sauce,2 qt;Glaze,1 qt;Stock,4 gal",
  recipes: "Duck,Sauce,2 fl oz;Sauce,Glaze,1 cup;Sauce,Stock,1 gal;Sauce,Wine,1 L;"
    + "Glaze,Stock,2 gal;Glaze,Shallots,1 lb;Stock,Bones,25 lb;Stock,Shallots,2 lb",
  prices: "Wine,9,L,100%;Bones,2,lb,;Shallots,3,lb,90%;Salt,1,kg,",
}

fn quoted(before: Files, edits: [(Str, Str)]) -> List<Text> {
  stories(run(before, before.with_edits(edits), "--detail"))
}

test "each change is quoted once, from the plate inward" with scenarios {
  expect quoted(duck, [("4 gal", "3 gal"), ("90%", "60%"), ("100%", "95%"), ("2 qt", "1 qt")]) == [
    "Yield",
    "Sauce: makes 2 qt -> 1 qt; Wine 100% -> 95%; Shallots in Glaze 90% -> 60%; "
      + "Stock makes 4 gal -> 3 gal",
  ]

  expect quoted(duck, [("25 lb", "30 lb"), ("Stock,Shallots", "Stock,Salt"), ("1 cup", "2 cups")])
    == [
      "Portion",
      "Sauce: Glaze 1 cup -> 2 cups; Bones in Stock 25 lb -> 30 lb; Salt in Stock added, 2 lb; "
        + "Shallots in Stock dropped, was 2 lb",
    ]
}

test "an amount that keeps in step with its batch isn't quoted" with scenarios {
  expect quoted(duck, [("4 gal", "8 gal"), ("25 lb", "50 lb"), ("2 lb", "64 oz")]) == []
  expect quoted(duck, [("4 gal", "8 gal"), ("25 lb", "60 lb"), ("2 lb", "4 lb")])
    == ["Yield", "Sauce: Stock makes 4 gal -> 8 gal; Bones in Stock 25 lb -> 60 lb"]
  expect quoted(duck, [("4 gal", "8 gal"), ("25 lb", "50 lb"), ("2 lb", "4 lb"), ("2 fl", "3 fl")])
    == ["Portion", "Sauce: 2 fl oz -> 3 fl oz"]
}

test "a batch's size isn't quoted if all that's bought for it is new" with scenarios {
  salted = Files { ..steak, prices: "{steak.prices};Salt,1,kg," }
  expect quoted(salted, [("2 qt", "1 qt"), ("Stock,Bones", "Stock,Salt")])
    == ["Portion", "Demi-glace: Bones in Stock dropped, was 25 lb; Salt in Stock added, 25 lb"]
}

test "a conversion is quoted if it's what changed a batch's size" with scenarios {
  potted = Files { ..steak.with_edits([("2 qt", "1 pot")]), conversions: "Demi-glace,pot,2 qt" }
  expect quoted(potted, [("2 qt", "1 qt")])
    == ["Yield", "Demi-glace: makes 1 pot (pot = 2 qt) -> 1 pot (pot = 1 qt)"]
  expect quoted(potted, [("1 pot", "1 qt")]) == ["Yield", "Demi-glace: makes 1 pot -> 1 qt"]
}

test "doubling a pot and its recipe gets no blame, though it's compared in another unit"
    with scenarios {
  glazed = Files {
    ..steak,
    preps: "Glaze,1 pot",
    recipes: "Steak,Glaze,1 oz;Glaze,Bones,2 lb",
    conversions: "Glaze,1 fl oz,2 oz;Glaze,pot,2 cups",
  }

  doubled: List<(Str, Str)> = [("2 cups", "4 cups"), ("2 lb", "4 lb")]
  more: List<(Str, Str)> = [("1 oz", "1 cup")]
  expect quoted(glazed, doubled) == []
  expect quoted(glazed, more) == ["Portion", "Glaze: 1 oz -> 1 cup (1 fl oz = 2 oz)"]
  expect quoted(glazed, more + doubled) == ["Portion", "Glaze: 1 oz (1 fl oz = 2 oz) -> 1 cup"]
}

test "something in a batch that's made in only one period is one ingredient" with scenarios {
  expect quoted(steak, [(";Stock,4 gal", ""), ("Bones,2.00,lb,", "Stock,14,gal,80%")]) == [
    "Supplier price",
    "Stock in Demi-glace: 50.00 per 4 gal -> 14 per gal",
    "Yield",
    "Demi-glace: Stock 100% -> 80%",
  ]
}

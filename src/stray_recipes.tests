// These tests run the real main on recipes whose dish or preparation their own period doesn't name.
import server/scenarios { CommandResult, run_command, write_file }
import ./main
import ./period_files { Files, run }
import ./printed { refusal }

fn unknown_dish(place: Str, dish: Str) -> Text {
  "dish-margin: {place}: {dish} is in neither period's menu.csv or preps.csv: "
    + "check its spelling, or add it to menu.csv with the price off\n"
}

test "a misspelled dish on one recipe line stops the report" with scenarios {
  before = Files {
    menu: "Lamb,20.00",
    recipes: "Lamb,Lamb rack,8 oz;Lamb,Salt,1 g",
    prices: "Lamb rack,18.00,lb,;Salt,1.00,kg,",
  }

  after = Files { ..before, recipes: "Lmab,Lamb rack,8 oz;Lamb,Salt,1 g" }
  stderr = unknown_dish("b/recipes.csv:2", "Lmab")
  expect run(before, after) == CommandResult { exit_code: 2, stderr }
}

test "an unknown dish is listed with the other mistakes, unless a menu has its own" with scenarios {
  soup = Files { menu: "Soup,9", recipes: "Soup,Leek,8 oz", prices: "Leek,2,lb,50%" }
  scenarios.run(main.main, autostart: false, scene: () => {
    Files { ..soup, recipes: ";Pei\u{1b}[2J,Leek,some" }.write("q1")
    soup.write("q2")
    portion = "dish-margin: q1/recipes.csv:3: \"some\" isn't a portion, such as 6 oz or 1/2 cup\n"
    stderr = portion + unknown_dish("q1/recipes.csv:3", "Pei\u{fffd}[2J")
    expect run_command("q1 q2") == CommandResult { exit_code: 2, stderr }

    (menu, fault) = each(
      (concat(["dish,price\nSoup,\n"]), ":2: \"\" isn't a price, such as 12.50"),
      (concat(["dish\n"]), ":1: the header needs the columns dish,price"),
      ([0xe9], ": it isn't UTF-8 text"),
    )
    folder = each("q1", "q2")
    write_file("{folder}/menu.csv", menu)
    own = "dish-margin: {folder}/menu.csv{fault}\n"
    both = if folder == "q1" { own + portion } else { portion + own }
    expect run_command("q1 q2") == CommandResult { exit_code: 2, stderr: both }
  })
}

type Listing = priced | off | absent
type DishId = Int where 0 <= it < 3
data DrawnLine { dish: DishId, is_in_capitals: Bool, is_zero: Bool }
type DrawnLines = List<DrawnLine> where it.size <= 6
data DrawnPeriod { menu: [Listing; 3], lines: DrawnLines }

fn DrawnLine.name(self) -> Text { "{if @is_in_capitals { "DISH" } else { "Dish" }} {@dish}" }

fn DrawnPeriod.files(self) -> Files {
  menu = [0, 1, 2].filter_map(dish => match @menu[dish] {
    :priced => "Dish {dish},9"
    :off => "Dish {dish},off"
    :absent => none
  })

  recipes = @lines.map(line => "{line.name()},Leek,{if line.is_zero { 0 } else { 8 }} oz")
  Files { menu: menu.join(";"), recipes: recipes.join(";"), prices: "Leek,2,lb," }
}

test "with no preparations, just the lines whose dish is in neither menu.csv stop the report" (
  a: DrawnPeriod,
  b: DrawnPeriod,
) with scenarios {
  var stderr = ""
  for (folder, drawn) in [("a", a), ("b", b)] {
    for i, line in drawn.lines {
      if a.menu[line.dish] == :absent and b.menu[line.dish] == :absent {
        stderr.add(unknown_dish("{folder}/recipes.csv:{i + 2}", line.name()))
      }
    }
  }

  outcome = run(a.files(), b.files())
  expect outcome.stderr == stderr
  expect (outcome.exit_code == 2) == not stderr.is_empty()
  expect outcome.stdout.is_empty() == not stderr.is_empty()
}

const steak = Files {
  menu: "Steak,34.00",
  preps: "Demi-glace,2 qt;Stock,4 gal",
  recipes: "Steak,Demi-glace,2 fl oz;Demi-glace,Stock,2 gal;Stock,Bones,25 lb",
  prices: "Bones,2.00,lb,",
}

test "a recipe for something made in one period, and made or bought in the other, isn't listed"
    with scenarios {
  listed = Files { ..steak, recipes: "Steak,Bones,1 lb;STOCK,Bones,25 lb" }
  unlisted = Files { ..listed, preps: "", prices: "{steak.prices};Stock,3.00,qt," }
  (before, after) = each((listed, listed), (listed, unlisted), (unlisted, listed))
  stdout = """
    Margin per plate, from a to b

    Dish   Before  After  Change  Supplier price  Yield  Portion  Selling price
    Steak   32.00  32.00    0.00            0.00   0.00     0.00           0.00

    """
  expect run(before, after) == CommandResult { stdout }
}

test "a misspelled preparation stops the report, unless a preps.csv has mistakes" with scenarios {
  misspelled = Files { ..steak, recipes: "{steak.recipes};Stcok,Bones,5 lb" }
  advice = "check its spelling, or add it to menu.csv with the price off"
  expect run(steak, misspelled)
    == refusal(["b/recipes.csv:5: Stcok is in neither period's menu.csv or preps.csv: {advice}"])
  expect run(Files { ..steak, preps: "Stock,;stock," }, misspelled)
    == refusal(["a/preps.csv:3: stock is listed twice"])
}

test "a line that's left under a preparation's old name stops the report" with scenarios {
  jus = Files {
    menu: "Lamb,40.00",
    preps: "Jus,2 qt",
    recipes: "Lamb,Jus,2 fl oz;Jus,Wine,1 qt;Jus,Bones,24 lb",
    prices: "Bones,2.00,lb,;Wine,8.00,qt,",
  }

  renamed = Files {
    ..jus,
    preps: "Lamb jus,2 qt",
    recipes: "Lamb,Lamb jus,2 fl oz;Lamb jus,Wine,1 qt;Jus,Bones,24 lb",
  }

  fault = "Jus is only in the other period's preps.csv, and has no price or use in this one: "
    + "check its name, or add it to this period's preps.csv"
  expect run(jus, renamed) == refusal(["b/recipes.csv:4: {fault}"])
  expect run(renamed, jus) == refusal(["a/recipes.csv:4: {fault}"])
}

test "the recipe of something that's now bought, or still used, can stay" with scenarios {
  made = Files {
    menu: "Lamb,40.00;Fries,6.00",
    preps: "Jus,2 qt;Aioli,1 qt",
    recipes: "Lamb,Jus,2 fl oz;Fries,Aioli,1 fl oz;Jus,Bones,24 lb;Aioli,Oil,1 qt",
    prices: "Bones,2.00,lb,;Oil,8.00,qt,",
  }

  stdout = """
    Margin per plate, from a to b

    Dish  Before  After  Change  Supplier price  Yield  Portion  Selling price
    Lamb   38.50  38.00   -0.50           -0.50   0.00     0.00           0.00

    Flagged and left uncosted
      Fries: Aioli needs a price in b/prices.csv

    """
  expect run(made, Files { ..made, preps: "", prices: "Jus,32.00,qt,;Oil,8.00,qt," })
    == CommandResult { exit_code: 1, stdout }
}

test "any recipe's use counts, but not a portion of 0 or a blank price" with scenarios {
  (recipe, price, exit_code) = each(
    ("Soup,stock,1 cup", "", 0),
    ("Soup,Stock,0 cups", "", 2),
    ("", "stock,0,qt,", 0),
    ("", "Stock,,qt,", 2),
  )
  after = Files {
    menu: "Steak,34.00;Soup,off",
    recipes: "Steak,Bones,1 lb;Stock,Bones,{each(0, 25)} lb;{recipe}",
    prices: "{steak.prices};{price}",
  }

  expect run(steak, after).exit_code == exit_code
}

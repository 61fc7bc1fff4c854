// These tests run the real main on kitchens that make their own stocks and sauces.
import server/scenarios { CommandResult, run_command, write_file }
import ./main

// One period's files. Their lines are separated by semicolons.
pub data Files { menu: Text, preps: Text, recipes: Text, prices: Text, conversions: Text = "" }

pub fn run(before: Files, after: Files, options: Str = "") -> CommandResult {
  var outcome = CommandResult {}
  scenarios.run(main.main, autostart: false, scene: () => {
    for (folder, files) in [("a", before), ("b", after)] {
      for (name, header, lines) in [
        ("menu", "dish,price", files.menu),
        ("preps", "prep,makes", files.preps),
        ("recipes", "dish,ingredient,portion", files.recipes),
        ("prices", "ingredient,price,per,yield", files.prices),
        ("conversions", "ingredient,amount,equals", files.conversions),
      ] {
        write_file("{folder}/{name}.csv", "{header}\n{lines.replace(";", "\n")}\n")
      }
    }

    outcome = run_command("a b {options}".trim())
  })

  outcome
}

const steak = Files {
  menu: "Steak,34.00",
  preps: "Demi-glace,2 qt;Stock,4 gal",
  recipes: "Steak,Demi-glace,2 fl oz;Demi-glace,Stock,2 gal;Stock,Bones,25 lb",
  prices: "Bones,2.00,lb,",
}

fn refusal(mistakes: [Str]) -> CommandResult {
  CommandResult { exit_code: 2, stderr: mistakes.map(each => "dish-margin: {each}\n").join("") }
}

test "a name in either preps.csv isn't misspelled, nor off the menu" with scenarios {
  listed = Files { ..steak, recipes: "Steak,Bones,1 lb;STOCK,Bones,25 lb" }
  unlisted = Files { ..listed, preps: "" }
  (before, after) = each((listed, listed), (listed, unlisted), (unlisted, listed))
  stdout = """
    Margin per plate, from a to b

    Dish   Before  After  Change  Supplier price  Yield  Portion  Selling price
    Steak   32.00  32.00    0.00            0.00   0.00     0.00           0.00

    """
  expect run(before, after) == CommandResult { stdout }
}

test "a misspelled preparation stops the report, unless a preps.csv has mistakes" with scenarios {
  misspelled = Files { ..steak, recipes: "{steak.recipes};Stcok,Bones,5 lb" }
  advice = "check its spelling, or add it there with the price off"
  expect run(steak, misspelled)
    == refusal(["b/recipes.csv:5: Stcok is in neither period's menu.csv: {advice}"])
  expect run(Files { ..steak, preps: "Stock,;stock," }, misspelled)
    == refusal(["a/preps.csv:3: stock is listed twice"])
}

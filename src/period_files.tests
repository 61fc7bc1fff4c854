// Writes two periods' files on a simulated machine, and runs the real main on them.
import server/scenarios { CommandResult, run_command, write_file }
import ./main

// One period's files. Their lines are separated by semicolons.
pub data Files {
  menu: Text,
  preps: Text = "",
  recipes: Text,
  prices: Text,
  conversions: Text = "",
  menu_header: Text = "dish,price",
  preps_header: Text = "prep,makes",
  recipes_header: Text = "dish,ingredient,portion",
}

// One dish, which sells for $20. Each line of `recipe` is an ingredient and its portion.
pub fn serving(recipe: Str, prices: Str, conversions: Str = "", menu: Str = "Dish,20") -> Files {
  recipes: Text = if recipe.is_empty() { "" } else { "Dish," + recipe.replace(";", ";Dish,") }
  Files { menu, recipes, prices, conversions }
}

// Each line of this menu ends with a count of plates sold.
pub fn Files.counting(self, menu: Str) -> Files {
  Files { ..self, menu, menu_header: "dish,price,sold" }
}

// Replaces each first text with the second, in every file but the menu.
pub fn Files.with_edits(self, edits: [(Str, Str)]) -> Files {
  var files = self
  for (was, now) in edits {
    files.preps = files.preps.replace(was, now)
    files.recipes = files.recipes.replace(was, now)
    files.prices = files.prices.replace(was, now)
    files.conversions = files.conversions.replace(was, now)
  }

  files
}

// Writes cents as a file has them.
pub fn dollars(cents: Int) -> Text { "{cents / 100}.{(cents % 100).zero_pad(2)}" }

// Each file's text, by its name. The names and headers are deliberately not the program's own.
pub fn Files.texts(self) -> Map<Text, Text> {
  Map.of_pairs([
    ("menu.csv", csv_text(@menu_header, @menu)),
    ("preps.csv", csv_text(@preps_header, @preps)),
    ("recipes.csv", csv_text(@recipes_header, @recipes)),
    ("prices.csv", csv_text("ingredient,price,per,yield", @prices)),
    ("conversions.csv", csv_text("ingredient,amount,equals", @conversions)),
  ])
}

fn csv_text(header: Str, lines: Str) -> Text { "{header}\n{lines.replace(";", "\n")}\n" }

pub fn Files.write(self, folder: Str, left_out: [Str] = []) {
  for name, text in @texts() {
    if not left_out.has(name) { write_file("{folder}/{name}", text) }
  }
}

// The periods are in the folders a and b.
pub fn run(before: Files, after: Files, options: Str = "") -> CommandResult {
  var outcome = CommandResult {}
  scenarios.run(main.main, autostart: false, scene: () => {
    before.write("a")
    after.write("b")
    outcome = run_command("a b {options}".trim())
  })

  outcome
}

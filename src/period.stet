// One period's menu, recipes, prices, conversions and preparations.
import big { Nat }
import ./cells { Quantity }
import ./cents { Cents }
import ./conversions { Conversions }
import ./fraction { Fraction }

// A name without the differences in capitals and spacing that creep in between files.
pub type Key = distinct Text

pub data MenuItem { name: Text, price: Cents, sold: Nat? }
pub data Recipe { name: Text, ingredients: Map<Key, Ingredient> = Map() }

// An ingredient has a portion for each line that it's on, such as butter to baste and to finish.
pub data Ingredient { name: Text, portions: List<Quantity> = [] }

// Where recipes.csv names a dish. Both periods have to be read before that can be checked.
pub data RecipeLine { line: Int, dish: Key, name: Text }

// `price` is in cents, and buys the quantity `per`. A preparation's is what one batch costs.
pub data Supply {
  price: Fraction,
  per: Quantity,
  trim_yield: Fraction,
  written_price: Text,
  written_yield: Text,
  is_made: Bool = false,
} where not per.amount.is_zero(), not trim_yield.is_zero()

// A stock, a sauce or the like that's made in batches. Its recipe is for one batch.
pub data Prep { name: Text, line: Int, makes: Quantity? }

pub data Period {
  name: Text,
  menu: Map<Key, MenuItem> = Map(),
  off_menu: Set<Key> = Set(),  // the dishes whose price is `off`
  recipes: Map<Key, Recipe> = Map(),
  recipe_lines: List<RecipeLine> = [],
  supplies: Map<Key, Supply> = Map(),
  conversions: Map<Key, Conversions> = Map(),
  preps: Map<Key, Prep> = Map(),
}

pub table Sheet | file_name: Str    | header: Str                  | is_optional: Bool {
  menu          | "menu.csv"        | "dish,price"                 | false
  recipes       | "recipes.csv"     | "dish,ingredient,portion"    | false
  prices        | "prices.csv"      | "ingredient,price,per,yield" | false
  conversions   | "conversions.csv" | "ingredient,amount,equals"   | true
  preps         | "preps.csv"       | "prep,makes"                 | true
}

pub fn Period.path_of(self, sheet: Sheet) -> Text { "{@name.trim_suffix("/")}/{sheet.file_name}" }

// The dish is in menu.csv, with a price or as `off`.
pub fn Period.names(self, dish: Key) -> Bool { @menu.has(dish) or @off_menu.has(dish) }

// A recipe can be for a dish or for a preparation.
pub fn Period.lists(self, name: Key) -> Bool { @names(name) or @preps.has(name) }

pub spec fn Period.has_line_for_each_recipe(self) -> Bool {
  every dish: Key {
    if @recipes.has(dish) { @recipe_lines.any(each => each.dish == dish) }
  }
}

// Each recipe is for a dish in either menu.csv, or for something that this period makes, buys or
// uses.
pub spec fn Period.accounts_for_recipes(self, other: Period) -> Bool {
  every name: Key {
    if @recipes.has(name) and not (@names(name) or other.names(name)) {
      @preps.has(name)
        or @supplies.has(name)
        or any _, recipe in @recipes { recipe.ingredients.has(name) }
    }
  }
}

// Something that's wrong with a line of one of the files.
pub data Mistake { line: Int, message: Text }

// A misspelled dish on one line of a recipe would otherwise lose that ingredient, and so would a
// line that was missed when its preparation was renamed.
pub fn Period.unknown_dishes(self, other: Period) -> List<Mistake> {
  claim result.is_empty() == every each in @recipe_lines {
    @lists(each.dish)
      or other.names(each.dish)
      or (other.preps.has(each.dish) and @buys_or_uses(each.dish))
  }

  @recipe_lines.filter_map(each => Mistake {
    line: each.line,
    message: "{each.name} {try @fault_in_name(each.dish, other)}",
  })
}

fn Period.fault_in_name(self, dish: Key, other: Period) -> Text? {
  if @lists(dish) or other.names(dish) { return none }
  if not other.preps.has(dish) {
    return "is in neither period's menu.csv or preps.csv: "
      + "check its spelling, or add it to menu.csv with the price off"
  }

  if @buys_or_uses(dish) { return none }
  "is only in the other period's preps.csv, and has no price or use in this one: "
    + "check its name, or add it to this period's preps.csv"
}

fn Period.buys_or_uses(self, name: Key) -> Bool {
  @supplies.has(name) or @recipes.any((_, recipe) => recipe.ingredients.has(name))
}

// One period's menu, recipes, prices, conversions and preparations.
import big { Nat }
import ./cells { Quantity }
import ./cents { Cents }
import ./conversions { Conversions }
import ./fraction { Fraction }

// A name without the differences in capitals and spacing that creep in between files.
pub type Key = distinct Text

pub data MenuItem { name: Text, price: Cents, sold: Nat? }
pub data Recipe { name: Text, ingredients: Map<Key, Ingredient> = Map() }

// An ingredient has a portion for each line that it's on, such as butter to baste and to finish.
pub data Ingredient { name: Text, portions: List<Quantity> = [] }

// Where recipes.csv names a dish. Both periods have to be read before that can be checked.
pub data RecipeLine { line: Int, dish: Key, name: Text }

// `price` is in cents, and buys the quantity `per`. A preparation's is what one batch costs.
pub data Supply {
  price: Fraction,
  per: Quantity,
  trim_yield: Fraction,
  written_price: Text,
  written_yield: Text,
  is_made: Bool = false,
} where not per.amount.is_zero(), not trim_yield.is_zero()

// A stock, a sauce or the like that's made in batches. Its recipe is for one batch.
pub data Prep { name: Text, line: Int, makes: Quantity? }

pub data Period {
  name: Text,
  menu: Map<Key, MenuItem> = Map(),
  off_menu: Set<Key> = Set(),  // the dishes whose price is `off`
  recipes: Map<Key, Recipe> = Map(),
  recipe_lines: List<RecipeLine> = [],
  supplies: Map<Key, Supply> = Map(),
  conversions: Map<Key, Conversions> = Map(),
  preps: Map<Key, Prep> = Map(),
}

pub table Sheet | file_name: Str    | header: Str                  | is_optional: Bool {
  menu          | "menu.csv"        | "dish,price"                 | false
  recipes       | "recipes.csv"     | "dish,ingredient,portion"    | false
  prices        | "prices.csv"      | "ingredient,price,per,yield" | false
  conversions   | "conversions.csv" | "ingredient,amount,equals"   | true
  preps         | "preps.csv"       | "prep,makes"                 | true
}

pub fn Period.path_of(self, sheet: Sheet) -> Text { "{@name.trim_suffix("/")}/{sheet.file_name}" }

// It's in menu.csv, with a price or as `off`.
pub fn Period.is_dish(self, name: Key) -> Bool { @menu.has(name) or @off_menu.has(name) }

pub fn Period.is_dish_or_prep(self, name: Key) -> Bool { @is_dish(name) or @preps.has(name) }

pub spec fn Period.has_line_for_each_recipe(self) -> Bool {
  every dish: Key {
    if @recipes.has(dish) { @recipe_lines.any(each => each.dish == dish) }
  }
}

// Something that's wrong with a line of one of the files.
pub data Mistake { line: Int, message: Text }

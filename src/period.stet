// One period's menu, recipes, prices, conversions and preparations, and how they're read from CSV.
import big { Nat }
import csv
import unicode
import ./cells { BadCell, Quantity }
import ./cents { Cents }
import ./conversions { Conversions }
import ./fraction { Fraction }

// A name without the differences in capitals and spacing that creep in between files.
pub type Key = distinct Text

pub data MenuItem { name: Text, price: Cents, sold: Nat? }
pub data Recipe { name: Text, ingredients: Map<Key, Ingredient> = Map() }

// An ingredient has a portion for each line that it's on, such as butter to baste and to finish.
pub data Ingredient { name: Text, portions: List<Quantity> = [] }

// Where recipes.csv names a dish. Both periods have to be read before that can be checked.
pub data RecipeLine { line: Int, dish: Key, name: Text }

// `price` is in cents, and buys the quantity `per`. A preparation's is what one batch costs.
pub data Supply {
  price: Fraction,
  per: Quantity,
  trim_yield: Fraction,
  written_price: Text,
  written_yield: Text,
  is_made: Bool = false,
} where not per.amount.is_zero(), not trim_yield.is_zero()

// A stock, a sauce or the like that's made in batches. Its recipe is for one batch.
pub data Prep { name: Text, line: Int, makes: Quantity? }

pub data Period {
  name: Text,
  menu: Map<Key, MenuItem> = Map(),
  off_menu: Set<Key> = Set(),  // the dishes whose price is `off`
  recipes: Map<Key, Recipe> = Map(),
  recipe_lines: List<RecipeLine> = [],
  supplies: Map<Key, Supply> = Map(),
  conversions: Map<Key, Conversions> = Map(),
  preps: Map<Key, Prep> = Map(),
}

pub table Sheet | file_name: Str    | header: Str                  | is_optional: Bool {
  menu          | "menu.csv"        | "dish,price"                 | false
  recipes       | "recipes.csv"     | "dish,ingredient,portion"    | false
  prices        | "prices.csv"      | "ingredient,price,per,yield" | false
  conversions   | "conversions.csv" | "ingredient,amount,equals"   | true
  preps         | "preps.csv"       | "prep,makes"                 | true
}

const sold_column = "sold"  // menu.csv may have this one too.

pub fn Period.path_of(self, sheet: Sheet) -> Text { "{@name.trim_suffix("/")}/{sheet.file_name}" }

// The dish is in menu.csv, with a price or as `off`.
pub fn Period.names(self, dish: Key) -> Bool { @menu.has(dish) or @off_menu.has(dish) }

// A recipe can be for a dish or for a preparation.
pub fn Period.lists(self, name: Key) -> Bool { @names(name) or @preps.has(name) }

pub spec fn Period.has_line_for_each_recipe(self) -> Bool {
  every dish: Key {
    if @recipes.has(dish) { @recipe_lines.any(each => each.dish == dish) }
  }
}

// Each recipe is for a dish in either menu.csv, or for something that this period makes, buys or
// uses.
pub spec fn Period.accounts_for_recipes(self, other: Period) -> Bool {
  every name: Key {
    if @recipes.has(name) and not (@names(name) or other.names(name)) {
      @preps.has(name)
        or @supplies.has(name)
        or any _, recipe in @recipes { recipe.ingredients.has(name) }
    }
  }
}

pub data Mistake { line: Int, message: Text }

// A misspelled dish on one line of a recipe would otherwise lose that ingredient, and so would a
// line that was missed when its preparation was renamed.
pub fn Period.unknown_dishes(self, other: Period) -> List<Mistake> {
  claim result.is_empty() == every each in @recipe_lines {
    @lists(each.dish)
      or other.names(each.dish)
      or (other.preps.has(each.dish) and @buys_or_uses(each.dish))
  }

  @recipe_lines.filter_map(each => Mistake {
    line: each.line,
    message: "{each.name} {try @fault_in_name(each.dish, other)}",
  })
}

fn Period.fault_in_name(self, dish: Key, other: Period) -> Text? {
  if @lists(dish) or other.names(dish) { return none }
  if not other.preps.has(dish) {
    return "is in neither period's menu.csv or preps.csv: "
      + "check its spelling, or add it to menu.csv with the price off"
  }

  if @buys_or_uses(dish) { return none }
  "is only in the other period's preps.csv, and has no price or use in this one: "
    + "check its name, or add it to this period's preps.csv"
}

fn Period.buys_or_uses(self, name: Key) -> Bool {
  @supplies.has(name) or @recipes.any((_, recipe) => recipe.ingredients.has(name))
}

// Adds a file's rows, and returns its mistakes, so that they can all be mended in one go.
pub fn Period.load(edit self, sheet: Sheet, text: Str) -> List<Mistake> {
  claim if (old self).has_line_for_each_recipe() { @has_line_for_each_recipe() }

  var mistakes = List<Mistake>()
  {
    var reader = csv.reader(text, ',')
    columns = (next_cells(edit reader) else []).map(name => unicode.name_key(name))
    if sheet.fault_in(columns) is some(message) { return [Mistake { line: reader.line, message }] }
    while next_cells(edit reader) is some(cells_in_row) {
      @add_row(sheet, Row { line: reader.line, columns, cells: cells_in_row }) catch e {
        mistakes.push(Mistake { line: reader.line, message: e.message })
      }
    }
  } catch e {
    mistakes.push(Mistake { line: e.line, message: "{e.kind.message()}" })
  }

  mistakes
}

// Returns the next row that isn't blank.
fn next_cells(edit reader: csv.Reader) -> List<Text>? {
  while reader.next() {
    found = reader.row.map(cell => tidy(cell))
    if found.any(cell => not cell.is_empty()) { return found }
  }

  none
}

fn Sheet.fault_in(self, columns: [Text]) -> Text? {
  counts = @header.split(',').map(needed => columns.count(column => column == needed))
  if counts.has(0) { return "the header needs the columns {@header}" }
  is_repeated = counts.any(count => count > 1)
    or (self == :menu and columns.count(column => column == sold_column) > 1)
  if is_repeated { "two columns have the same name" } else { none }
}

data Row { line: Int, columns: [Text], cells: [Text] }

fn Period.add_row(edit self, sheet: Sheet, row: Row) {
  // A comma in a price, as in 1,200, would otherwise move each later cell to the wrong column.
  if row.cells.size != row.columns.size {
    fail BadCell { message: "a row has a different number of cells than the header" }
  }

  match sheet {
    :menu => @add_menu_item(row)
    :recipes => @add_portion(row)
    :prices => @add_supply(row)
    :conversions => @add_conversion(row)
    :preps => @add_prep(row)
  }
}

fn Period.add_menu_item(edit self, row: Row) {
  name = name_in(row, "dish")
  price = cell_in(row, "price")
  if @names(key_of(name)) { fail BadCell { message: "{name} is on the menu twice" } }
  sold = cells.read_count(if row.columns.has(sold_column) { cell_in(row, sold_column) } else { "" })
  if price.equals_no_case_ascii("off") {
    @off_menu.add(key_of(name))
  } else {
    @menu[key_of(name)] = MenuItem { name, price: cells.read_menu_price(price), sold }
  }
}

// A portion of 0 is the same as no line, so that it counts as a dropped ingredient. Its dish is
// still checked.
fn Period.add_portion(edit self, row: Row) {
  dish = name_in(row, "dish")
  key = key_of(dish)
  @recipe_lines.push(RecipeLine { line: row.line, dish: key, name: dish })
  name = name_in(row, "ingredient")
  portion = cells.read_portion(cell_in(row, "portion"))
  if portion.amount.is_zero() { return }
  edit recipe = @recipes.get_or_insert(key, Recipe { name: dish })
  recipe.ingredients.get_or_insert(key_of(name), Ingredient { name }).portions.push(portion)
}

// A blank price hasn't been supplied, which flags the dishes that need it. It isn't free.
fn Period.add_supply(edit self, row: Row) {
  name = name_in(row, "ingredient")
  price = cell_in(row, "price")
  if price.is_empty() { return }
  if @supplies.has(key_of(name)) { fail BadCell { message: "{name} has two prices" } }
  written_yield = if cell_in(row, "yield").is_empty() { "100%" } else { cell_in(row, "yield") }
  @supplies[key_of(name)] = Supply {
    price: cells.read_price(price),
    per: cells.read_size(cell_in(row, "per")),
    trim_yield: cells.read_yield(written_yield),
    written_price: price,
    written_yield,
  }
}

// A blank size hasn't been supplied either.
fn Period.add_conversion(edit self, row: Row) {
  name = name_in(row, "ingredient")
  if cell_in(row, "equals").is_empty() { return }
  amount = cells.read_size(cell_in(row, "amount"))
  equals = cells.read_size(cell_in(row, "equals"))
  @conversions.get_or_insert(key_of(name), Conversions.new()).add(amount, equals)
}

// Nor has a blank batch size.
fn Period.add_prep(edit self, row: Row) {
  name = name_in(row, "prep")
  if @preps.has(key_of(name)) { fail BadCell { message: "{name} is listed twice" } }
  size = cell_in(row, "makes")
  makes: Quantity? = if size.is_empty() { none } else { cells.read_size(size) }
  @preps[key_of(name)] = Prep { name, line: row.line, makes }
}

fn cell_in(row: Row, column: Str) -> Text {
  row.cells[row.columns.find_where(name => name == column) else panic("the header was checked")]
}

// Keeps only what the chef can see, since pasted text brings no-break and zero-width spaces.
fn tidy(cell: Str) -> Text {
  var visible = ""
  for c in cell.chars {
    if not unicode.is_default_ignorable(c) { visible.push_char(c) }
  }

  unicode.words(visible).join(" ")
}

fn name_in(row: Row, column: Str) -> Text {
  name = cell_in(row, column)
  if name.is_empty() { fail BadCell { message: "the {column} has no name" } }
  name
}

fn key_of(name: Str) -> Key { Key(unicode.name_key(name)) }

// Reads a period's CSV files, and finds the mistakes in each.
import csv
import unicode
import ./cells { BadCell, Quantity }
import ./conversions { Conversions }
import ./period {
  Ingredient, Key, MenuItem, Mistake, Period, Prep, Recipe, RecipeLine, Sheet, Supply,
}

const sold_column = "sold"  // menu.csv may have this one too.

// Adds a file's rows, and returns its mistakes, so that they can all be mended in one go.
pub fn load(edit period: Period, sheet: Sheet, text: Str) -> List<Mistake> {
  claim if (old period).has_line_for_each_recipe() { period.has_line_for_each_recipe() }

  var mistakes = List<Mistake>()
  {
    var reader = csv.reader(text, ',')
    columns = (next_cells(edit reader) else []).map(name => unicode.name_key(name))
    if fault_in_header(sheet, columns) is some(message) {
      return [Mistake { line: reader.line, message }]
    }

    while next_cells(edit reader) is some(cells_in_row) {
      add_row(edit period, sheet, Row { line: reader.line, columns, cells: cells_in_row }) catch e {
        mistakes.push(Mistake { line: reader.line, message: e.message })
      }
    }
  } catch e {
    mistakes.push(Mistake { line: e.line, message: "{e.kind.message()}" })
  }

  mistakes
}

// Returns the next row that isn't blank.
fn next_cells(edit reader: csv.Reader) -> List<Text>? {
  while reader.next() {
    found = reader.row.map(cell => tidy(cell))
    if found.any(cell => not cell.is_empty()) { return found }
  }

  none
}

fn fault_in_header(sheet: Sheet, columns: [Text]) -> Text? {
  counts = sheet.header.split(',').map(needed => columns.count(column => column == needed))
  if counts.has(0) { return "the header needs the columns {sheet.header}" }
  is_repeated = counts.any(count => count > 1)
    or (sheet == :menu and columns.count(column => column == sold_column) > 1)
  if is_repeated { "two columns have the same name" } else { none }
}

data Row { line: Int, columns: [Text], cells: [Text] }

fn add_row(edit period: Period, sheet: Sheet, row: Row) {
  // A comma in a price, as in 1,200, would otherwise move each later cell to the wrong column.
  if row.cells.size != row.columns.size {
    fail BadCell { message: "a row has a different number of cells than the header" }
  }

  match sheet {
    :menu => add_menu_item(edit period, row)
    :recipes => add_portion(edit period, row)
    :prices => add_supply(edit period, row)
    :conversions => add_conversion(edit period, row)
    :preps => add_prep(edit period, row)
  }
}

fn add_menu_item(edit period: Period, row: Row) {
  name = name_in(row, "dish")
  price = cell_in(row, "price")
  if period.is_dish(key_of(name)) { fail BadCell { message: "{name} is on the menu twice" } }
  sold = cells.read_count(if row.columns.has(sold_column) { cell_in(row, sold_column) } else { "" })
  if price.equals_no_case_ascii("off") {
    period.off_menu.add(key_of(name))
  } else {
    period.menu[key_of(name)] = MenuItem { name, price: cells.read_menu_price(price), sold }
  }
}

// A portion of 0 is the same as no line, so that it counts as a dropped ingredient. Its dish is
// still checked.
fn add_portion(edit period: Period, row: Row) {
  dish = name_in(row, "dish")
  key = key_of(dish)
  period.recipe_lines.push(RecipeLine { line: row.line, dish: key, name: dish })
  name = name_in(row, "ingredient")
  portion = cells.read_portion(cell_in(row, "portion"))
  if portion.amount.is_zero() { return }
  edit recipe = period.recipes.get_or_insert(key, Recipe { name: dish })
  recipe.ingredients.get_or_insert(key_of(name), Ingredient { name }).portions.push(portion)
}

// A blank price hasn't been supplied, which flags the dishes that need it. It isn't free.
fn add_supply(edit period: Period, row: Row) {
  name = name_in(row, "ingredient")
  price = cell_in(row, "price")
  if price.is_empty() { return }
  if period.supplies.has(key_of(name)) { fail BadCell { message: "{name} has two prices" } }
  written_yield = if cell_in(row, "yield").is_empty() { "100%" } else { cell_in(row, "yield") }
  period.supplies[key_of(name)] = Supply {
    price: cells.read_price(price),
    per: cells.read_size(cell_in(row, "per")),
    trim_yield: cells.read_yield(written_yield),
    written_price: price,
    written_yield,
  }
}

// A conversion with a blank size hasn't been supplied, which flags the dishes that need it.
fn add_conversion(edit period: Period, row: Row) {
  name = name_in(row, "ingredient")
  if cell_in(row, "equals").is_empty() { return }
  amount = cells.read_size(cell_in(row, "amount"))
  equals = cells.read_size(cell_in(row, "equals"))
  period.conversions.get_or_insert(key_of(name), Conversions.new()).add(amount, equals)
}

// A preparation with a blank batch size is still listed, but flags the dishes that need it.
fn add_prep(edit period: Period, row: Row) {
  name = name_in(row, "prep")
  if period.preps.has(key_of(name)) { fail BadCell { message: "{name} is listed twice" } }
  size = cell_in(row, "makes")
  makes: Quantity? = if size.is_empty() { none } else { cells.read_size(size) }
  period.preps[key_of(name)] = Prep { name, line: row.line, makes }
}

fn cell_in(row: Row, column: Str) -> Text {
  row.cells[row.columns.find_where(name => name == column) else panic("the header was checked")]
}

// Keeps only what the chef can see, since pasted text brings no-break and zero-width spaces.
fn tidy(cell: Str) -> Text {
  var visible = ""
  for c in cell.chars {
    if not unicode.is_default_ignorable(c) { visible.push_char(c) }
  }

  unicode.words(visible).join(" ")
}

fn name_in(row: Row, column: Str) -> Text {
  name = cell_in(row, column)
  if name.is_empty() { fail BadCell { message: "the {column} has no name" } }
  name
}

fn key_of(name: Str) -> Key { Key(unicode.name_key(name)) }

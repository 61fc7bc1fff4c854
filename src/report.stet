// Writes the report that the chef reads.
import printf
import unicode
import ./cents { Cents, signed_text }
import ./change { Change }
import ./comparison { Breakdown, Dish }
import ./detail
import ./dollars
import ./period { Period }
import ./sales
import ./stray_recipes

// The biggest loss comes first, and the rest of the report is in the order of the dishes' names.
pub fn write(periods: Change<Period>, dishes: [Dish], with_detail: Bool) -> Text {
  proved require every dish in dishes { dish.adds_up() }

  var explained = List<Explained>(), unmatched = List<Text>(), flagged = List<Text>()
  for dish in dishes {
    match dish.outcome {
      :explained(breakdown) => explained.push(Explained { name: dish.name, breakdown })
      :added(margin) => unmatched.push("{dish.name}: added, with a margin of {cents.text(margin)}")
      :dropped(margin) => {
        unmatched.push("{dish.name}: dropped, and had a margin of {cents.text(margin)}")
      }
      :flagged(gaps) => for gap in gaps { flagged.push("{dish.name}: {gap}") }
    }
  }

  explained.sort_with((a, b) => a.change().compare(b.change()) < 0)
  var parts: List<Text> = [
    line("Margin per plate, from {periods.before.name} to {periods.after.name}"),
    summary(explained),
    on_plates_sold(periods.after, dishes),
  ]
  if with_detail {
    parts += explained.map(dish => detail.write(dish.name, dish.breakdown))
  }

  parts += [
    section("On only one menu", unmatched),
    section("Flagged and left uncosted", flagged),
    section(
      "Recipes that aren't on the menu",
      missing_from_menu(periods.before, periods.after)
        + missing_from_menu(periods.after, periods.before),
    ),
  ]
  parts.filter(part => not part.is_empty()).join("\n")
}

data Explained { name: Text, breakdown: Breakdown }

fn Explained.change(self) -> Cents { @breakdown.explanation.change() }

fn summary(dishes: [Explained]) -> Text {
  if dishes.is_empty() { return line("No dish could be costed in both periods.") }
  var rows: List<List<Text>> = [
    ["Dish", "Before", "After", "Change", "Supplier price", "Yield", "Portion", "Selling price"],
  ]
  for dish in dishes {
    found = dish.breakdown.explanation
    rows.push([
      dish.name,
      cents.text(found.margin.before),
      cents.text(found.margin.after),
      signed_text(found.change()),
      signed_text(found.supplier_price.total),
      signed_text(found.trim_yield.total),
      signed_text(found.portion.total),
      signed_text(found.selling_price),
    ])
  }

  unicode.format_table(rows, [:left, :right, :right, :right, :right, :right, :right, :right])
}

fn on_plates_sold(period: Period, dishes: [Dish]) -> Text {
  proved require every dish in dishes { dish.adds_up() }

  counted = sales.rows_in(period, dishes)
  if counted.is_empty() { return "" }
  var rows: List<List<Text>> = [
    ["Dish", "Sold", "Change", "Supplier price", "Yield", "Portion", "Selling price"],
  ]
  for row in counted + [sales.total(counted)] {
    figures = [row.change, row.supplier_price, row.trim_yield, row.portion, row.selling_price]
    rows.push([row.name, row.sold.decimal()] + figures.map(each => dollars.signed_text(each)))
  }

  heading = line("In dollars, on the plates sold in {period.name}")
  "{heading}\n{unicode.format_table(rows, [:left, :right, :right, :right, :right, :right, :right])}"
}

fn missing_from_menu(period: Period, other: Period) -> List<Text> {
  stray_recipes.missing_from_menu(period, other)
    .map(name => "{name}, in {period.path_of(:recipes)}")
}

fn section(title: Str, items: [Text]) -> Text {
  if items.is_empty() { return "" }
  line(title) + items.map(item => line("  {item}")).join("")
}

// Names come from files, so they may hold line breaks or a terminal's escape codes.
fn line(text: Str) -> Text { "{printf.replace_control_chars(text)}\n" }

// Multiplies each dish's figures by the plates that were sold.
import big { Integer }
import ./cents
import ./comparison { Dish }
import ./dollars { Dollars }
import ./effects { Explanation }
import ./period { Period }

pub data Row {
  name: Text,
  sold: Integer,
  change: Dollars,
  supplier_price: Dollars,
  trim_yield: Dollars,
  portion: Dollars,
  selling_price: Dollars,
}

// Returns a row for each dish that's explained, and has a count in this period. The biggest loss in
// whole dollars comes first, and ties stay in the dishes' order.
pub fn rows_in(period: Period, dishes: [Dish]) -> List<Row> {
  var rows = dishes.filter_map(dish => row_for(period, dish))
  rows.sort_with((a, b) => a.change.compare(b.change) < 0)
  rows
}

fn row_for(period: Period, dish: Dish) -> Row? {
  :explained(breakdown) = dish.outcome else return none
  sold = try (try period.menu.get(dish.key)).sold
  Row.of(dish.name, breakdown.explanation, sold.to_integer())
}

fn Row.of(name: Str, plate: Explanation, sold: Integer) -> Row {
  parts = dollars.round_parts([
    plate.supplier_price.total.mul(sold),
    plate.trim_yield.total.mul(sold),
    plate.portion.total.mul(sold),
    plate.selling_price.mul(sold),
  ])
  Row {
    name,
    sold,
    change: dollars.nearest(plate.change().mul(sold)),
    supplier_price: parts[0],
    trim_yield: parts[1],
    portion: parts[2],
    selling_price: parts[3],
  }
}

// Adds up the rounded figures, so that the chef gets the same sums by hand.
pub fn total(rows: [Row]) -> Row {
  Row {
    name: "Total",
    sold: cents.total(rows.map(row => row.sold)),
    change: cents.total(rows.map(row => row.change)),
    supplier_price: cents.total(rows.map(row => row.supplier_price)),
    trim_yield: cents.total(rows.map(row => row.trim_yield)),
    portion: cents.total(rows.map(row => row.portion)),
    selling_price: cents.total(rows.map(row => row.selling_price)),
  }
}

// Multiplies each dish's figures by the plates that were sold.
import big { Integer }
import ./cents
import ./comparison { Dish }
import ./dollars { Dollars, is_within_a_dollar, nearest_to }
import ./effects { Explanation }
import ./period { Period }

pub data Row {
  name: Text,
  sold: Integer,
  change: Dollars,
  supplier_price: Dollars,
  trim_yield: Dollars,
  portion: Dollars,
  selling_price: Dollars,
}

spec fn Row.effects(self) -> [Int] {
  [@supplier_price.value(), @trim_yield.value(), @portion.value(), @selling_price.value()]
}

// The change is the nearest dollar to the plate's, times the count, and the effects add up to it.
// Each effect is less than a dollar out, and is the nearest dollar too if those add up.
spec fn Row.is_of(self, plate: Explanation, sold: Int) -> Bool {
  opaque
  exact = [
    plate.supplier_price.total.value() * sold,
    plate.trim_yield.total.value() * sold,
    plate.portion.total.value() * sold,
    plate.selling_price.value() * sold,
  ]
  nearest = [nearest_to(exact[0]), nearest_to(exact[1]), nearest_to(exact[2]), nearest_to(exact[3])]
  @sold.value() == sold
    and @change.value()
      == nearest_to((plate.margin.after.value() - plate.margin.before.value()) * sold)
    and @effects().sum() == @change.value()
    and every i in 0..4 { is_within_a_dollar(@effects()[i], exact[i]) }
    and (nearest.sum() != @change.value() or every i in 0..4 { @effects()[i] == nearest[i] })
}

spec fn count_of(period: Period, dish: Dish) -> Int? {
  if dish.outcome is not :explained(_) { return none }
  (try (try period.menu.get(dish.key)).sold).value()
}

spec fn Row.is_for(self, period: Period, dish: Dish) -> Bool {
  :explained(breakdown) = dish.outcome else return false
  sold = count_of(period, dish) else return false
  @name == dish.name and @is_of(breakdown.explanation, sold)
}

// Returns a row for each dish that's explained, and has a count in this period. The biggest loss in
// whole dollars comes first, and ties stay in the dishes' order.
pub fn rows_in(period: Period, dishes: [Dish]) -> List<Row> {
  proved require every dish in dishes { dish.adds_up() }
  claim result.size == dishes.count(dish => count_of(period, dish) is not none)
  claim every row in result { dishes.any(dish => row.is_for(period, dish)) }
  claim every dish in dishes {
    count_of(period, dish) is none or result.any(row => row.is_for(period, dish))
  }

  claim every i in 1..result.size { result[i - 1].change.value() <= result[i].change.value() }

  var rows = dishes.filter_map(dish => row_for(period, dish))
  rows.sort_with((a, b) => a.change.compare(b.change) < 0)
  rows
}

fn row_for(period: Period, dish: Dish) -> Row? {
  proved require dish.adds_up()
  claim if result is some(row) { row.is_for(period, dish) } else { count_of(period, dish) is none }

  :explained(breakdown) = dish.outcome else return none
  sold = try (try period.menu.get(dish.key)).sold
  Row.of(dish.name, breakdown.explanation, sold.to_integer())
}

fn Row.of(name: Str, plate: Explanation, sold: Integer) -> Row {
  proved require plate.adds_up()
  claim result.name == name and result.is_of(plate, sold.value())

  exact = [
    plate.supplier_price.total.mul(sold),
    plate.trim_yield.total.mul(sold),
    plate.portion.total.mul(sold),
    plate.selling_price.mul(sold),
  ]
  prove cents.total_of(exact)
    == (plate.margin.after.value() - plate.margin.before.value()) * sold.value()
  parts = dollars.round_parts(exact)
  prove cents.total_of(parts)
    == parts[0].value() + parts[1].value() + parts[2].value() + parts[3].value()
  Row {
    name,
    sold,
    change: dollars.nearest(plate.change().mul(sold)),
    supplier_price: parts[0],
    trim_yield: parts[1],
    portion: parts[2],
    selling_price: parts[3],
  }
}

// Adds up the rounded figures, so that the chef gets the same sums by hand.
pub fn total(rows: [Row]) -> Row {
  claim result.sold.value() == rows.sum(row => row.sold.value())
  claim result.change.value() == rows.sum(row => row.change.value())
  claim result.supplier_price.value() == rows.sum(row => row.supplier_price.value())
  claim result.trim_yield.value() == rows.sum(row => row.trim_yield.value())
  claim result.portion.value() == rows.sum(row => row.portion.value())
  claim result.selling_price.value() == rows.sum(row => row.selling_price.value())

  Row {
    name: "Total",
    sold: cents.total(rows.map(row => row.sold)),
    change: cents.total(rows.map(row => row.change)),
    supplier_price: cents.total(rows.map(row => row.supplier_price)),
    trim_yield: cents.total(rows.map(row => row.trim_yield)),
    portion: cents.total(rows.map(row => row.portion)),
    selling_price: cents.total(rows.map(row => row.selling_price)),
  }
}

fn moved(before: u64, after: u64, denominator: u64 = 1) -> Change<Fraction> {
  Change { before: Fraction.of(before, denominator), after: Fraction.of(after, denominator) }
}

fn priced(before: u64, after: u64, denominator: u64 = 1) -> Factors {
  Factors {
    price: moved(before, after, denominator),
    bought_per_served: moved(1, 1),
    portion: moved(1, 1),
  }
}

fn sold_at(before: Int, after: Int) -> Change<Cents> {
  Change { before: Integer.from_int(before), after: Integer.from_int(after) }
}

// Each ingredient is one route.
fn explain_each(selling_price: Change<Cents>, ingredients: [Factors]) -> Explanation {
  var plate = Plate.new()
  for each in ingredients { plate.add_ingredient([each]) }
  explain(selling_price, plate)
}

fn summary(found: Explanation) -> Text {
  "{found.margin.before} to {found.margin.after}: {found.supplier_price.total} "
    + "{found.trim_yield.total} {found.portion.total} {found.selling_price}"
}

test "a factor that moves alone takes the whole change" {
  steady = Factors { price: moved(100, 100), bought_per_served: moved(2, 2), portion: moved(3, 3) }
  same = sold_at(2000, 2000)
  expect summary(explain_each(same, [steady])) == "1400 to 1400: 0 0 0 0"
  expect summary(explain_each(same, [Factors { ..steady, price: moved(100, 110) }]))
    == "1400 to 1340: -60 0 0 0"
  expect summary(explain_each(same, [Factors { ..steady, bought_per_served: moved(2, 3) }]))
    == "1400 to 1100: 0 -300 0 0"
  expect summary(explain_each(same, [Factors { ..steady, portion: moved(3, 2) }]))
    == "1400 to 1600: 0 0 200 0"
  expect summary(explain_each(sold_at(2000, 2150), [steady])) == "1400 to 1550: 0 0 0 150"
}

test "factors that all double share the change equally" {
  doubled = Factors { price: moved(300, 600), bought_per_served: moved(1, 2), portion: moved(1, 2) }
  expect summary(explain_each(sold_at(1000, 1000), [doubled])) == "700 to -1400: -700 -700 -700 0"
}

test "a plate's cost is rounded once, and not for each ingredient" {
  expect summary(explain_each(sold_at(100, 100), [priced(1, 1, 3), priced(1, 0, 6)]))
    == "99 to 100: 1 0 0 0"
}

test "a rounding cent goes to the ingredient that moved" {
  found = explain_each(sold_at(100, 100), [priced(49, 49, 100), priced(0, 1, 100)])
  expect "{found.supplier_price.parts}" == "[0, -1]"
  expect "{found.change()}" == "-1"
}

test "changes that cancel out are each shown" {
  found = explain_each(sold_at(900, 900), [priced(100, 150), priced(200, 150)])
  expect summary(found) == "600 to 600: 0 0 0 0"
  expect "{found.supplier_price.parts}" == "[-50, 50]"
}

test "an ingredient's routes are rounded together, except under supplier price" {
  // Each route loses 0.4 of a cent by its price, and as much by its portion.
  dearer = priced(0, 4, 10)
  bigger = Factors { ..priced(1, 1), portion: moved(0, 4, 10) }
  var plate = Plate.new()
  plate.add_ingredient([dearer, dearer, bigger, bigger, bigger, bigger, bigger])
  plate.add_ingredient([Factors { ..bigger, portion: moved(0, 45, 100) }])
  found = explain(sold_at(100, 100), plate)
  expect "{found.supplier_price.parts}" == "[0, -1, 0, 0, 0, 0, 0, 0]"
  expect "{found.trim_yield.parts} {found.portion.parts}" == "[0, 0] [-2, 0]"
}

import ./cells { read_size }

fn given(lines: [Str]) -> Conversions {
  var known = Conversions.new()
  for line in lines {
    (a, b) = line.cut('=')
    known.add(read_size(a.trim()), read_size((b else "").trim()))
  }

  known
}

fn converts(known: Conversions, source: Str, target: Str) -> Bool {
  a = read_size(source)
  b = read_size(target)
  known.route(a.measure, b.measure) is some(route) and a.amount.times(route.factor).equals(b.amount)
}

fn missing(lines: [Str], bought: Str, served: Str) -> Text {
  expect given(lines).route(read_size(bought).measure, read_size(served).measure) is none
  given(lines).missing_link(read_size(bought).measure, read_size(served).measure)
}

test "a case converts to ounces and back" {
  known = given(["1 case = 4 x 5 lb"])
  expect converts(known, "1 case", "320 oz")
  expect converts(known, "8 oz", "0.025 case")
}

test "a conversion follows a chain of links, whichever way each is written" {
  known = given(["920 g = 1 l", "1 case = 4 jugs", "1 jug = 2.5 l"])
  expect converts(known, "1 case", "9.2 kg")
  expect converts(known, "23 g", "0.01 jug")
}

test "a link may repeat what's known, but not contradict it" {
  expect converts(given(["case = 24 each", "case = 12 lb", "each = 8 oz"]), "2 each", "1 lb")
  expect given(["case = 24 each", "case = 12 lb", "each = 7 oz"]) fails BadCell {
    message: "each = 7 oz disagrees with the lines above it",
  }

  expect given(["1 cup = 240 ml"]) fails BadCell {
    message: "1 cup = 240 ml disagrees with those units' sizes",
  }
}

test "the link that's missing is named" {
  expect missing([], "case", "oz") == "a pack size (1 case = ? oz)"
  expect missing(["case = 6 cans"], "case", "cup") == "a pack size (1 can = ? fl oz)"
  expect missing([], "lb", "fl oz") == "a density (1 cup = ? g)"
  expect missing(["case = 4 gal"], "case", "oz") == "a density (1 cup = ? g)"
  expect missing(["case = 24 each"], "case", "oz") == "a piece size (1 each = ? oz)"
  expect missing([], "lb", "each") == "a piece size (1 each = ? oz)"
  expect missing([], "lb", "slice") == "a piece size (1 slice = ? oz)"
}

test "a flag spells the chef's unit in the singular" {
  (one, many) = each(("patty", "patties"), ("apple pie", "apple pies"), ("quiche", "quiches"))
  expect missing([], "lb", each(one, many)) == "a piece size (1 {one} = ? oz)"
}

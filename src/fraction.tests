fn reads_as(text: Str, numerator: u64, denominator: u64) -> Bool {
  Fraction.read(text) is some(number) and number.equals(Fraction.of(numerator, denominator))
}

test "decimals are read exactly" {
  expect reads_as("12", 12, 1)
  expect reads_as("0.750", 3, 4)
  expect reads_as(".5", 1, 2)
  expect reads_as("007.", 7, 1)
  expect not reads_as("0.333333333333333333333333333333", 1, 3)
}

test "anything but a plain decimal is refused" {
  expect Fraction.read(each("", ".", "-1", "+1", "1.2.3", "1,5", "1e3", " 1", "1_0")) is none
}

test "a third and a sixth make exactly a half" {
  expect Fraction.of(1, 3).plus(Fraction.of(1, 6)).equals(Fraction.of(1, 2))
}

test "dividing undoes multiplying" (a: u64, b: u32, c: u32, d: u32) {
  number = Fraction.of(a, u64(b) + 1)
  factor = Fraction.of(u64(c) + 1, u64(d) + 1)
  expect number.times(factor).over(factor).equals(number)
}

test "only a whole number converts to one" {
  expect Fraction.of(12, 4).to_whole() == Nat.from_u64(3)
  expect Fraction.of(13, 4).to_whole() is none
}

test "a sum is the same as adding one term at a time" (drawn: List<(u16, u8)>) {
  terms = drawn.map(((above, below)) => Fraction.of(above, u64(below) + 1))
  var total = Fraction.of(0)
  for term in terms { total = total.plus(term) }
  expect Fraction.sum(terms).equals(total)
}

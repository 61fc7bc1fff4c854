// The floating-point arithmetic that the tests' models share. None of it comes from the program.

pub type Price = Int where 0 <= it <= 30_000
pub type Percent = Int where 1 <= it <= 100

// The values are the price, the yield and the portion.
pub fn cost(values: [F64; 3]) -> F64 { values[0] * values[2] / values[1] }

// What each of those did to the margin, on average over the six orders in which they could change.
pub fn average_effects(before: [F64; 3], after: [F64; 3]) -> [F64; 3] {
  var average = [0.0; 3]
  for order in [[0, 1, 2], [0, 2, 1], [1, 0, 2], [1, 2, 0], [2, 0, 1], [2, 1, 0]] {
    var values = copy before
    for factor in order {
      was = cost(values)
      values[factor] = after[factor]
      average[factor] += (was - cost(values)) / 6.0
    }
  }

  average
}

// The margin of error is for the model's floating point, and grows with the terms.
pub fn is_near(cents: Int, terms: [F64], limit: F64) -> Bool {
  (F64(cents) - terms.sum()).abs() < limit + 1e-4 + 1e-13 * terms.sum(term => term.abs())
}

// Rounds cents to whole dollars.
import big { Integer }
import ./cents { Cents, total_of }

pub type Dollars = Integer

// Half a dollar goes away from zero.
pub spec fn nearest_to(exact: Int) -> Int {
  if exact < 0 { -((50 - exact) / 100) } else { (exact + 50) / 100 }
}

// So 0 stays 0, and a loss is never a gain, nor a gain a loss.
pub spec fn is_within_a_dollar(dollars: Int, exact: Int) -> Bool {
  exact - 100 < dollars * 100 < exact + 100
}

pub fn nearest(amount: Cents) -> Dollars {
  claim result.value() == nearest_to(amount.value())

  amount.div_rounded(Integer.from_int(100), :half_up) else panic("100 isn't 0")
}

// Rounds each part to the nearest dollar, unless they then wouldn't add up to the nearest dollar of
// their total. In that case, those that are closest to a half go the other way until they do.
pub fn round_parts(parts: [Cents]) -> List<Dollars> {
  var rounded = parts.map(part => nearest(part))
  var missing = nearest(cents.total(parts)).sub(cents.total(rounded))
  while not missing.is_zero() {
    left_over = List.filled_by(parts.size, i => parts[i].sub(rounded[i].mul_int(100)))
    order = cents.largest_first(left_over)
    (at, step) = if missing.negative { (order[order.size - 1], -1) } else { (order[0], 1) }
    rounded[at] = rounded[at].add_int(step)
    missing = missing.sub_int(step)
  }

  rounded
}

// Writes an amount as in +120, 0 or -540.
pub fn signed_text(amount: Dollars) -> Text {
  "{if amount.sign() > 0 { "+" } else { "" }}{amount.decimal()}"
}

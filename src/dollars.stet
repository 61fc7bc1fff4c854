// Rounds cents to whole dollars.
import big { Integer }
import ./cents { Cents, total_of }

pub type Dollars = Integer

// Half a dollar goes away from zero.
pub spec fn nearest_to(exact: Int) -> Int {
  if exact < 0 { -((50 - exact) / 100) } else { (exact + 50) / 100 }
}

// So 0 stays 0, and a loss is never a gain, nor a gain a loss.
pub spec fn is_within_a_dollar(dollars: Int, exact: Int) -> Bool {
  exact - 100 < dollars * 100 < exact + 100
}

// They add up, and all that aren't the nearest dollar are on the same side of it. So no more are
// moved than have to be, and none is if the nearest dollars add up.
pub spec fn are_rounded_from(rounded: [Dollars], parts: [Cents]) -> Bool {
  rounded.size == parts.size
    and total_of(rounded) == nearest_to(total_of(parts))
    and every i in 0..parts.size { is_within_a_dollar(rounded[i].value(), parts[i].value()) }
    and (none_is_lowered(rounded, parts) or none_is_raised(rounded, parts))
}

spec fn none_is_lowered(rounded: [Dollars], parts: [Cents]) -> Bool {
  rounded.size == parts.size
    and every i in 0..parts.size { rounded[i].value() >= nearest_to(parts[i].value()) }
}

spec fn none_is_raised(rounded: [Dollars], parts: [Cents]) -> Bool {
  rounded.size == parts.size
    and every i in 0..parts.size { rounded[i].value() <= nearest_to(parts[i].value()) }
}

pub fn nearest(amount: Cents) -> Dollars {
  claim result.value() == nearest_to(amount.value())

  amount.div_rounded(Integer.from_int(100), :half_up) else panic("100 isn't 0")
}

// Rounds each part to the nearest dollar, unless they then wouldn't add up to the nearest dollar of
// their total. In that case, those that are closest to a half go the other way until they do.
pub fn round_parts(parts: [Cents]) -> List<Dollars> {
  claim are_rounded_from(result, parts)

  var rounded = parts.map(part => nearest(part))
  spec is_short = total_of(rounded) <= nearest_to(total_of(parts))
  var missing = nearest(cents.total(parts)).sub(cents.total(rounded))
  while not missing.is_zero() {
    invariant total_of(rounded) + missing.value() == nearest_to(total_of(parts))
    invariant every i in 0..parts.size { is_within_a_dollar(rounded[i].value(), parts[i].value()) }
    invariant if is_short {
      missing.value() >= 0 and none_is_lowered(rounded, parts)
    } else {
      missing.value() <= 0 and none_is_raised(rounded, parts)
    }

    left_over = List.filled_by(parts.size, i => parts[i].sub(rounded[i].mul_int(100)))
    order = cents.largest_first(left_over)
    (at, step) = if missing.negative { (order[order.size - 1], -1) } else { (order[0], 1) }

    // While they don't add up, some part was rounded the wrong way, so an exact one never moves.
    proof left_over_adds_up(parts, rounded, left_over)
    spec (most, least) = (left_over[order[0]].value(), left_over[order[order.size - 1]].value())
    prove every i in 0..parts.size { order.has(i) and least <= left_over[i].value() <= most }
    prove if most <= 0 { total_of(left_over) <= 0 }
    prove if least >= 0 { total_of(left_over) >= 0 }
    rounded[at] = rounded[at].add_int(step)
    missing = missing.sub_int(step)
  }

  rounded
}

proof fn left_over_adds_up(parts: [Cents], rounded: [Dollars], left_over: [Cents]) {
  require rounded.size == parts.size, left_over.size == parts.size
  require every i in 0..parts.size {
    left_over[i].value() == parts[i].value() - rounded[i].value() * 100
  }

  claim total_of(left_over) == total_of(parts) - total_of(rounded) * 100

  if parts.size > 0 {
    last = parts.size - 1
    left_over_adds_up(parts[..last], rounded[..last], left_over[..last])
  }
}

// Writes an amount as in +120, 0 or -540.
pub fn signed_text(amount: Dollars) -> Text {
  "{if amount.sign() > 0 { "+" } else { "" }}{amount.decimal()}"
}

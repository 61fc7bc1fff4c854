// Rounds exact amounts to cents. An exact amount is a whole number of small parts of a cent, and
// its `scale` says how many of those make one cent.
import big { Integer }
import ./ratio { Ratio, shares_add, sum_of }

pub type Cents = Integer

pub spec fn total_of(amounts: [Integer]) -> Int { amounts.sum(amount => amount.value()) }

// An exact amount that's a whole number of cents, such as 0, is within a cent of only itself.
pub spec fn is_within_a_cent(cents: Int, exact: Int, scale: Int) -> Bool {
  exact - scale < cents * scale < exact + scale
}

// Half a cent rounds up.
pub spec fn is_nearest_cent(cents: Int, exact: Int, scale: Int) -> Bool {
  2 * exact - scale < 2 * cents * scale <= 2 * exact + scale
}

pub spec fn is_nearest_to(cents: Int, exact: Ratio) -> Bool {
  opaque
  is_nearest_cent(cents, exact.top, exact.bottom)
}

pub spec fn is_close_to(cents: Int, exact: Ratio) -> Bool {
  opaque
  is_within_a_cent(cents, exact.top, exact.bottom)
}

// The amounts are the terms, on this scale.
pub spec fn are_scaled(terms: [Ratio], amounts: [Integer], scale: Int) -> Bool {
  amounts.size == terms.size
    and every i in 0..terms.size { terms[i].is_share(amounts[i].value(), scale) }
}

pub proof fn total_is_scaled(terms: [Ratio], amounts: [Integer], scale: Int) {
  require are_scaled(terms, amounts, scale)
  claim sum_of(terms).is_share(total_of(amounts), scale)

  if terms.size > 0 {
    last = terms.size - 1
    total_is_scaled(terms[..last], amounts[..last], scale)
    shares_add(
      sum_of(terms[..last]),
      total_of(amounts[..last]),
      terms[last],
      amounts[last].value(),
      scale,
    )
  }
}

pub proof fn rounding_ignores_scale(cents: Int, exact: Ratio, amount: Int, scale: Int) {
  require scale > 0, exact.is_share(amount, scale)
  claim if is_nearest_cent(cents, amount, scale) { is_nearest_to(cents, exact) }
  claim if is_within_a_cent(cents, amount, scale) { is_close_to(cents, exact) }
}

pub fn total(amounts: [Integer]) -> Integer {
  claim result.value() == total_of(amounts)

  var sum = Integer.from_int(0)
  for amount in amounts { sum = sum.add(amount) }

  sum
}

pub fn nearest(exact: Integer, scale: Integer) -> Cents {
  proved require scale.value() > 0
  claim is_nearest_cent(result.value(), exact.value(), scale.value())

  division =
    exact.mul_int(2).add(scale).div_rem_floor(scale.mul_int(2)) else panic("the scale is positive")
  division.quotient
}

// Rounds each part up or down so that they add up to `target`. The parts with the largest fractions
// of a cent are the ones that go up, and a tie goes to the earliest.
pub fn round_to_total(parts: [Integer], scale: Integer, target: Cents) -> List<Cents> {
  proved require scale.value() > 0
  proved require is_within_a_cent(target.value(), total_of(parts), scale.value())
  claim result.size == parts.size
  claim total_of(result) == target.value()
  claim every i in 0..parts.size {
    is_within_a_cent(result[i].value(), parts[i].value(), scale.value())
  }

  var shares = List<Cents>(), remainders = List<Integer>()
  for at, part in parts {
    invariant is_divided(parts[..at], scale.value(), shares, remainders)
    invariant total_of(remainders) >= 0

    division = part.div_rem_floor(scale) else panic("the scale is positive")
    shares.push(division.quotient)
    remainders.push(division.remainder)
  }

  order = largest_first(remainders)
  spec at_first = remainders
  var missing = target.sub(total(shares))
  for turn, at in order {
    invariant is_divided(parts, scale.value(), shares, remainders)
    invariant missing.value() >= 0 and total_of(shares) + missing.value() == target.value()
    invariant every i in 0..turn { remainders[order[i]].value() < 0 }
    invariant every i in turn..order.size { remainders[order[i]] == at_first[order[i]] }

    if missing.is_zero() { return shares }

    // While a cent is missing, some part is still rounded down, so an exact part is never raised.
    prove total_of(remainders) > 0

    // Each part has either been raised already, or has no more left over than this one.
    prove every i in 0..parts.size {
      order.has(i)
        and (remainders[i].value() < 0 or remainders[i].value() <= remainders[at].value())
    }

    shares[at] = shares[at].add_int(1)
    remainders[at] = remainders[at].sub(scale)
    missing = missing.sub_int(1)
  }

  prove every i in 0..parts.size { order.has(i) and remainders[i].value() < 0 }
  prove total_of(remainders) <= 0
  shares
}

// Each part is its share of whole cents plus a remainder of less than a cent, either way.
spec fn is_divided(parts: [Integer], scale: Int, shares: [Cents], remainders: [Integer]) -> Bool {
  shares.size == parts.size
    and remainders.size == parts.size
    and total_of(shares) * scale + total_of(remainders) == total_of(parts)
    and every i in 0..parts.size {
      shares[i].value() * scale + remainders[i].value() == parts[i].value()
        and -scale < remainders[i].value() < scale
    }
}

// Returns the amounts' positions. Of two that are equal, the earlier comes first.
pub fn largest_first(amounts: [Integer]) -> List<Int> {
  claim result.size == amounts.size and result.all_distinct(at => at)
  claim every at in result { 0 <= at < amounts.size }
  claim every at in 0..amounts.size { result.has(at) }
  claim every i in 0..result.size {
    every j in 0..i { amounts[result[i]].value() <= amounts[result[j]].value() }
  }

  amounts.sorted_indexes((a, b) => a.compare(b) > 0)
}

// Writes an amount as in 12.50 or -0.05.
pub fn text(amount: Cents) -> Text {
  digits = amount.abs().decimal().pad_start(3, '0')
  point = digits.size - 2
  "{if amount.negative { "-" } else { "" }}{digits[..point]}.{digits[point..]}"
}

// Like `text`, with a plus sign on a gain.
pub fn signed_text(amount: Cents) -> Text {
  if amount.sign() > 0 { "+{text(amount)}" } else { text(amount) }
}

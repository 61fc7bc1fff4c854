// The lemmas that tie the whole numbers in effects.stet to the exact ratios in its claims.
part of effects

proof fn effects_add_up(price: Change<Nat>, trim: Change<Nat>, portion: Change<Nat>) {
  claim summed_over_orders(price, trim, portion)
      + summed_over_orders(trim, price, portion)
      + summed_over_orders(portion, price, trim)
    == orders * price.before.value() * trim.before.value() * portion.before.value()
      - orders * price.after.value() * trim.after.value() * portion.after.value()
}

// The whole numbers that `split_exactly` works out are this route's costs and effects.
spec fn is_split(
  factors: Factors,
  price: Change<Nat>,
  trim: Change<Nat>,
  portion: Change<Nat>,
  scale: Int,
) -> Bool {
  factors.cost_before().is_share(summed_cost(price.before, trim.before, portion.before), scale)
    and factors.cost_after().is_share(summed_cost(price.after, trim.after, portion.after), scale)
    and factors.price_effect().is_share(summed_over_orders(price, trim, portion), scale)
    and factors.yield_effect().is_share(summed_over_orders(trim, price, portion), scale)
    and factors.portion_effect().is_share(summed_over_orders(portion, price, trim), scale)
}

proof fn split_is_exact(factors: Factors, prices: Scaled, trims: Scaled, portions: Scaled, i: Int) {
  require 0 <= i, i < prices.values.size, i < trims.values.size, i < portions.values.size
  require stands_for(prices.values[i], prices.scale, factors.price)
  require stands_for(trims.values[i], trims.scale, factors.bought_per_served)
  require stands_for(portions.values[i], portions.scale, factors.portion)
  claim is_split(
    factors,
    prices.values[i],
    trims.values[i],
    portions.values[i],
    summed_cost(prices.scale, trims.scale, portions.scale),
  )

  (p, t, q) = (prices.values[i], trims.values[i], portions.values[i])
  price = OnScale { exact: factors.price, whole: p, scale: prices.scale }
  trim = OnScale { exact: factors.bought_per_served, whole: t, scale: trims.scale }
  portion = OnScale { exact: factors.portion, whole: q, scale: portions.scale }
  product_is_scaled(price.before(), trim.before(), portion.before())
  product_is_scaled(price.after(), trim.after(), portion.after())
  shapley_value_is_scaled(price, trim, portion)
  shapley_value_is_scaled(trim, price, portion)
  shapley_value_is_scaled(portion, price, trim)
}

// A factor, along with the whole numbers that stand for it.
spec data OnScale { exact: Change<Fraction>, whole: Change<Nat>, scale: Nat }
spec data Term { exact: Fraction, whole: Nat, scale: Nat }

spec fn OnScale.before(self) -> Term {
  Term { exact: @exact.before, whole: @whole.before, scale: @scale }
}

spec fn OnScale.after(self) -> Term {
  Term { exact: @exact.after, whole: @whole.after, scale: @scale }
}

spec fn OnScale.is_right(self) -> Bool { stands_for(@whole, @scale, @exact) }
spec fn Term.is_right(self) -> Bool { @exact.value().is_share(@whole.value(), @scale.value()) }

proof fn product_is_scaled(a: Term, b: Term, c: Term) {
  require a.is_right(), b.is_right(), c.is_right()
  claim product(a.exact, b.exact, c.exact)
    .is_share(summed_cost(a.whole, b.whole, c.whole), summed_cost(a.scale, b.scale, c.scale))

  (x, y, z) = (a.exact.value(), b.exact.value(), c.exact.value())
  shares_multiply(x, a.whole.value(), a.scale.value(), y, b.whole.value(), b.scale.value())
  (whole, scale) = (a.whole.value() * b.whole.value(), a.scale.value() * b.scale.value())
  shares_multiply(x.times(y), whole, scale, z, c.whole.value(), c.scale.value())
}

spec fn summed_gain(factor: Change<Nat>, a: Nat, b: Nat) -> Int {
  summed_cost(factor.before, a, b) - summed_cost(factor.after, a, b)
}

proof fn gain_is_scaled(factor: OnScale, a: Term, b: Term) {
  require factor.is_right(), a.is_right(), b.is_right()

  spec scale = summed_cost(factor.scale, a.scale, b.scale)
  claim gain(factor.exact, a.exact, b.exact)
    .is_share(summed_gain(factor.whole, a.whole, b.whole), scale)

  product_is_scaled(factor.before(), a, b)
  product_is_scaled(factor.after(), a, b)
  shares_add(
    product(factor.exact.before, a.exact, b.exact),
    summed_cost(factor.whole.before, a.whole, b.whole),
    product(factor.exact.after, a.exact, b.exact),
    summed_cost(factor.whole.after, a.whole, b.whole),
    scale,
  )
}

proof fn shapley_value_is_scaled(factor: OnScale, a: OnScale, b: OnScale) {
  require factor.is_right(), a.is_right(), b.is_right()

  spec scale = summed_cost(factor.scale, a.scale, b.scale)
  spec summed = summed_over_orders(factor.whole, a.whole, b.whole)
  claim shapley_value(factor.exact, a.exact, b.exact).is_share(summed, scale)

  gain_is_scaled(factor, a.before(), b.before())
  gain_is_scaled(factor, a.after(), b.after())
  gain_is_scaled(factor, a.before(), b.after())
  gain_is_scaled(factor, a.after(), b.before())
  average_is_scaled(
    gain(factor.exact, a.exact.before, b.exact.before),
    gain(factor.exact, a.exact.before, b.exact.after),
    gain(factor.exact, a.exact.after, b.exact.before),
    gain(factor.exact, a.exact.after, b.exact.after),
    summed_gain(factor.whole, a.whole.before, b.whole.before),
    summed_gain(factor.whole, a.whole.before, b.whole.after),
    summed_gain(factor.whole, a.whole.after, b.whole.before),
    summed_gain(factor.whole, a.whole.after, b.whole.after),
    summed,
    scale,
  )
}

proof fn average_is_scaled(
  a: Ratio,
  b: Ratio,
  c: Ratio,
  d: Ratio,
  w: Int,
  x: Int,
  y: Int,
  z: Int,
  mean: Int,
  scale: Int,
) {
  require a.is_share(w, scale), b.is_share(x, scale), c.is_share(y, scale), d.is_share(z, scale)
  require 6 * mean == 2 * w + x + y + 2 * z
  claim average_of_orders(a, b, c, d).is_share(mean, scale)
}

proof fn cost_is_rounded(cost: Cents, terms: [Ratio], amounts: [Integer], scale: Int) {
  require scale > 0, are_scaled(terms, amounts, scale)
  require cents.is_nearest_cent(cost.value(), total_of(amounts), scale)
  claim is_nearest_to(cost.value(), sum_of(terms))

  cents.total_is_scaled(terms, amounts, scale)
  cents.rounding_ignores_scale(cost.value(), sum_of(terms), total_of(amounts), scale)
}

spec fn is_rounded_run(
  part: Cents,
  terms: [Ratio],
  amounts: [Integer],
  start: Int,
  end: Int,
) -> Bool {
  0 <= start <= end <= terms.size
    and amounts.size == terms.size
    and is_close_to(part.value(), sum_of(terms[start..end]))
    and (any j in start..end { amounts[j].value() > 0 } or part.value() <= 0)
    and (any j in start..end { amounts[j].value() < 0 } or part.value() >= 0)
}

proof fn run_is_rounded(
  part: Cents,
  terms: [Ratio],
  amounts: [Integer],
  start: Int,
  end: Int,
  scale: Int,
) {
  require scale > 0, are_scaled(terms, amounts, scale), 0 <= start <= end <= terms.size
  require is_within_a_cent(part.value(), total_of(amounts[start..end]), scale)
  claim is_rounded_run(part, terms, amounts, start, end)

  exact = total_of(amounts[start..end])
  cents.total_is_scaled(terms[start..end], amounts[start..end], scale)
  cents.rounding_ignores_scale(part.value(), sum_of(terms[start..end]), exact, scale)
}

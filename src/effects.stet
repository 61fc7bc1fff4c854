// Splits a dish's change in margin into its four effects.
//
// An ingredient costs price × portion ÷ yield, so when two of those move at once, their effects
// depend on which is counted first. Each factor gets its average effect over all six orders (its
// Shapley value), which favors none of them.
part proofs/effects

import big { Integer, Nat }
import ./cents { Cents, are_scaled, is_close_to, is_nearest_to, is_within_a_cent, total_of }
import ./change { Change }
import ./fraction { Fraction }
import ./ratio { Ratio, shares_add, shares_multiply, sum_of }

// The three factors of an ingredient's or a route's cost, for one measure of it, such as a gram.
pub data Factors {
  price: Change<Fraction>,              // Cents for one measure, as it's bought.
  bought_per_served: Change<Fraction>,  // 1 ÷ yield.
  portion: Change<Fraction>,            // Measures on the plate.
}

pub spec fn Factors.cost_before(self) -> Ratio {
  product(@price.before, @bought_per_served.before, @portion.before)
}

pub spec fn Factors.cost_after(self) -> Ratio {
  product(@price.after, @bought_per_served.after, @portion.after)
}

pub spec fn product(price: Fraction, trim: Fraction, portion: Fraction) -> Ratio {
  opaque

  claim result.bottom > 0

  price.value().times(trim.value()).times(portion.value())
}

spec fn Factors.price_effect(self) -> Ratio { shapley_value(@price, @bought_per_served, @portion) }
spec fn Factors.yield_effect(self) -> Ratio { shapley_value(@bought_per_served, @price, @portion) }

spec fn Factors.portion_effect(self) -> Ratio {
  shapley_value(@portion, @price, @bought_per_served)
}

// What changing `factor` does to the margin, on average over the six orders.
spec fn shapley_value(factor: Change<Fraction>, a: Change<Fraction>, b: Change<Fraction>) -> Ratio {
  opaque

  claim result.bottom > 0

  average_of_orders(
    gain(factor, a.before, b.before),
    gain(factor, a.before, b.after),
    gain(factor, a.after, b.before),
    gain(factor, a.after, b.after),
  )
}

// A factor comes first in two of the orders, last in two, and between the others once each way.
spec fn average_of_orders(first: Ratio, after_b: Ratio, after_a: Ratio, last: Ratio) -> Ratio {
  opaque

  claim result.bottom > 0

  ends = first.plus(last)
  ends.plus(ends).plus(after_b.plus(after_a)).times(Ratio { top: 1, bottom: 6 })
}

// What changing `factor` does to the margin, while the other two are `a` and `b`.
spec fn gain(factor: Change<Fraction>, a: Fraction, b: Fraction) -> Ratio {
  product(factor.before, a, b).minus(product(factor.after, a, b))
}

// The food on a plate, by each route that it takes there. Most of a dish's ingredients are one
// route, but a preparation has one for each thing that's bought for it.
pub type Plate {
  pub readonly routes: List<Factors>,
  pub readonly bounds: List<Size>,  // where each ingredient's routes start, and then the end
}
  claim are_bounds(@bounds, @routes.size)

pub fn Plate.new() -> Plate {
  claim result.routes == [] and result.bounds == [0]

  Plate { routes: [], bounds: [0] }
}

pub fn Plate.add_ingredient(edit self, take routes: List<Factors>) {
  claim @routes == old @routes + old routes and @bounds == old @bounds + [@routes.size]

  @routes.append(routes)
  @bounds.push(@routes.size)
}

// Like `bounds`, but each route is a run of its own.
pub fn Plate.route_bounds(self) -> List<Size> {
  claim result.size == @routes.size + 1 and every i in 0..result.size { result[i] == i }

  List.filled_by(@routes.size + 1, i => Size(i))
}

// What one factor did to the margin, so a loss is negative. The supplier price has a part for each
// route. Yield and portion have one for each of the dish's own ingredients.
pub data Effect { total: Cents, parts: List<Cents> }

pub data Explanation {
  margin: Change<Cents>,
  supplier_price: Effect,
  trim_yield: Effect,
  portion: Effect,
  selling_price: Cents,
}

pub fn Explanation.change(self) -> Cents {
  claim result.value() == @margin.after.value() - @margin.before.value()

  @margin.after.sub(@margin.before)
}

pub spec fn Explanation.adds_up(self) -> Bool {
  @supplier_price.total.value()
      + @trim_yield.total.value()
      + @portion.total.value()
      + @selling_price.value()
    == @margin.after.value() - @margin.before.value()
}

pub fn explain(selling_price: Change<Cents>, plate: Plate) -> Explanation {
  // The four effects add up to the change in margin.
  claim result.adds_up()
  claim result.selling_price.value() == selling_price.after.value() - selling_price.before.value()
  claim is_fair(result.supplier_price, plate.routes.map(each => each.price), plate.route_bounds())
  claim is_fair(result.trim_yield, plate.routes.map(each => each.bought_per_served), plate.bounds)
  claim is_fair(result.portion, plate.routes.map(each => each.portion), plate.bounds)

  // A margin is the selling price less the plate's exact cost, to the nearest cent.
  spec costs_before = plate.routes.map(each => each.cost_before())
  spec costs_after = plate.routes.map(each => each.cost_after())
  claim is_nearest_to(
    selling_price.before.value() - result.margin.before.value(),
    sum_of(costs_before),
  )
  claim is_nearest_to(
    selling_price.after.value() - result.margin.after.value(),
    sum_of(costs_after),
  )

  // Each effect, and each of its parts, is less than a cent from its Shapley value.
  spec price_effects = plate.routes.map(each => each.price_effect())
  spec yield_effects = plate.routes.map(each => each.yield_effect())
  spec portion_effects = plate.routes.map(each => each.portion_effect())
  claim is_rounded_from(result.supplier_price, price_effects, plate.route_bounds())
  claim is_rounded_from(result.trim_yield, yield_effects, plate.bounds)
  claim is_rounded_from(result.portion, portion_effects, plate.bounds)

  prices = on_one_scale(plate.routes.map(each => each.price))
  trims = on_one_scale(plate.routes.map(each => each.bought_per_served))
  portions = on_one_scale(plate.routes.map(each => each.portion))
  exact = split_exactly(prices.values, trims.values, portions.values)
  scale = prices.scale.mul(trims.scale).mul(portions.scale).to_integer().mul_int(orders)
  prove every i in 0..plate.routes.size {
    is_split(plate.routes[i], prices.values[i], trims.values[i], portions.values[i], scale.value())
  } by {
    split_is_exact(plate.routes[i], prices, trims, portions, i)
  }

  cost_before = cents.nearest(cents.total(exact.cost.before), scale)
  cost_after = cents.nearest(cents.total(exact.cost.after), scale)
  totals = cents.round_to_total(
    [cents.total(exact.price), cents.total(exact.trim), cents.total(exact.portion)],
    scale,
    cost_before.sub(cost_after),
  )

  proof cost_is_rounded(cost_before, costs_before, exact.cost.before, scale.value())
  proof cost_is_rounded(cost_after, costs_after, exact.cost.after, scale.value())
  Explanation {
    margin: Change {
      before: selling_price.before.sub(cost_before),
      after: selling_price.after.sub(cost_after),
    },
    supplier_price: itemize(
      totals[0],
      exact.price,
      scale,
      plate.route_bounds(),
      proof_only(price_effects),
    ),
    trim_yield: itemize(totals[1], exact.trim, scale, plate.bounds, proof_only(yield_effects)),
    portion: itemize(totals[2], exact.portion, scale, plate.bounds, proof_only(portion_effects)),
    selling_price: selling_price.after.sub(selling_price.before),
  }
}

// The effect has a part for each run of routes, and those add up to it. A run in which the factor
// never fell is never a gain, and one in which it never rose is never a loss, so one in which it
// did neither gets exactly 0.
pub spec fn is_fair(effect: Effect, factors: [Change<Fraction>], bounds: [Size]) -> Bool {
  are_bounds(bounds, factors.size)
    and effect.parts.size == bounds.size - 1
    and total_of(effect.parts) == effect.total.value()
    and every i in 0..effect.parts.size {
      (any j in bounds[i]..bounds[i + 1] { rise(factors[j]) < 0 } or effect.parts[i].value() <= 0)
        and (any j in bounds[i]..bounds[i + 1] { rise(factors[j]) > 0 }
          or effect.parts[i].value() >= 0)
    }
}

// The effect, and each run's part of it, is less than a cent from its routes' exact amounts.
pub spec fn is_rounded_from(effect: Effect, exact: [Ratio], bounds: [Size]) -> Bool {
  opaque
  are_bounds(bounds, exact.size)
    and effect.parts.size == bounds.size - 1
    and is_close_to(effect.total.value(), sum_of(exact))
    and every i in 0..effect.parts.size {
      is_close_to(effect.parts[i].value(), sum_of(exact[bounds[i]..bounds[i + 1]]))
    }
}

// They cut a list of this size into runs.
pub spec fn are_bounds(bounds: [Size], size: Int) -> Bool {
  bounds.size > 0
    and bounds[0] == 0
    and bounds[bounds.size - 1] == size
    and every i in 0..bounds.size - 1 { bounds[i] <= bounds[i + 1] <= size }
}

// This has the sign of `after - before`.
pub spec fn rise(factor: Change<Fraction>) -> Int {
  factor.after.numerator.value() * factor.before.denominator.value()
    - factor.before.numerator.value() * factor.after.denominator.value()
}

// Divides an effect into a part for each run of routes. A run is added up before it's rounded.
fn itemize(
  total: Cents,
  exact_parts: [Integer],
  scale: Integer,
  bounds: [Size],
  terms: ProofOnly<List<Ratio>>,
) -> Effect {
  proved require scale.value() > 0 and are_bounds(bounds, exact_parts.size)
  proved require is_within_a_cent(total.value(), total_of(exact_parts), scale.value())
  proved require are_scaled(terms, exact_parts, scale.value())
  claim is_rounded_from(result, terms, bounds)
  claim result.total == total and total_of(result.parts) == total.value()
  claim result.parts.size == bounds.size - 1
  claim every i in 0..bounds.size - 1 {
    (any j in bounds[i]..bounds[i + 1] { exact_parts[j].value() > 0 }
        or result.parts[i].value() <= 0)
      and (any j in bounds[i]..bounds[i + 1] { exact_parts[j].value() < 0 }
        or result.parts[i].value() >= 0)
  }

  var subtotals = List<Integer>()
  for i in 0..bounds.size - 1 {
    invariant subtotals.size == i and total_of(subtotals) == total_of(exact_parts[..bounds[i]])
    invariant every k in 0..i {
      subtotals[k].value() == total_of(exact_parts[bounds[k]..bounds[k + 1]])
    }

    subtotals.push(cents.total(exact_parts[bounds[i]..bounds[i + 1]]))
  }

  parts = cents.round_to_total(subtotals, scale, total)
  proof run_is_rounded(total, terms, exact_parts, 0, terms.size, scale.value())
  prove every i in 0..parts.size {
    is_rounded_run(parts[i], terms, exact_parts, bounds[i], bounds[i + 1])
  } by {
    run_is_rounded(parts[i], terms, exact_parts, bounds[i], bounds[i + 1], scale.value())
  }

  Effect { total, parts }
}

// Fractions over a common denominator, which is `scale`.
data Scaled { values: List<Change<Nat>>, scale: Nat }

fn on_one_scale(factors: [Change<Fraction>]) -> Scaled {
  claim result.scale.value() > 0 and result.values.size == factors.size
  claim every i in 0..factors.size { moves_like(result.values[i], factors[i]) }
  claim every i in 0..factors.size { stands_for(result.values[i], result.scale, factors[i]) }

  var scale = Nat.from_u64(1)
  for factor in factors {
    scale = factor.after.common_denominator(factor.before.common_denominator(scale))
  }

  values = factors.map(factor => scaled_by(factor, scale))
  Scaled { values, scale }
}

fn scaled_by(factor: Change<Fraction>, scale: Nat) -> Change<Nat> {
  require not scale.is_zero()
  claim moves_like(result, factor) and stands_for(result, scale, factor)

  before = factor.before.numerator_over(scale)
  after = factor.after.numerator_over(scale)
  spec denominators = factor.before.denominator.value() * factor.after.denominator.value()
  prove denominators > 0
  prove (after.value() - before.value()) * denominators == rise(factor) * scale.value()
  Change { before, after }
}

spec fn stands_for(scaled: Change<Nat>, scale: Nat, factor: Change<Fraction>) -> Bool {
  factor.before.value().is_share(scaled.before.value(), scale.value())
    and factor.after.value().is_share(scaled.after.value(), scale.value())
}

spec fn moves_like(scaled: Change<Nat>, factor: Change<Fraction>) -> Bool {
  (rise(factor) < 0 or scaled.before.value() <= scaled.after.value())
    and (rise(factor) > 0 or scaled.before.value() >= scaled.after.value())
}

// Three factors can be changed in this many orders. Exact amounts are summed over all of them, and
// the scale then divides by it.
const orders = 6

// Each route's cost, and its three factors' effects on the margin, before rounding.
data ExactSplit {
  cost: Change<List<Integer>>,
  price: List<Integer>,
  trim: List<Integer>,
  portion: List<Integer>,
}

fn split_exactly(
  prices: [Change<Nat>],
  trims: [Change<Nat>],
  portions: [Change<Nat>],
) -> ExactSplit {
  require trims.size == prices.size, portions.size == prices.size
  claim total_of(result.price) + total_of(result.trim) + total_of(result.portion)
    == total_of(result.cost.before) - total_of(result.cost.after)
  claim opposes(result.price, prices) and opposes(result.trim, trims)
  claim opposes(result.portion, portions)
  claim result.cost.before.size == prices.size and result.cost.after.size == prices.size
  claim every i in 0..prices.size {
    result.cost.before[i].value()
        == summed_cost(prices[i].before, trims[i].before, portions[i].before)
      and result.cost.after[i].value()
        == summed_cost(prices[i].after, trims[i].after, portions[i].after)
      and result.price[i].value() == summed_over_orders(prices[i], trims[i], portions[i])
      and result.trim[i].value() == summed_over_orders(trims[i], prices[i], portions[i])
      and result.portion[i].value() == summed_over_orders(portions[i], prices[i], trims[i])
  }

  var before = List<Integer>(), after = List<Integer>()
  var price = List<Integer>(), trim = List<Integer>(), portion = List<Integer>()
  for i in 0..prices.size {
    // The effects so far add up, and each opposes its factor.
    invariant total_of(price) + total_of(trim) + total_of(portion)
      == total_of(before) - total_of(after)
    invariant opposes(price, prices[..i]) and opposes(trim, trims[..i])
    invariant opposes(portion, portions[..i])  // The same holds of all three factors.

    // The plate's effects add up because each route's do.
    proof effects_add_up(prices[i], trims[i], portions[i])
    before.push(exact_cost(prices[i].before, trims[i].before, portions[i].before))
    after.push(exact_cost(prices[i].after, trims[i].after, portions[i].after))
    price.push(exact_effect(prices[i], trims[i], portions[i]))
    trim.push(exact_effect(trims[i], prices[i], portions[i]))
    portion.push(exact_effect(portions[i], prices[i], trims[i]))
  }

  ExactSplit { cost: Change { before, after }, price, trim, portion }
}

spec fn opposes(effects: [Integer], factors: [Change<Nat>]) -> Bool {
  effects.size == factors.size
    and every i in 0..factors.size { is_opposite(effects[i], factors[i]) }
}

spec fn is_opposite(effect: Integer, factor: Change<Nat>) -> Bool {
  (factor.before.value() > factor.after.value() or effect.value() <= 0)
    and (factor.before.value() < factor.after.value() or effect.value() >= 0)
}

fn exact_cost(price: Nat, trim: Nat, portion: Nat) -> Integer {
  claim result.value() == summed_cost(price, trim, portion)

  price.mul(trim).mul(portion).to_integer().mul_int(orders)
}

spec fn summed_cost(price: Nat, trim: Nat, portion: Nat) -> Int {
  opaque
  orders * price.value() * trim.value() * portion.value()
}

// What changing `factor` does to the margin, summed over the orders. It comes first in two of them,
// last in two, and between `a` and `b` once each way.
fn exact_effect(factor: Change<Nat>, a: Change<Nat>, b: Change<Nat>) -> Integer {
  claim result.value() == summed_over_orders(factor, a, b)
  claim is_opposite(result, factor)

  first_or_last = a.before.mul(b.before).add(a.after.mul(b.after))
  between = a.before.mul(b.after).add(a.after.mul(b.before))
  weight = first_or_last.add(first_or_last).add(between)
  factor.before.to_integer().sub(factor.after.to_integer()).mul(weight.to_integer())
}

spec fn summed_over_orders(factor: Change<Nat>, a: Change<Nat>, b: Change<Nat>) -> Int {
  opaque
  a0 = a.before.value()
  a1 = a.after.value()
  b0 = b.before.value()
  b1 = b.after.value()
  (factor.before.value() - factor.after.value()) * (2 * a0 * b0 + a0 * b1 + a1 * b0 + 2 * a1 * b1)
}

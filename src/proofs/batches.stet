// What the claims in batches.stet mean, and the lemmas that they need.
part of batches

spec type When = before | after

spec fn When.of(self, change: Change<Fraction>) -> Ratio {
  if self == :before { change.before.value() } else { change.after.value() }
}

// How much has to be bought, before it's trimmed.
spec fn When.bought(self, factors: Factors) -> Ratio {
  @of(factors.bought_per_served).times(@of(factors.portion))
}

spec fn When.cost(self, factors: Factors) -> Ratio {
  if self == :before { factors.cost_before() } else { factors.cost_after() }
}

spec fn cost_of(routes: [Factors], when: When) -> Ratio {
  opaque
  sum_of(routes.map(each => when.cost(each)))
}

// A claim reads this as none only if the call would panic, and then there's no report.
fn own_factors(history: History) -> Factors? { history.factors() }

// The size is what each period's batch makes, and counts as resized if that differs.
spec fn BatchSize.is_of(self, prep: Change<Usage>, measure: Measure) -> Bool {
  prep.before.is_size(@amount.before, measure)
    and prep.after.is_size(@amount.after, measure)
    and (@is_resized or rise(@amount) == 0)
}

// It has this preparation's size, and each of its ingredients with each period's own lines.
spec fn Batches.is_inside(self, opened: OpenBatch, prep: History) -> Bool {
  opaque
  :kept(usage, measure) = prep else return false
  batch = @by_prep.get(usage.after.key) else return false
  opened.size.is_of(usage, measure)
    and opened.ingredients.size == batch.pairings.size
    and every i, each in batch.pairings {
      opened.ingredients[i].before() == each.before()
        and opened.ingredients[i].after() == each.after()
    }
}

// What these lines of a recipe cost. No blame is divided here, and nothing is rounded.
spec fn Batches.cost(self, histories: [History], when: When, levels: Int) -> Ratio {
  decreases (max(levels, 0), histories.size + 1)

  last = histories.last() else return whole(0)
  own = own_factors(last) else return whole(0)
  @cost(histories[..histories.size - 1], when, levels)
    .plus(@price(last, when, levels).times(when.bought(own)))
}

// One measure of a preparation costs its batch's ingredients, divided by the batch's size.
spec fn Batches.price(self, history: History, when: When, levels: Int) -> Ratio {
  decreases (max(levels, 0), 0)

  batch = @open(history) else {
    own = own_factors(history) else return whole(0)
    return when.of(own.price)
  }

  if levels <= 0 { return whole(0) }
  @cost(batch.ingredients, when, levels - 1).over(when.of(batch.size.amount))
}

// What's at the end of each route: something that's bought, added or dropped.
pub spec fn Batches.ends(self, histories: [History], levels: Int) -> [History] {
  decreases (max(levels, 0), histories.size + 1)

  last = histories.last() else return []
  @ends(histories[..histories.size - 1], levels) + @ends_of(last, levels)
}

spec fn Batches.ends_of(self, history: History, levels: Int) -> [History] {
  decreases (max(levels, 0), 0)

  batch = @open(history) else return [history]
  if levels <= 0 { [] } else { @ends(batch.ingredients, levels - 1) }
}

// As much goes into each unit made as before, as it does if both were multiplied by one number.
spec fn is_in_step(amount: Change<Fraction>, size: Change<Fraction>) -> Bool {
  opaque
  amount.before.value()
    .times(size.after.value())
    .equals(amount.after.value().times(size.before.value()))
}

spec fn BatchSize.spares_yield(self, inner: History) -> Bool {
  opaque
  inner is not :kept(_, _)
    or not @is_resized
    or (own_factors(inner) is some(own) and is_in_step(own.portion, @amount))
}

spec fn BatchSize.spares_portion(self, inner: History) -> Bool {
  opaque
  inner is :kept(_, _)
    and (@is_resized or (own_factors(inner) is some(own) and is_in_step(own.portion, @amount)))
}

// No trim changed, here or further in, and each batch that was resized kept its amounts in step.
pub spec fn Batches.keeps_yield(self, history: History, levels: Int) -> Bool {
  decreases max(levels, 0)

  batch = @open(history) else return history.has_same_yield()
  history.has_same_yield() and levels > 0 and every inner in batch.ingredients {
    batch.size.spares_yield(inner) and @keeps_yield(inner, levels - 1)
  }
}

pub spec fn Batches.keeps_portion(self, history: History) -> Bool {
  history.has_same_portions() and @keeps_recipe(history, max_chain)
}

// At any depth, nothing was added or dropped, and each batch that wasn't resized kept its amounts.
spec fn Batches.keeps_recipe(self, history: History, levels: Int) -> Bool {
  decreases max(levels, 0)

  batch = @open(history) else return true
  levels > 0 and every inner in batch.ingredients {
    batch.size.spares_portion(inner) and @keeps_recipe(inner, levels - 1)
  }
}

// Everything inside can be compared.
pub spec fn Batches.is_clear(self, pairing: Pairing, levels: Int) -> Bool {
  decreases max(levels, 0)

  batch = @behind(pairing) else return true
  levels > 0
    and batch.gaps.is_empty()
    and every inner in batch.pairings { @is_clear(inner, levels - 1) }
}

// The routes cost just what the recipe does, and each has the price of what's at its end.
pub spec fn Batches.is_plate_of(self, plate: Plate, histories: [History]) -> Bool {
  opaque
  plate.bounds.size == histories.size + 1
    and @cost_as_much(plate.routes, histories)
    and have_prices_of(plate.routes, @ends(histories, max_chain))
    and every i, history in histories {
      @is_run_of(plate.routes, plate.bounds[i], plate.bounds[i + 1], history)
    }
}

spec fn Batches.cost_as_much(self, routes: [Factors], histories: [History]) -> Bool {
  opaque
  every when: When {
    cost_of(routes, when).equals(@cost(histories, when, max_chain))
  }
}

// An ingredient with no batch behind it is one route, with its own factors.
spec fn Batches.is_run_of(self, routes: [Factors], start: Int, end: Int, history: History) -> Bool {
  opaque
  0 <= start <= end <= routes.size
    and (@open(history) is not none or (end == start + 1 and own_factors(history) == routes[start]))
    and (not @keeps_yield(history, max_chain)
      or every j in start..end { rise(routes[j].bought_per_served) == 0 })
    and (not @keeps_portion(history) or every j in start..end { rise(routes[j].portion) == 0 })
}

spec fn have_prices_of(routes: [Factors], ends: [History]) -> Bool {
  routes.size == ends.size and every i in 0..routes.size { has_price_of(routes[i], ends[i]) }
}

spec fn has_price_of(route: Factors, end: History) -> Bool {
  opaque
  own_factors(end) is some(own)
    and route.price == own.price
    and (not end.has_same_price() or rise(route.price) == 0)
}

// The rest is only for the proof.

spec fn Batches.are_routes(
  self,
  routes: [Factors],
  history: History,
  served: Factors,
  levels: Int,
) -> Bool {
  opaque
  (@open(history) is not none or routes == [served])
    and every when: When {
      cost_of(routes, when).equals(@price(history, when, levels).times(when.bought(served)))
    }
    and have_prices_of(routes, @ends_of(history, levels))
    and (rise(served.bought_per_served) != 0
      or not @keeps_yield(history, levels)
      or have_steady_yields(routes))
    and (rise(served.portion) != 0
      or not @keeps_recipe(history, levels)
      or have_steady_portions(routes))
}

spec fn have_steady_yields(routes: [Factors]) -> Bool {
  every route in routes { rise(route.bought_per_served) == 0 }
}

spec fn have_steady_portions(routes: [Factors]) -> Bool {
  every route in routes { rise(route.portion) == 0 }
}

spec fn Batches.are_inner_routes(
  self,
  routes: [Factors],
  done: [History],
  size: BatchSize,
  prep: Factors,
  levels: Int,
) -> Bool {
  opaque
  keep_yields = every inner in done { size.spares_yield(inner) and @keeps_yield(inner, levels) }
  keep_portions = every inner in done {
    size.spares_portion(inner) and @keeps_recipe(inner, levels)
  }

  (every when: When {
    cost_of(routes, when).equals(@cost(done, when, levels).times(size.batches_in(prep, when)))
  })
    and have_prices_of(routes, @ends(done, levels))
    and (rise(prep.bought_per_served) != 0 or not keep_yields or have_steady_yields(routes))
    and (rise(prep.portion) != 0 or not keep_portions or have_steady_portions(routes))
}

// The plate's share of the batch.
spec fn BatchSize.batches_in(self, prep: Factors, when: When) -> Ratio {
  when.bought(prep).over(when.of(@amount))
}

spec fn BatchSize.is_scaled(
  self,
  share: Factors,
  prep: Factors,
  inner: Factors,
  when: When,
) -> Bool {
  when.bought(share).equals(when.bought(inner).times(@batches_in(prep, when)))
}

spec fn BatchSize.is_share(
  self,
  share: Factors,
  prep: Factors,
  inner: Factors,
  is_kept: Bool,
) -> Bool {
  is_steady = is_in_step(inner.portion, @amount)
  keeps_yield = rise(prep.bought_per_served) == 0
    and rise(inner.bought_per_served) == 0
    and (not is_kept or not @is_resized or is_steady)
  keeps_portion = rise(prep.portion) == 0 and is_kept and (@is_resized or is_steady)
  share.price == inner.price
    and every when: When { @is_scaled(share, prep, inner, when) }
    and (not keeps_yield or rise(share.bought_per_served) == 0)
    and (not keeps_portion or rise(share.portion) == 0)
}

proof fn steps_alike(amount: Change<Fraction>, size: Change<Fraction>, per_unit: Change<Fraction>) {
  require not size.before.is_zero(), not size.after.is_zero()
  require per_unit.before.value().times(size.before.value()).equals(amount.before.value())
  require per_unit.after.value().times(size.after.value()).equals(amount.after.value())
  claim if is_in_step(amount, size) { rise(per_unit) == 0 }

  if is_in_step(amount, size) {
    quotients_agree(
      per_unit.before.value(),
      amount.before.value(),
      size.before.value(),
      per_unit.after.value(),
      amount.after.value(),
      size.after.value(),
    )
  }
}

proof fn quotients_agree(p: Ratio, a: Ratio, x: Ratio, q: Ratio, b: Ratio, y: Ratio) {
  require x.top > 0,
    y.top > 0,
    p.times(x).equals(a),
    q.times(y).equals(b),
    a.times(y).equals(b.times(x))
  claim p.equals(q)

  prove p.equals(a.over(x)) and b.over(y).equals(q) and a.over(x).equals(b.over(y))
}

proof fn factors_regroup(a: Ratio, b: Ratio, trim: Ratio, per_unit: Ratio) {
  claim trim.times(b.times(a).times(per_unit)) == a.times(b).times(trim).times(per_unit)
  claim trim.times(a).times(per_unit).times(b) == a.times(b).times(trim).times(per_unit)
  claim trim.times(a).times(b.times(per_unit)) == a.times(b).times(trim).times(per_unit)
}

proof fn scale_is_exact(
  share: Ratio,
  prep: Ratio,
  trim: Ratio,
  per_unit: Ratio,
  amount: Ratio,
  size: Ratio,
) {
  require size.top > 0,
    per_unit.times(size).equals(amount),
    share == prep.times(trim).times(per_unit)
  claim share.equals(trim.times(amount).times(prep.over(size)))
}

proof fn one_route(batches: Batches, history: History, served: Factors, levels: Int) {
  require batches.open(history) is none, has_price_of(served, history)
  claim batches.are_routes([served], history, served, levels)

  prove every when: When {
    cost_of([served], when).equals(when.of(served.price).times(when.bought(served)))
  } by {
    prove cost_of([served], when) == when.cost(served)
    (price, trim, portion) =
      (when.of(served.price), when.of(served.bought_per_served), when.of(served.portion))
    prove when.cost(served) == price.times(trim).times(portion)
    ratio.times_associates(price, trim, portion)
  }
}

proof fn routes_grow(
  batches: Batches,
  routes: [Factors],
  more: [Factors],
  done: [History],
  inner: History,
  own: Factors,
  size: BatchSize,
  prep: Factors,
  share: Factors,
  levels: Int,
) {
  require batches.are_inner_routes(routes, done, size, prep, levels)
  require own_factors(inner) == own, size.is_share(share, prep, own, inner is :kept(_, _))
  require batches.are_routes(more, inner, share, levels)
  require if inner.has_same_yield() { rise(own.bought_per_served) == 0 }
  claim batches.are_inner_routes(routes + more, done + [inner], size, prep, levels)

  prove every when: When {
    cost_of(routes + more, when)
      .equals(batches.cost(done + [inner], when, levels).times(size.batches_in(prep, when)))
  } by {
    costs_join(routes, more, when)
    shares_join(
      cost_of(routes, when),
      cost_of(more, when),
      batches.cost(done, when, levels),
      batches.price(inner, when, levels),
      when.bought(own),
      when.bought(share),
      size.batches_in(prep, when),
    )
  }

  prove if rise(prep.bought_per_served) == 0
      and size.spares_yield(inner)
      and batches.keeps_yield(inner, levels) {
    have_steady_yields(more)
  }

  prove if rise(prep.portion) == 0
      and size.spares_portion(inner)
      and batches.keeps_recipe(inner, levels) {
    have_steady_portions(more)
  }
}

proof fn prices_join(
  batches: Batches,
  routes: [Factors],
  more: [Factors],
  done: [History],
  last: History,
  levels: Int,
) {
  require have_prices_of(routes, batches.ends(done, levels)),
    have_prices_of(more, batches.ends_of(last, levels))
  claim have_prices_of(routes + more, batches.ends(done + [last], levels))
}

proof fn shares_join(
  first: Ratio,
  second: Ratio,
  cost: Ratio,
  price: Ratio,
  in_batch: Ratio,
  served: Ratio,
  part: Ratio,
) {
  require first.equals(cost.times(part)),
    second.equals(price.times(served)),
    served.equals(in_batch.times(part))
  claim first.plus(second).equals(cost.plus(price.times(in_batch)).times(part))

  added = price.times(in_batch.times(part))
  ratio.equals_chain(second, price.times(served), added)
}

proof fn costs_join(a: [Factors], b: [Factors], when: When) {
  claim cost_of(a + b, when) == cost_of(a, when).plus(cost_of(b, when))

  ratio.sums_join(a.map(each => when.cost(each)), b.map(each => when.cost(each)))
}

proof fn routes_are_complete(
  batches: Batches,
  routes: [Factors],
  history: History,
  batch: OpenBatch,
  served: Factors,
  levels: Int,
) {
  require levels > 0, batches.open(history) == batch
  require batches.are_inner_routes(routes, batch.ingredients, batch.size, served, levels - 1)
  claim batches.are_routes(routes, history, served, levels)

  prove every when: When {
    cost_of(routes, when).equals(batches.price(history, when, levels).times(when.bought(served)))
  } by {
    prove batches.price(history, when, levels)
      == batches.cost(batch.ingredients, when, levels - 1).over(when.of(batch.size.amount))
    division_moves(
      batches.cost(batch.ingredients, when, levels - 1),
      when.bought(served),
      when.of(batch.size.amount),
    )
  }
}

proof fn division_moves(a: Ratio, b: Ratio, divisor: Ratio) {
  require divisor.top > 0
  claim a.times(b.over(divisor)) == a.over(divisor).times(b)
}

proof fn plate_grows(
  batches: Batches,
  earlier: Plate,
  routes: [Factors],
  later: Plate,
  done: [History],
  history: History,
  own: Factors,
) {
  require batches.is_plate_of(earlier, done)
  require own_factors(history) == own, batches.are_routes(routes, history, own, max_chain)
  require if history.has_same_yield() { rise(own.bought_per_served) == 0 }
  require if history.has_same_portions() { rise(own.portion) == 0 }
  require later.routes == earlier.routes + routes,
    later.bounds == earlier.bounds + [later.routes.size]
  claim batches.is_plate_of(later, done + [history])

  prove every when: When {
    cost_of(later.routes, when).equals(batches.cost(done + [history], when, max_chain))
  } by {
    costs_join(earlier.routes, routes, when)
    ratio.equals_combine(
      cost_of(earlier.routes, when),
      batches.cost(done, when, max_chain),
      cost_of(routes, when),
      batches.price(history, when, max_chain).times(when.bought(own)),
    )
  }

  prices_join(batches, earlier.routes, routes, done, history, max_chain)
  prove every i, each in done {
    batches.is_run_of(later.routes, later.bounds[i], later.bounds[i + 1], each)
  }

  prove batches.is_run_of(later.routes, earlier.routes.size, later.routes.size, history)
}

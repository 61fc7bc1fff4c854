// What the claims in comparison.stet mean, and the lemmas that they need.
part of comparison

pub spec fn are_keys_of_both<T>(keys: [Key], a: Map<Key, T>, b: Map<Key, T>) -> Bool {
  every key: Key {
    keys.count_of(key) == if a.has(key) or b.has(key) { 1 } else { 0 }
  }
}

// A dish is flagged, with at least one reason, just when it lacks something of its own.
pub spec fn is_flagged_fairly(periods: Change<Period>, dish: Dish) -> Bool {
  opaque
  is_costable = is_supplied(periods.before, dish.key)
    and is_supplied(periods.after, dish.key)
    and portions_compare(periods, dish.key)
  if dish.outcome is :flagged(gaps) { gaps.size > 0 and not is_costable } else { is_costable }
}

// If the dish is on this menu, it has a recipe, and each ingredient has a price and conversions.
spec fn is_supplied(period: Period, dish: Key) -> Bool {
  if not period.menu.has(dish) { return true }
  recipe = period.recipes.get(dish) else return false
  is_complete(period, recipe)
}

spec fn portions_compare(periods: Change<Period>, dish: Key) -> Bool {
  every key: Key {
    compares(
      periods,
      key,
      usage_of(periods.before, dish, key),
      usage_of(periods.after, dish, key),
      max_chain,
    )
  }
}

// The two amounts of an ingredient compare, and so do all those inside it if both periods make it.
spec fn compares(
  periods: Change<Period>,
  key: Key,
  before: Usage?,
  after: Usage?,
  levels: Int,
) -> Bool {
  can_match(before, after)
    and (before is none or after is none or compares_inside(periods, key, levels))
}

spec fn compares_inside(periods: Change<Period>, prep: Key, levels: Int) -> Bool {
  decreases max(levels, 0)

  was = priced_recipe(periods.before, prep) else return true
  now = priced_recipe(periods.after, prep) else return true
  levels > 0 and every key: Key {
    (before, after) = (usage_on(periods.before, was, key), usage_on(periods.after, now, key))
    can_match(before, after)
      and (before is none or after is none or compares_inside(periods, key, levels - 1))
  }
}

spec fn is_made_in_both(periods: Change<Period>, prep: Key) -> Bool {
  priced_recipe(periods.before, prep) is not none and priced_recipe(periods.after, prep) is not none
}

spec fn are_batches_of(batches: Batches, periods: Change<Period>) -> Bool {
  opaque
  every prep: Key {
    if batches.by_prep.get(prep) is some(batch) {
      is_batch_of(batch, periods, prep)
    } else {
      not is_made_in_both(periods, prep)
    }
  }
}

spec fn is_batch_of(batch: Batch, periods: Change<Period>, prep: Key) -> Bool {
  opaque
  was = priced_recipe(periods.before, prep) else return false
  now = priced_recipe(periods.after, prep) else return false
  can_be_matched = every key: Key {
    can_match(usage_on(periods.before, was, key), usage_on(periods.after, now, key))
  }

  batch.gaps.is_empty() == can_be_matched
    and (not can_be_matched
      or any keys: List<Key> { are_lines(batch.pairings, keys, periods, was, now) })
}

// There's one pairing for each ingredient of either batch, with each period's own lines.
spec fn are_lines(
  pairings: [Pairing],
  keys: [Key],
  periods: Change<Period>,
  was: Recipe,
  now: Recipe,
) -> Bool {
  opaque
  pairings.size == keys.size
    and every i, key in keys {
      pairings[i].before() == usage_on(periods.before, was, key)
        and pairings[i].after() == usage_on(periods.after, now, key)
    }
    and every key: Key {
      usage = usage_on(periods.before, was, key) else usage_on(periods.after, now, key)
      keys.count_of(key) == if usage is none { 0 } else { 1 }
    }
}

spec fn can_match(before: Usage?, after: Usage?) -> Bool {
  if before is some(was) and after is some(now) { are_comparable(was, now) } else { true }
}

spec fn usage_of(period: Period, dish: Key, key: Key) -> Usage? {
  if not period.menu.has(dish) { return none }
  recipe = period.recipes.get(dish) else return none
  usage_on(period, recipe, key)
}

spec fn usage_on(period: Period, recipe: Recipe, key: Key) -> Usage? {
  ingredient = recipe.ingredients.get(key) else return none
  usage_in(period, key, ingredient)
}

// A dish is listed by the menus that it's on, and its figures come from its own breakdown.
pub spec fn has_own_figures(periods: Change<Period>, dish: Dish) -> Bool {
  opaque
  on_menus = (periods.before.menu.has(dish.key), periods.after.menu.has(dish.key))
  match dish.outcome {
    :explained(found) => on_menus == (true, true) and found.is_of(periods, dish.key)
    :added(margin) => on_menus == (false, true) and any found: Breakdown {
      found.is_of(periods, dish.key) and margin == found.explanation.margin.after
    }
    :dropped(margin) => on_menus == (true, false) and any found: Breakdown {
      found.is_of(periods, dish.key) and margin == found.explanation.margin.before
    }
    :flagged(_) => true
  }
}

spec fn Breakdown.is_of(self, periods: Change<Period>, dish: Key) -> Bool {
  opaque
  @is_explained()
    and @spares_the_unchanged()
    and are_batches_of(@batches.value, periods)
    and is_menu_price(@selling_price.before, periods.before, dish)
    and is_menu_price(@selling_price.after, periods.after, dish)
    and any keys: List<Key> { are_ingredients(@histories, keys, periods, dish) }
}

// So all that's claimed of `History.factors`, `Batches.plate` and `effects.explain` is true of
// these figures.
spec fn Breakdown.is_explained(self) -> Bool {
  opaque
  any plate: Plate {
    @batches.is_plate_of(plate, @histories)
      and @explanation == effects.explain(@selling_price, plate)
  }
}

spec fn Breakdown.spares_the_unchanged(self) -> Bool {
  opaque
  spares_prices(@batches.value, @histories, @explanation.supplier_price)
    and spares_yields(@batches.value, @histories, @explanation.trim_yield)
    and spares_portions(@batches.value, @histories, @explanation.portion)
}

spec fn spares_prices(batches: Batches, histories: [History], effect: Effect) -> Bool {
  opaque
  spares(effect, batches.ends(histories, max_chain).map(each => each.has_same_price()))
}

spec fn spares_yields(batches: Batches, histories: [History], effect: Effect) -> Bool {
  opaque
  spares(effect, histories.map(each => batches.keeps_yield(each, max_chain)))
}

spec fn spares_portions(batches: Batches, histories: [History], effect: Effect) -> Bool {
  opaque
  spares(effect, histories.map(each => batches.keeps_portion(each)))
}

spec fn spares(effect: Effect, is_same: [Bool]) -> Bool {
  opaque
  effect.parts.size == is_same.size
    and (is_same.has(false) or effect.total.value() == 0)
    and every i in 0..is_same.size {
      if is_same[i] { effect.parts[i].value() == 0 }
    }
}

spec fn is_menu_price(price: Cents, period: Period, dish: Key) -> Bool {
  price.value() == if period.menu.get(dish) is some(item) { item.price.value() } else { 0 }
}

// There's one history for each ingredient of either recipe, with each period's own lines.
spec fn are_ingredients(
  histories: [History],
  keys: [Key],
  periods: Change<Period>,
  dish: Key,
) -> Bool {
  opaque
  histories.size == keys.size
    and every i, key in keys {
      histories[i].before() == usage_of(periods.before, dish, key)
        and histories[i].after() == usage_of(periods.after, dish, key)
    }
    and every key: Key {
      usage = usage_of(periods.before, dish, key) else usage_of(periods.after, dish, key)
      keys.count_of(key) == if usage is none { 0 } else { 1 }
    }
}

spec fn are_matched(
  pairings: [Pairing],
  keys: [Key],
  before: Map<Key, Usage>,
  after: Map<Key, Usage>,
) -> Bool {
  pairings.size == keys.size and every i, key in keys {
    pairings[i].before() == before.get(key) and pairings[i].after() == after.get(key)
  }
}

proof fn price_is_spared(batches: Batches, histories: [History], plate: Plate, effect: Effect) {
  require batches.is_plate_of(plate, histories)
  require effects.is_fair(effect, plate.routes.map(each => each.price), plate.route_bounds())
  claim spares_prices(batches, histories, effect)

  is_same = batches.ends(histories, max_chain).map(each => each.has_same_price())
  fair_spares(effect, plate.routes.map(each => each.price), plate.route_bounds(), is_same)
}

proof fn yield_is_spared(batches: Batches, histories: [History], plate: Plate, effect: Effect) {
  require batches.is_plate_of(plate, histories)
  require effects.is_fair(effect, plate.routes.map(each => each.bought_per_served), plate.bounds)
  claim spares_yields(batches, histories, effect)

  is_same = histories.map(each => batches.keeps_yield(each, max_chain))
  fair_spares(effect, plate.routes.map(each => each.bought_per_served), plate.bounds, is_same)
}

proof fn portion_is_spared(batches: Batches, histories: [History], plate: Plate, effect: Effect) {
  require batches.is_plate_of(plate, histories)
  require effects.is_fair(effect, plate.routes.map(each => each.portion), plate.bounds)
  claim spares_portions(batches, histories, effect)

  is_same = histories.map(each => batches.keeps_portion(each))
  fair_spares(effect, plate.routes.map(each => each.portion), plate.bounds, is_same)
}

proof fn fair_spares(effect: Effect, factors: [Change<Fraction>], bounds: [Size], is_same: [Bool]) {
  require effects.is_fair(effect, factors, bounds), is_same.size == bounds.size - 1
  require every i in 0..is_same.size {
    if is_same[i] {
      every j in bounds[i]..bounds[i + 1] { effects.rise(factors[j]) == 0 }
    }
  }

  claim spares(effect, is_same)
}

proof fn clear_just_if_comparable(
  periods: Change<Period>,
  batches: Batches,
  pairings: [Pairing],
  levels: Int,
) {
  require are_batches_of(batches, periods)
  claim every pairing in pairings {
    batches.is_clear(pairing, levels)
      == if pairing is :kept(both) {
        compares_inside(periods, both.usage.after.key, levels)
      } else {
        true
      }
  } by {
    is_clear_inside(periods, batches, pairing, levels)
  }
}

proof fn is_clear_inside(periods: Change<Period>, batches: Batches, pairing: Pairing, levels: Int) {
  require are_batches_of(batches, periods)
  decreases max(levels, 0)
  claim batches.is_clear(pairing, levels)
    == if pairing is :kept(both) {
      compares_inside(periods, both.usage.after.key, levels)
    } else {
      true
    }

  if levels > 0 and batches.behind(pairing) is some(batch) {
    prove every inner in batch.pairings {
      batches.is_clear(inner, levels - 1)
        == if inner is :kept(both) {
          compares_inside(periods, both.usage.after.key, levels - 1)
        } else {
          true
        }
    } by {
      is_clear_inside(periods, batches, inner, levels - 1)
    }
  }
}

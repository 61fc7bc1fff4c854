// What the claims in comparison.stet mean, and the lemma that they need.
part of comparison

pub spec fn are_keys_of_both<T>(keys: [Key], a: Map<Key, T>, b: Map<Key, T>) -> Bool {
  every key: Key {
    keys.count_of(key) == if a.has(key) or b.has(key) { 1 } else { 0 }
  }
}

// A dish is flagged, with at least one reason, just when it lacks something of its own.
pub spec fn is_flagged_fairly(periods: Change<Period>, dish: Dish) -> Bool {
  opaque
  is_costable = is_supplied(periods.before, dish.key)
    and is_supplied(periods.after, dish.key)
    and portions_compare(periods, dish.key)
  if dish.outcome is :flagged(gaps) { gaps.size > 0 and not is_costable } else { is_costable }
}

// If the dish is on this menu, it has a recipe, and each ingredient has a price and conversions.
spec fn is_supplied(period: Period, dish: Key) -> Bool {
  if not period.menu.has(dish) { return true }
  recipe = period.recipes.get(dish) else return false
  is_complete(period, recipe)
}

spec fn is_complete(period: Period, recipe: Recipe) -> Bool {
  every key, ingredient in recipe.ingredients { usage_in(period, key, ingredient) is not none }
}

spec fn portions_compare(periods: Change<Period>, dish: Key) -> Bool {
  every key: Key {
    can_match(usage_of(periods.before, dish, key), usage_of(periods.after, dish, key))
  }
}

spec fn can_match(before: Usage?, after: Usage?) -> Bool {
  if before is some(was) and after is some(now) { are_comparable(was, now) } else { true }
}

spec fn usage_of(period: Period, dish: Key, key: Key) -> Usage? {
  if not period.menu.has(dish) { return none }
  recipe = period.recipes.get(dish) else return none
  usage_on(period, recipe, key)
}

spec fn usage_on(period: Period, recipe: Recipe, key: Key) -> Usage? {
  ingredient = recipe.ingredients.get(key) else return none
  usage_in(period, key, ingredient)
}

// A dish is listed by the menus that it's on, and its figures come from its own breakdown.
pub spec fn has_own_figures(periods: Change<Period>, dish: Dish) -> Bool {
  opaque
  on_menus = (periods.before.menu.has(dish.key), periods.after.menu.has(dish.key))
  match dish.outcome {
    :explained(found) => on_menus == (true, true) and found.is_of(periods, dish.key)
    :added(margin) => on_menus == (false, true) and any found: Breakdown {
      found.is_of(periods, dish.key) and margin == found.explanation.margin.after
    }
    :dropped(margin) => on_menus == (true, false) and any found: Breakdown {
      found.is_of(periods, dish.key) and margin == found.explanation.margin.before
    }
    :flagged(_) => true
  }
}

spec fn Breakdown.is_of(self, periods: Change<Period>, dish: Key) -> Bool {
  opaque
  @is_explained()
    and @spares_the_unchanged()
    and is_menu_price(@selling_price.before, periods.before, dish)
    and is_menu_price(@selling_price.after, periods.after, dish)
    and any keys: List<Key> { are_ingredients(@histories, keys, periods, dish) }
}

// So all that's claimed of `History.factors` and `effects.explain` is true of these figures.
spec fn Breakdown.is_explained(self) -> Bool {
  opaque
  any plate: Plate {
    plate.routes == @histories.map(history => history.factors())
      and @explanation == effects.explain(@selling_price, plate)
  }
}

spec fn Breakdown.spares_the_unchanged(self) -> Bool {
  opaque
  spares(@explanation.supplier_price, @histories.map(history => history.has_same_price()))
    and spares(@explanation.trim_yield, @histories.map(history => history.has_same_yield()))
    and spares(@explanation.portion, @histories.map(history => history.has_same_portions()))
}

spec fn spares(effect: Effect, is_same: [Bool]) -> Bool {
  opaque
  effect.parts.size == is_same.size
    and (is_same.has(false) or effect.total.value() == 0)
    and every i in 0..is_same.size {
      if is_same[i] { effect.parts[i].value() == 0 }
    }
}

spec fn is_menu_price(price: Cents, period: Period, dish: Key) -> Bool {
  price.value() == if period.menu.get(dish) is some(item) { item.price.value() } else { 0 }
}

// There's one history for each ingredient of either recipe, with each period's own lines.
spec fn are_ingredients(
  histories: [History],
  keys: [Key],
  periods: Change<Period>,
  dish: Key,
) -> Bool {
  opaque
  histories.size == keys.size
    and every i, key in keys {
      histories[i].before() == usage_of(periods.before, dish, key)
        and histories[i].after() == usage_of(periods.after, dish, key)
    }
    and every key: Key {
      usage = usage_of(periods.before, dish, key) else usage_of(periods.after, dish, key)
      keys.count_of(key) == if usage is none { 0 } else { 1 }
    }
}

spec fn are_matched(
  histories: [History],
  keys: [Key],
  before: Map<Key, Usage>,
  after: Map<Key, Usage>,
) -> Bool {
  histories.size == keys.size and every i, key in keys {
    histories[i].before() == before.get(key) and histories[i].after() == after.get(key)
  }
}

proof fn fair_spares(effect: Effect, factors: [Change<Fraction>], is_same: [Bool]) {
  require effects.is_fair(effect, factors), is_same.size == factors.size
  require every i in 0..factors.size {
    if is_same[i] { effects.rise(factors[i]) == 0 }
  }

  claim spares(effect, is_same)
}

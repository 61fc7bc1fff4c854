// What the claims in preps.stet mean, and the lemma that they need.
part of preps

pub spec fn are_neither_bought_nor_sold(period: Period) -> Bool {
  every key, _ in period.preps { not period.supplies.has(key) and not period.is_dish(key) }
}

// A preparation has a price just when it lacks nothing, and that price is its batch's exact cost.
pub spec fn are_priced(period: Period) -> Bool {
  opaque
  prices_are_right(period)
    and every key, _ in period.preps { period.supplies.has(key) == can_cost(period, key) }
}

spec fn prices_are_right(period: Period) -> Bool {
  every key, _ in period.preps {
    if period.supplies.get(key) is some(supply) {
      can_cost(period, key) and is_batch_supply(period, key, supply)
    }
  }
}

pub spec fn only_batch_prices_differ(a: Period, b: Period) -> Bool {
  identical(b, Period { ..a, supplies: b.supplies }) and every key: Key {
    a.preps.has(key) or a.supplies.get(key) == b.supplies.get(key)
  }
}

spec fn can_cost(period: Period, key: Key) -> Bool {
  prep = period.preps.get(key) else return false
  recipe = period.recipes.get(key) else return false
  prep.makes is not none and is_complete(period, recipe)
}

// Each ingredient has a price and conversions.
pub spec fn is_complete(period: Period, recipe: Recipe) -> Bool {
  every key, ingredient in recipe.ingredients { usage_in(period, key, ingredient) is not none }
}

spec fn is_batch_supply(period: Period, key: Key, supply: Supply) -> Bool {
  prep = period.preps.get(key) else return false
  recipe = period.recipes.get(key) else return false
  prep.makes == supply.per
    and supply.trim_yield.value().is_share(1, 1)
    and is_total_cost(usages_in(period, recipe), supply.price)
}

spec fn usages_in(period: Period, recipe: Recipe) -> [Usage?] {
  recipe.ingredients.entry_list().map(line => usage_in(period, line.key, line.value))
}

spec fn is_total_cost(usages: [Usage?], total: Fraction) -> Bool {
  opaque
  any costs: List<Fraction> { are_costs(usages, costs, total) }
}

spec fn are_costs(usages: [Usage?], costs: [Fraction], total: Fraction) -> Bool {
  opaque
  costs.size == usages.size
    and total.value().equals(sum_of(costs.map(cost => cost.value())))
    and every i in 0..costs.size { is_cost_of(usages[i], costs[i].value()) }
}

// Pricing one more batch changes nothing that was already costed.
proof fn prices_stay_right(earlier: Period, later: Period, added: Key) {
  require identical(later, Period { ..earlier, supplies: later.supplies })
  require not earlier.supplies.has(added)
  require every key: Key {
    key == added or earlier.supplies.get(key) == later.supplies.get(key)
  }

  require prices_are_right(earlier), can_cost(earlier, added)
  require later.supplies.get(added) is some(supply) and is_batch_supply(earlier, added, supply)
  claim prices_are_right(later)

  prove every _, recipe in earlier.recipes {
    if is_complete(earlier, recipe) {
      is_complete(later, recipe) and usages_in(later, recipe) == usages_in(earlier, recipe)
    }
  }
}

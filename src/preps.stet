// The stocks, sauces and the like that one period makes for itself.
part proofs/preps

import graph
import ./cents
import ./costing { Gap, Usage, is_cost_of, usage_in }
import ./fraction { Fraction }
import ./period { Ingredient, Key, Mistake, Period, Recipe, Supply }
import ./ratio { sum_of }

pub const max_chain = 6

// Returns the mistakes that only show once all of the period's files are read. They're checked for
// every preparation, whether or not a dish uses it.
pub fn mistakes_in(period: Period) -> List<Mistake> {
  claim if result.is_empty() { are_neither_bought_nor_sold(period) }

  chains = chain_lengths(period)
  var mistakes = List<Mistake>()
  for key, prep in period.preps {
    var faults = List<Text>()
    if period.supplies.has(key) { faults.push("has a supplier price in prices.csv") }
    if period.is_dish(key) { faults.push("is named in menu.csv") }
    match chains.get(key) {
      none => faults.push("contains itself")
      some(length) => if length > max_chain {
        faults.push("heads a chain of {length} preparations, and the most is {max_chain}")
      }
    }

    for fault in faults {
      mistakes.push(Mistake { line: prep.line, message: "the preparation {prep.name} {fault}" })
    }
  }

  mistakes
}

// Returns the longest chain that each preparation heads, leaving out any that contain themselves.
fn chain_lengths(period: Period) -> Map<Key, Int> {
  keys = period.preps.keys()
  uses = keys.flat_map(key => preps_in(period, key).map(inner => (key, inner)))
  var lengths = Map<Key, Int>()

  // Each group comes after the groups that it uses.
  for group in graph.strongly_connected_components(keys, uses) {
    [key] = group else continue
    inner = preps_in(period, key)
    if inner.has(key) { continue }
    lengths[key] = 1 + (inner.filter_map(each => lengths.get(each)).max() else 0)
  }

  lengths
}

fn preps_in(period: Period, prep: Key) -> List<Key> {
  recipe = period.recipes.get(prep) else return []
  recipe.ingredients.keys().filter(key => period.preps.has(key))
}

// Lets a recipe use a preparation like any ingredient: its price is the exact cost of a batch, and
// its yield is 100%. One that lacks something gets no price.
pub fn price_batches(edit period: Period) {
  proved require are_neither_bought_nor_sold(period)
  claim are_priced(period)
  claim only_batch_prices_differ(old period, period)

  keys = period.preps.keys()
  var is_done = false
  while not is_done {  // Each round prices at least one more level of every chain.
    invariant only_batch_prices_differ(old period, period) and prices_are_right(period)
    invariant if is_done {
      every key in keys { period.supplies.has(key) or not can_cost(period, key) }
    }

    is_done = true
    for at, key in keys {
      invariant only_batch_prices_differ(old period, period) and prices_are_right(period)
      invariant if is_done {
        every i in 0..at {
          period.supplies.has(keys[i]) or not can_cost(period, keys[i])
        }
      }

      if period.supplies.has(key) { continue }
      supply = batch_supply(period, key) else continue
      spec earlier = period
      period.supplies[key] = supply
      proof prices_stay_right(earlier, period, key)
      is_done = false
    }
  }
}

fn batch_supply(period: Period, prep: Key) -> Supply? {
  claim (result is not none) == can_cost(period, prep)
  claim if result is some(supply) { is_batch_supply(period, prep, supply) }

  per = try (try period.preps.get(prep)).makes
  recipe = try period.recipes.get(prep)
  var costs = List<Fraction>()
  lines = recipe.ingredients.entry_list()
  for at, line in lines {
    invariant costs.size == at and every i in 0..at {
      usages_in(period, recipe)[i] is not none
        and is_cost_of(usages_in(period, recipe)[i], costs[i].value())
    }

    usage = Usage.find(period, line.key, line.value) catch _ { return none }
    costs.push(usage.cost())
  }

  price = Fraction.sum(costs)
  prove are_costs(usages_in(period, recipe), costs, price)
  shown = cents.nearest(price.numerator.to_integer(), price.denominator.to_integer())
  Supply {
    price,
    per,
    trim_yield: Fraction.of(1),
    written_price: cents.text(shown),
    written_yield: "100%",
    is_made: true,
  }
}

// Returns none unless the period makes this, and can cost it.
pub fn priced_recipe(period: Period, prep: Key) -> read Recipe? {
  if period.preps.has(prep) and period.supplies.has(prep) { period.recipes.get(prep) } else { none }
}

// Returns all that a recipe's ingredient lacks. A preparation lacks whatever its own ingredients
// do.
pub fn gaps_in(period: Period, key: Key, ingredient: Ingredient) -> List<Gap> {
  proved require are_priced(period)
  claim result.is_empty() == (usage_in(period, key, ingredient) is not none)

  prep = period.preps.get(key) else {
    _ = Usage.find(period, key, ingredient) catch gap { return [gap] }
    return []
  }

  name = ingredient.name
  var gaps = List<Gap>()
  if not period.recipes.has(key) {
    gaps.push(Gap { name, need: "a recipe in {period.path_of(:recipes)}" })
  }

  if prep.makes is some(size) {
    if costing.conversion_gap(period, key, ingredient, size.measure) is some(gap) { gaps.push(gap) }
  } else {
    gaps.push(Gap { name, need: "a batch size in {period.path_of(:preps)}" })
  }

  if not period.supplies.has(key) and period.recipes.get(key) is some(recipe) {
    spec own = gaps.size
    for inner, its in recipe.ingredients {
      invariant gaps.size >= own
      invariant gaps.size > own or every done, line in recipe.ingredients {
        _rest.has(done) or usage_in(period, done, line) is not none
      }

      gaps += gaps_in(period, inner, its).map(gap => gap.inside(name))
    }
  }

  gaps
}

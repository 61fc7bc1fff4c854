// The stocks, sauces and the like that one period makes for itself.
import graph
import ./period { Key, Mistake, Period }

pub const max_chain = 6

// Returns the mistakes that only show once all of the period's files are read. They're checked for
// every preparation, whether or not a dish uses it.
pub fn mistakes_in(period: Period) -> List<Mistake> {
  chains = chain_lengths(period)
  var mistakes = List<Mistake>()
  for key, prep in period.preps {
    var faults = List<Text>()
    if period.supplies.has(key) { faults.push("has a supplier price in prices.csv") }
    if period.names(key) { faults.push("is named in menu.csv") }
    match chains.get(key) {
      none => faults.push("contains itself")
      some(length) => if length > max_chain {
        faults.push("heads a chain of {length} preparations, and the most is {max_chain}")
      }
    }

    for fault in faults {
      mistakes.push(Mistake { line: prep.line, message: "the preparation {prep.name} {fault}" })
    }
  }

  mistakes
}

// Returns the longest chain that each preparation heads, leaving out any that contain themselves.
fn chain_lengths(period: Period) -> Map<Key, Int> {
  keys = period.preps.keys()
  uses = keys.flat_map(key => preps_in(period, key).map(inner => (key, inner)))
  var lengths = Map<Key, Int>()

  // Each group comes after the groups that it uses.
  for group in graph.strongly_connected_components(keys, uses) {
    [key] = group else continue
    inner = preps_in(period, key)
    if inner.has(key) { continue }
    lengths[key] = 1 + (inner.filter_map(each => lengths.get(each)).max() else 0)
  }

  lengths
}

fn preps_in(period: Period, prep: Key) -> List<Key> {
  recipe = period.recipes.get(prep) else return []
  recipe.ingredients.keys().filter(key => period.preps.has(key))
}

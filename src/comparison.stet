// Matches up two periods' dishes and ingredients, and decides what can be said of each dish.
import big { Integer }
import ./cents { Cents }
import ./change { Change }
import ./costing { History, Usage }
import ./effects { Explanation }
import ./period { Key, Period }

pub data Dish { name: Text, outcome: Outcome }

// The explanation's `by_ingredient` lists are in the same order as the histories.
pub data Breakdown {
  explanation: Explanation,
  selling_price: Change<Cents>,
  histories: List<History>,
}

pub type Outcome =
  | explained(Breakdown)
  | added(margin: Cents)
  | dropped(margin: Cents)
  | flagged(gaps: List<Text>)

// Returns each dish that's on either menu, in the order of their names.
pub fn compare(periods: Change<Period>) -> List<Dish> {
  keys_of_both(periods.before.menu, periods.after.menu).map(key => compare_dish(periods, key))
}

fn compare_dish(periods: Change<Period>, dish: Key) -> Dish {
  before = periods.before.menu.get(dish)
  after = periods.after.menu.get(dish)
  name = after?.name else before?.name else panic("the dish is on a menu")

  var gaps = List<Text>()
  usages_before = find_usages(periods.before, dish, edit gaps)
  usages_after = find_usages(periods.after, dish, edit gaps)
  histories = match_up(usages_before, usages_after, edit gaps)
  if not gaps.is_empty() { return Dish { name, outcome: :flagged(gaps) } }

  // While a dish is off the menu, it has no price and no ingredients, so it earns nothing.
  unsold = Integer.from_int(0)
  selling_price = Change { before: before?.price else unsold, after: after?.price else unsold }
  explanation = effects.explain(selling_price, histories.map(history => history.factors()))
  if before is none {
    return Dish { name, outcome: :added(explanation.margin.after) }
  }

  if after is none {
    return Dish { name, outcome: :dropped(explanation.margin.before) }
  }

  Dish { name, outcome: :explained(Breakdown { explanation, selling_price, histories }) }
}

fn find_usages(period: Period, dish: Key, edit gaps: List<Text>) -> Map<Key, Usage> {
  var usages = Map<Key, Usage>()
  if not period.menu.has(dish) { return usages }
  recipe = period.recipes.get(dish) else {
    gaps.push("it needs a recipe in {period.path_of(:recipes)}")
    return usages
  }

  for key, ingredient in recipe.ingredients {
    usages[key] = Usage.find(period, key, ingredient) catch gap {
      gaps.push(gap.message)
      continue
    }
  }

  usages
}

fn match_up(
  before: Map<Key, Usage>,
  after: Map<Key, Usage>,
  edit gaps: List<Text>,
) -> List<History> {
  var histories = List<History>()
  for key in keys_of_both(before, after) {
    if before.get(key) is some(was) {
      if after.get(key) is some(now) {
        histories.push(History.of_kept(Change { before: was, after: now })) catch gap {
          gaps.push(gap.message)
        }
      } else {
        histories.push(:dropped(was))
      }
    } else if after.get(key) is some(now) {
      histories.push(:added(now))
    }
  }

  histories
}

// They're sorted, so that the order of a file's lines can't decide where a rounding cent goes.
fn keys_of_both<T>(a: Map<Key, T>, b: Map<Key, T>) -> List<Key> {
  (a.keys() + b.keys().filter(key => not a.has(key))).sorted()
}

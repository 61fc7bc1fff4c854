// Matches up two periods' dishes and ingredients, and decides what can be said of each dish.
part proofs/comparison

import big { Integer }
import ./batches { Batch, Batches }
import ./cents { Cents }
import ./change { Change }
import ./common_measure { Comparable, are_comparable }
import ./costing { Gap, History, Usage, usage_in }
import ./effects { Effect, Explanation, Plate }
import ./fraction { Fraction }
import ./pairing { Pairing }
import ./period { Key, Period, Recipe }
import ./preps { are_priced, is_complete, max_chain, priced_recipe }

pub data Dish { key: Key, name: Text, outcome: Outcome }

pub spec fn Dish.adds_up(self) -> Bool {
  if @outcome is :explained(found) { found.explanation.adds_up() } else { true }
}

// The explanation's parts are in the same order as the histories, and the routes behind them.
pub data Breakdown {
  explanation: Explanation,
  selling_price: Change<Cents>,
  histories: List<History>,
  batches: Frozen<Batches>,
}

fn Breakdown.of(
  take selling_price: Change<Cents>,
  take histories: List<History>,
  take batches: Frozen<Batches>,
) -> Breakdown {
  claim result.selling_price == selling_price and result.histories == histories
  claim identical(result.batches, batches)
  claim result.is_explained() and result.spares_the_unchanged()
  claim result.explanation.adds_up()

  plate = batches.plate(histories)
  explanation = effects.explain(selling_price, plate)
  proof price_is_spared(batches.value, histories, plate, explanation.supplier_price)
  proof yield_is_spared(batches.value, histories, plate, explanation.trim_yield)
  proof portion_is_spared(batches.value, histories, plate, explanation.portion)
  Breakdown { explanation, selling_price, histories, batches }
}

pub type Outcome =
  | explained(Breakdown)
  | added(margin: Cents)
  | dropped(margin: Cents)
  | flagged(gaps: List<Text>)

// Returns each dish that's on either menu, in the order of their names.
pub fn compare(periods: Change<Period>) -> List<Dish> {
  proved require are_priced(periods.before) and are_priced(periods.after)

  // No dish is lost, repeated or made up.
  claim are_keys_of_both(result.map(dish => dish.key), periods.before.menu, periods.after.menu)
  claim every dish in result { is_flagged_fairly(periods, dish) }
  claim every dish in result { has_own_figures(periods, dish) }
  claim every dish in result { dish.adds_up() }

  batches = Frozen.of(compare_batches(periods))
  keys = keys_of_both(periods.before.menu, periods.after.menu)
  keys.map(key => compare_dish(periods, batches, key))
}

// Each preparation is compared just once, however many dishes use it.
fn compare_batches(periods: Change<Period>) -> Batches {
  proved require are_priced(periods.before) and are_priced(periods.after)
  claim are_batches_of(result, periods)

  var by_prep = Map<Key, Batch>()
  listed = periods.before.preps.keys()
  for at, prep in listed {
    invariant every key, batch in by_prep { is_batch_of(batch, periods, key) }
    invariant every i in 0..at {
      by_prep.has(listed[i]) or not is_made_in_both(periods, listed[i])
    }

    was = priced_recipe(periods.before, prep) else continue
    now = priced_recipe(periods.after, prep) else continue
    var gaps = List<Gap>()
    before = recipe_usages(periods.before, was, edit gaps)
    after = recipe_usages(periods.after, now, edit gaps)
    keys = keys_of_both(before, after)
    pairings = match_up(keys, before, after, edit gaps)
    prove if gaps.is_empty() { are_lines(pairings, keys, periods, was, now) }
    by_prep[prep] = Batch { pairings, gaps }
  }

  Batches { by_prep }
}

fn compare_dish(periods: Change<Period>, batches: Frozen<Batches>, dish: Key) -> Dish {
  proved require are_priced(periods.before) and are_priced(periods.after)
  proved require are_batches_of(batches.value, periods)
  claim result.key == dish
  claim is_flagged_fairly(periods, result)
  claim has_own_figures(periods, result)
  claim result.adds_up()

  before = periods.before.menu.get(dish)
  after = periods.after.menu.get(dish)
  name = after?.name else before?.name else panic("the dish is on a menu")

  var gaps = List<Gap>()
  usages_before = find_usages(periods.before, dish, edit gaps)
  usages_after = find_usages(periods.after, dish, edit gaps)
  keys = keys_of_both(usages_before, usages_after)
  pairings = match_up(keys, usages_before, usages_after, edit gaps)
  gaps += batches.gaps_behind(pairings, max_chain)
  proof clear_just_if_comparable(periods, batches.value, pairings, max_chain)
  if not gaps.is_empty() {
    return Dish { key: dish, name, outcome: :flagged(gaps.map(gap => gap.message())) }
  }

  // While a dish is off the menu, it has no price and no ingredients, so it earns nothing.
  no_price = Integer.from_int(0)
  selling_price = Change { before: before?.price else no_price, after: after?.price else no_price }
  one_plate = Change { before: Fraction.of(1), after: Fraction.of(1) }
  histories = pairings.map(each => each.history(one_plate))
  prove are_ingredients(histories, keys, periods, dish)
  found = Breakdown.of(selling_price, histories, batches)
  if before is none {
    return Dish { key: dish, name, outcome: :added(found.explanation.margin.after) }
  }

  if after is none {
    return Dish { key: dish, name, outcome: :dropped(found.explanation.margin.before) }
  }

  Dish { key: dish, name, outcome: :explained(found) }
}

fn find_usages(period: Period, dish: Key, edit gaps: List<Gap>) -> Map<Key, Usage> {
  proved require are_priced(period)
  claim gaps.size >= old gaps.size and (gaps.size == old gaps.size) == is_supplied(period, dish)
  claim every key: Key { result.get(key) == usage_of(period, dish, key) }

  if not period.menu.has(dish) { return Map() }
  recipe = period.recipes.get(dish) else {
    gaps.push(Gap { name: "it", need: "a recipe in {period.path_of(:recipes)}" })
    return Map()
  }

  recipe_usages(period, recipe, edit gaps)
}

fn recipe_usages(period: Period, recipe: Recipe, edit gaps: List<Gap>) -> Map<Key, Usage> {
  proved require are_priced(period)
  claim gaps.size >= old gaps.size and (gaps.size == old gaps.size) == is_complete(period, recipe)
  claim every key: Key { result.get(key) == usage_on(period, recipe, key) }

  var usages = Map<Key, Usage>()
  for key, ingredient in recipe.ingredients {
    usages[key] = Usage.find(period, key, ingredient) catch _ {
      gaps += preps.gaps_in(period, key, ingredient)
      continue
    }
  }

  usages
}

fn match_up(
  keys: [Key],
  before: Map<Key, Usage>,
  after: Map<Key, Usage>,
  edit gaps: List<Gap>,
) -> List<Pairing> {
  proved require are_keys_of_both(keys, before, after)
  claim if gaps.size == old gaps.size { are_matched(result, keys, before, after) }
  claim gaps.size >= old gaps.size
  claim (gaps.size == old gaps.size)
    == every key: Key { can_match(before.get(key), after.get(key)) }

  var pairings = List<Pairing>()
  for at, key in keys {
    invariant (gaps.size == old gaps.size)
      == every i in 0..at { can_match(before.get(keys[i]), after.get(keys[i])) }

    if before.get(key) is some(was) {
      if after.get(key) is some(now) {
        pairings.push(:kept(Comparable.of(Change { before: was, after: now }))) catch gap {
          gaps.push(gap)
        }
      } else {
        pairings.push(:dropped(was))
      }
    } else if after.get(key) is some(now) {
      pairings.push(:added(now))
    }
  }

  pairings
}

// They're sorted, so that the order of a file's lines can't decide where a rounding cent goes.
fn keys_of_both<T>(a: Map<Key, T>, b: Map<Key, T>) -> List<Key> {
  claim are_keys_of_both(result, a, b)

  only_in_b = b.keys().filter(key => not a.has(key))
  prove every key: Key {
    a.keys().count_of(key) == if a.has(key) { 1 } else { 0 }
  }

  prove every key: Key {
    b.keys().count_of(key) == if b.has(key) { 1 } else { 0 }
  }

  (a.keys() + only_in_b).sorted()
}

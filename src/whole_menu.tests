// Checks the printed report of a generated menu against a model that shares no code with the
// program. Unlike the one in model.tests, it has to choose a measure, since conversions change.
import server/scenarios
import ./kitchen {
  Amount, Dish, Edit, Food, Id, Kitchen, Line, Link, Measure, Period, Unit, dish_names, food_names,
}
import ./model_math { average_effects, cost, is_near }
import ./period_files { dollars, run }
import ./printed { cents_in, entry, paragraph, plate_cents, plate_rows }

// One food in one dish in one period.
data Use { period: Period, food: Id, portions: List<Amount> }

fn use_of(period: Period, dish: Id, food: Id) -> Use? {
  if not period.sells(dish) or period.holes.has(:recipe(dish)) { return none }
  portions = period.dishes[dish].lines.filter(line => line.food == food).map(line => line.amount)
  if portions.is_empty() { none } else { Use { period, food, portions } }
}

fn Use.per(self) -> Amount { @period.foods[@food].per }

// Lists the measures from `a` to `b`, and how many of `b` make one `a`. Every link leads to an
// earlier measure, so the later of the two takes the next step.
fn Use.walk(self, a: Measure, b: Measure) -> (List<Measure>, F64)? {
  if a == b { return ([a], 1.0) }
  if Int(a) < Int(b) {
    (path, factor) = try @walk(b, a)
    return (path.reversed(), 1.0 / factor)
  }

  size = try @period.size_of(@food, a)
  (path, factor) = try @walk(size.unit.measure, b)
  ([a] + path, F64(size.count) * size.unit.size * factor)
}

fn Use.convert(self, amount: Amount, measure: Measure) -> F64? {
  F64(amount.count) * amount.unit.size * (try @walk(amount.unit.measure, measure)).1
}

// The price, the yield and the portion, or none if the files don't give them in this measure.
fn Use.factors(self, measure: Measure) -> [F64; 3]? {
  if @period.holes.has(:price(@food)) { return none }
  var portion = 0.0
  for amount in @portions { portion += try @convert(amount, measure) }
  food = @period.foods[@food]
  [F64(food.cents) / (try @convert(food.per, measure)), F64(food.percent) / 100.0, portion]
}

fn Use.passes(self, measure: Measure) -> Bool {
  @portions.all(portion => {
    @walk(portion.unit.measure, @per().unit.measure) is some((path, _)) and path.has(measure)
  })
}

// The cost is worked out in the unit that's bought, so it doesn't rest on the choice of measure.
fn cost_of(use: Use?) -> F64? {
  used = use else return 0.0
  cost(try used.factors(used.per().unit.measure))
}

// The rule in NOTES.md, as a rank for each measure that an ingredient may be compared in.
fn rank(measure: Measure, a: Use, b: Use) -> Int? {
  if a.factors(measure) is none or b.factors(measure) is none { return none }
  is_standard = measure is :weight | :volume | :count
  is_served = (a.portions + b.portions).any(portion => portion.unit.measure == measure)
  is_like_a_loaf = measure == :count and not is_served and [a, b].all(use => {
    use.walk(:count, :weight) is not none or use.walk(:count, :volume) is not none
  })

  if is_like_a_loaf { return 8 }  // It's still the last resort, so that no dish is newly flagged.
  is_shadowed = is_standard and tie_order[..Int(measure)].any(earlier => {
    a.factors(earlier) is not none and b.factors(earlier) is not none
  })

  is_steady = keeps_pack_size(measure, a, b) and not is_shadowed
  preference(is_standard, is_served, is_steady, a.passes(measure) and b.passes(measure))
}

// The size of one of the items that are bought, whatever they're called.
fn Use.pack_size(self, measure: Measure) -> F64? {
  pack = @per().unit.measure
  if pack is :weight | :volume { none } else { (try @walk(pack, measure)).1 }
}

fn is_same(a: F64?, b: F64?) -> Bool {
  a is some(x) and b is some(y) and (x - y).abs() <= 1e-14 * x
}

fn keeps_pack_size(measure: Measure, a: Use, b: Use) -> Bool {
  if is_same(a.pack_size(measure), b.pack_size(measure)) { return true }
  ratios = [a.per(), b.per()].filter_map(per => {
    (try a.convert(per, measure)) / (try b.convert(per, measure))
  })

  ratios.size > 0 and ratios.all(ratio => (ratio - 1.0).abs() < 1e-14)
}

table preference(is_standard: Bool, is_served: Bool, is_steady: Bool, is_passed: Bool) -> Int? {
  true  | _     | true  | _     => 1
  true  | _     | false | true  => 2
  true  | true  | false | false => 3
  false | true  | true  | _     => 4
  false | true  | false | true  => 5
  false | true  | false | false => 6
  true  | false | false | false => 7
  false | false | _     | _     => none
}

const tie_order: List<Measure> = [:weight, :volume, :count, :bunch, :case, :slice]

// The dish's lines in this measure add up to another number, and it isn't only rewritten.
fn is_recounted(measure: Measure, a: Use, b: Use) -> Bool {
  if measure is :weight | :volume { return false }
  written = [a, b].map(use => use.portions.sum(portion => {
    if portion.unit.measure == measure { F64(portion.count) * portion.unit.size } else { 0.0 }
  }))

  (some(was), some(now)) = (a.factors(measure), b.factors(measure)) else return false
  written[0] != written[1] and not is_same(was[2], now[2])
}

// A new number of items is compared by weight, or else by volume.
fn size_of_items(a: Use, b: Use) -> Measure? {
  if [a, b].all(use => use.per().unit.measure == :volume) { return none }
  if not tie_order.any(each => is_recounted(each, a, b)) { return none }
  sizes = tie_order[..2]
  sizes.first_where(each => a.factors(each) is not none and b.factors(each) is not none)
}

// What one food does to one dish, in cents, and which of its three factors changed.
data Part { food: Id, cost_before: F64, cost_after: F64, effects: [F64; 3], changed: [Bool; 3] }

// Returns none if the food can't be costed or compared.
fn part_of(before: Period, after: Period, dish: Id, food: Id) -> Part? {
  (was, now) = (use_of(before, dish, food), use_of(after, dish, food))
  (cost_before, cost_after) = (try cost_of(was), try cost_of(now))
  var part = Part {
    food,
    cost_before,
    cost_after,
    effects: [0.0, 0.0, cost_before - cost_after],
    changed: [false, false, (was is none) != (now is none)],
  }

  if was is some(a) and now is some(b) {
    ranked = tie_order.filter_map(each => (try rank(each, a, b), each))
    measure = size_of_items(a, b) else (try ranked.min_by(pair => pair.0)).1
    (first, second) = (try a.factors(measure), try b.factors(measure))
    part.effects = average_effects(first, second)
    for i in 0..3 {
      part.changed[i] = (first[i] - second[i]).abs() > 1e-14 * first[i]
    }
  }

  part
}

// Every line that names the dish is in the one paragraph where it belongs. Returns those lines.
fn only_under(report: Str, title: Str, dish: Id) -> List<Text> {
  lines = paragraph(report, title).filter(line => line.contains(dish_names[dish]))
  expect lines.size > 0 and lines.size == report.count(dish_names[dish])
  lines
}

fn check_row(row: Str, price_before: Int, price_after: Int, parts: [Part]) {
  [before, after, change, price, trim, portion, selling] =
    cents_in(row) else panic("a row has 7 figures")
  expect is_near(price_before - before, parts.map(part => part.cost_before), 0.5)
  expect is_near(price_after - after, parts.map(part => part.cost_after), 0.5)
  expect change == after - before and change == price + trim + portion + selling
  expect selling == price_after - price_before
  for factor, effect in [price, trim, portion] {
    expect is_near(effect, parts.map(part => part.effects[factor]), 1.0)
  }
}

// Returns true if the dish should be flagged.
fn check_dish(report: Str, before: Period, after: Period, dish: Id) -> Bool {
  selling = [before, after].filter(period => period.sells(dish))
  lacks_recipe = selling.any(period => period.holes.has(:recipe(dish)))
  parts = [0, 1, 2].filter_map(food => part_of(before, after, dish, food))
  if lacks_recipe or parts.size < 3 {
    gaps = only_under(report, "Flagged", dish).join("\n")
    expect cents_in(gaps).is_empty()
    expect gaps.contains("needs a recipe") == lacks_recipe
    for food, name in food_names {
      expect gaps.contains("{name} needs") == parts.all(part => part.food != food)
    }

    return true
  }

  match selling {
    [] => expect not report.contains(dish_names[dish])
    [period] => {
      [line] = only_under(report, "On only one menu", dish) else panic("it's listed once")
      expect line.contains(if after.sells(dish) { "added" } else { "dropped" })
      plate = period.dishes[dish].cents - cents_in(line)[0]
      expect is_near(plate, parts.map(part => part.cost_before + part.cost_after), 0.5)
    }
    else => {
      [row] = only_under(report, "Dish ", dish) else panic("it's listed once")
      check_row(row, before.dishes[dish].cents, after.dishes[dish].cents, parts)
    }
  }

  false
}

fn check_report(kitchen: Kitchen) {
  (before, after) = kitchen.periods()
  outcome = run(before.files(), after.files())
  (report, strays) = outcome.stdout.cut_text("Recipes that aren't on the menu")
  var is_any_flagged = false
  for dish, name in dish_names {
    if check_dish(report, before, after, dish) { is_any_flagged = true }
    for (folder, period) in [("a", before), ("b", after)] {
      is_stray = not period.names(dish) and not period.holes.has(:recipe(dish))
      expect (strays else "").contains("{name}, in {folder}/") == is_stray
    }
  }

  changes = plate_rows(outcome).map(row => cents_in(row)[2])
  expect changes.is_sorted()
  expect outcome.exit_code == if is_any_flagged { 1 } else { 0 }
}

test "each dish is reported once, and flagged just when it lacks something" (kitchen: Kitchen)
    with scenarios {
  check_report(kitchen)
}

fn links_of(count: Int, units: [Int]) -> [Link; 5] {
  var links = [Link { count, unit: 0, is_written_backward: false }; 5]
  for i, unit in units { links[i].unit = unit }
  links
}

// Generated kitchens seldom reach the last of the preferences, so this tries them all. Each list
// chooses the unit that volume, count, bunch, slice and case are given in, and every size changes.
test "the measure is right however a food is bought and served" with scenarios {
  set_time_limit(120s)
  (was, now) = each(
    ([0, 0, 0, 0, 0], [0, 0, 0, 0, 0]),
    ([0, 0, 0, 0, 1], [0, 0, 0, 0, 3]),
    ([0, 1, 3, 4, 1], [0, 1, 3, 0, 5]),
  )
  amounts = [Unit.ounce, :cup, :item, :bunch, :slice, :case].map(unit => Amount { count: 2, unit })
  food = Food { cents: 30_000, per: each(amounts), percent: 50, links: links_of(2, was) }
  dish = Dish { cents: 0, lines: [Line { food: 0, amount: each(amounts) }] }
  var edits: List<Edit> = [:links(0, links_of(3, now)), :per(0, each(amounts))]
  for id, amount in each(amounts[..3], amounts[3..]) { edits.push(:first_portion(id, amount)) }
  check_report(Kitchen { foods: [food, food, food], dishes: [dish, dish, dish], edits, holes: [] })
}

const effect_titles: List<Text> = ["Supplier price", "Yield", "Portion", "Selling price"]

// A factor as the files have it.
fn Use.written(self, factor: Int) -> Text {
  food = @period.foods[@food]
  match factor {
    0 => "{dollars(food.cents)} per {food.per.written()}"
    1 => "{food.percent}%"
    else => @portions.map(portion => portion.written()).join(" + ")
  }
}

// The conversions that a story adds in parentheses are left to main.tests.
fn check_story(story: Str, was: Use?, now: Use?, factor: Int) {
  told = story.split_text(" -> ").map(side => Text(side.cut_text(" (").0))
  prefix = if was is none { "added, " } else if now is none { "dropped, was " } else { "" }
  expect told == [was, now].filter_map(use => "{prefix}{(try use).written(factor)}")
}

fn check_detail(report: Str, row: [Int], before: Period, after: Period, dish: Id) {
  parts = [0, 1, 2]
    .filter_map(food => part_of(before, after, dish, food))
    .sorted_by(part => food_names[part.food])
  var lines = paragraph(report, dish_names[dish])
  if not lines.is_empty() { expect entry(lines.remove(0), dish_names[dish]).0 == row[2] }
  for factor, total in row[3..6] {
    changed = parts.filter(part => part.changed[factor])
    if not changed.is_empty() {
      expect entry(lines.remove(0), "  {effect_titles[factor]}").0 == total
    }

    var sum = 0
    for part in changed {
      (figure, story) = entry(lines.remove(0), "    {food_names[part.food]}")
      expect is_near(figure, [part.effects[factor]], 1.0)
      expect F64(figure) * part.effects[factor] >= 0.0  // Not even a cent points the wrong way.
      check_story(story, use_of(before, dish, part.food), use_of(after, dish, part.food), factor)
      sum += figure
    }

    expect sum == total
  }

  if row[6] != 0 {
    story = "{dollars(before.dishes[dish].cents)} -> {dollars(after.dishes[dish].cents)}"
    expect entry(lines.remove(0), "  {effect_titles[3]}") == (row[6], story)
  }

  expect lines.is_empty()
}

test "--detail's figures add up, and stand beside what changed" (kitchen: Kitchen) with scenarios {
  (before, after) = kitchen.periods()
  outcome = run(before.files(), after.files(), "--detail")
  for dish, name in dish_names {
    row = plate_cents(outcome, name) else continue
    check_detail(outcome.stdout, row, before, after, dish)
  }
}

// The tests below don't use the model, so they'd catch a mistake that it shares with the program.

test "a food whose lines didn't change is never blamed" (kitchen: Kitchen, food: Id)
    with scenarios {
  (before, after) = kitchen.periods()
  var steady = Period { ..after, holes: before.holes }
  steady.name_every_dish(before)
  steady.foods[food] = before.foods[food]
  for dish in 0..3 {
    if [before, after].any(period => period.dishes[dish].lines.any(line => line.food == food)) {
      steady.dishes[dish].lines = before.dishes[dish].lines
    }
  }

  report = run(before.files(), steady.files(), "--detail").stdout
  expect report.starts_with("Margin") and not report.contains("\n    {food_names[food]}")
}

test "the order of the files' lines changes no figure" (kitchen: Kitchen) with scenarios {
  (before, after) = kitchen.periods()
  upright = run(before.files(), after.files())
  upside_down = run(before.files(is_upside_down: true), after.files(is_upside_down: true))
  expect paragraph(upside_down.stdout, "Dish ") == paragraph(upright.stdout, "Dish ")
}

test "going back undoes each effect, to within a rounding cent" (kitchen: Kitchen) with scenarios {
  (before, after) = kitchen.periods()
  forward = run(before.files(), after.files())
  backward = run(after.files(), before.files())
  expect forward.exit_code == backward.exit_code
  for dish in dish_names {
    there = plate_cents(forward, dish) else continue
    back = plate_cents(backward, dish) else panic("it's costed both ways")
    expect there[0] == back[1] and there[1] == back[0]
    for i in 3..7 { expect (there[i] + back[i]).abs() <= 1 }
  }
}

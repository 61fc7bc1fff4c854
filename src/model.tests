// Compares the printed report with a plain model, on generated kitchens. The model works in grams
// and floating point, tries all six orders one by one, and shares no code with the program.
import server/scenarios
import ./model_math { Percent, Price, average_effects, cost }
import ./period_files { Files, dollars, run }
import ./printed { plate_cents }

type Kind = weight | volume | count

// Every ingredient has a density of 0.8 g/ml, and one of it weighs 55 g.
table Unit | text: Str | kind: Kind | grams: F64 {
  ounce    | "oz"      | :weight    | 28.349523125
  pound    | "lb"      | :weight    | 453.59237
  gram     | "g"       | :weight    | 1.0
  cup      | "cup"     | :volume    | 189.2705892
  liter    | "L"       | :volume    | 800.0
  item     | "each"    | :count     | 55.0
  dozen    | "dozen"   | :count     | 660.0
}

type Pounds = Int where 1 <= it <= 50
type Sevenths = Int where 0 <= it <= 6

type Pack = loose(Unit) | case(Pounds)
data Purchase { cents: Price, pack: Pack }
data Portion { sevenths: Sevenths, unit: Unit }
data State { purchase: Purchase, percent: Percent, portion: Portion }

// Each factor has a new value, or stays as it was.
data Food { before: State, purchase: Purchase?, percent: Percent?, portion: Portion? }

type Omitted = nothing | pack_size | density | piece_weight

fn Food.after(self) -> State {
  State {
    purchase: @purchase else @before.purchase,
    percent: @percent else @before.percent,
    portion: @portion else @before.portion,
  }
}

fn State.is_used(self) -> Bool { @portion.sevenths > 0 }

fn files_of(menu_price: Price, states: [State], omitted: Omitted) -> Files {
  var files = Files {
    menu: "Dish,{dollars(menu_price)}",
    recipes: "Dish,Water,1 cup",
    prices: "Water,0,gal,",
  }

  for i, state in states {
    files.recipes.add(";Dish,{i},{state.portion.sevenths}/7 {state.portion.unit.text}")
    per = if state.purchase.pack is :loose(unit) { unit.text } else { "case" }
    files.prices.add(";{i},{dollars(state.purchase.cents)},{per},{state.percent}%")
    if state.purchase.pack is :case(pounds) and omitted != :pack_size {
      files.conversions.add(";{i},1 case,{pounds} lb")
    }

    if omitted != :density { files.conversions.add(";{i},1 ml,0.8 g") }
    if omitted != :piece_weight { files.conversions.add(";{i},1 each,55 g") }
  }

  files
}

fn needs(food: Food, omitted: Omitted) -> Bool {
  var kinds = Set<Kind>(), has_case = false
  for state in [food.before, food.after()].filter(state => state.is_used()) {
    _ = kinds.add(state.portion.unit.kind)
    _ = kinds.add(if state.purchase.pack is :loose(unit) { unit.kind } else { :weight })
    has_case = has_case or state.purchase.pack is :case(_)
  }

  match omitted {
    :nothing => false
    :pack_size => has_case
    :density => kinds.size > 1 and kinds.has(:volume)
    :piece_weight => kinds.size > 1 and kinds.has(:count)
  }
}

// The price of a gram in cents, the yield, and the portion in grams.
fn factors(state: State) -> [F64; 3] {
  grams_bought = match state.purchase.pack {
    :loose(unit) => unit.grams
    :case(pounds) => F64(pounds) * 453.59237
  }

  [
    F64(state.purchase.cents) / grams_bought,
    F64(state.percent) / 100.0,
    F64(state.portion.sevenths) / 7.0 * state.portion.unit.grams,
  ]
}

fn effects(food: Food) -> [F64; 3] {
  before = factors(food.before)
  after = factors(food.after())
  if not (food.before.is_used() and food.after().is_used()) {
    return [0.0, 0.0, cost(before) - cost(after)]
  }

  average_effects(before, after)
}

// The margin of error is for the model's floating point.
fn is_near(cents: Int, exact: F64, limit: F64) -> Bool { (F64(cents) - exact).abs() < limit + 1e-4 }

fn check_figures(figures: [Int], menu: (Price, Price), foods: [Food]) {
  [before, after, change, price, trim, portion, selling] = figures else panic("a row has 7 figures")

  expect is_near(menu.0 - before, foods.sum(food => cost(factors(food.before))), 0.5)
  expect is_near(menu.1 - after, foods.sum(food => cost(factors(food.after()))), 0.5)
  expect change == after - before
  expect change == price + trim + portion + selling
  expect selling == menu.1 - menu.0
  for factor, effect in [price, trim, portion] {
    expect is_near(effect, foods.sum(food => effects(food)[factor]), 1.0)
  }

  if foods.all(food => food.purchase is none) { expect price == 0 }
  if foods.all(food => food.percent is none) { expect trim == 0 }
  if foods.all(food => food.portion is none) { expect portion == 0 }
}

fn check_report(menu: (Price, Price), foods: [Food], omitted: Omitted) {
  outcome = run(
    files_of(menu.0, foods.map(food => food.before), omitted),
    files_of(menu.1, foods.map(food => food.after()), omitted),
  )
  if foods.any(food => needs(food, omitted)) {
    expect outcome.exit_code == 1
    expect outcome.stdout.contains("No dish could be costed")
    expect outcome.stdout.contains("Flagged and left uncosted\n  Dish: ")
  } else {
    expect outcome.exit_code == 0
    check_figures(plate_cents(outcome, "Dish") else panic("it has a row"), menu, foods)
  }
}

test "the printed figures match the model" (menu: (Price, Price), foods: List<Food>)
    with scenarios {
  check_report(menu, foods, :nothing)
}

test "a dish is flagged just when it needs what was left out" (food: Food, omitted: Omitted)
    with scenarios {
  check_report((900, 900), [food], omitted)
}

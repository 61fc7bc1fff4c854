// Generates kitchens for whole_menu.tests and counted_menu.tests. Three dishes share three foods,
// so recipes overlap and often have a food on several lines.
import ./model_math { Percent, Price }
import ./period_files { Files, dollars }

pub table Measure | unit: Str {
  weight          | "g"
  volume          | "ml"
  count           | "each"
  bunch           | "bunch"
  slice           | "slice"
  case            | "case"
}

pub table Unit | text: Str | measure: Measure | size: F64 {
  slice        | "slices"  | :slice           | 1.0
  bunch        | "bunches" | :bunch           | 1.0
  item         | "each"    | :count           | 1.0
  dozen        | "dozen"   | :count           | 12.0
  cup          | "cups"    | :volume          | 236.5882365
  ounce        | "oz"      | :weight          | 28.349523125
  gram         | "g"       | :weight          | 1.0
  case         | "cases"   | :case            | 1.0
}

// Neither list is in the order that the report has.
pub const dish_names: List<Text> = ["Tart", "Pie", "Soup"]
pub const food_names: List<Text> = ["Leek", "Oil", "Ham"]

pub type Id = Int where 0 <= it < 3
pub type Count = Int where 1 <= it <= 9
pub type Choice = Int where 0 <= it < 7

pub data Amount { count: Count, unit: Unit }

pub fn Amount.written(self) -> Text { "{@count} {@unit.text}" }

// Each measure but weight is `count` of some unit of an earlier measure. So the links make chains,
// such as case, slice, each, weight, and can't contradict each other.
pub data Link { count: Count, unit: Choice, is_written_backward: Bool }
pub type Linked = Measure where it != :weight

pub data Food { cents: Price, per: Amount, percent: Percent, links: [Link; 5] }
pub data Line { food: Id, amount: Amount }
pub type Lines = List<Line> where 1 <= it.size <= 4
pub data Dish { cents: Price, lines: Lines }

// Something that's left out of a period's files.
pub type Hole =
  | price(Id)
  | link(Id, Linked)
  | links_to_standard_units(Id)
  | recipe(Id)
  | menu_item(Id)
  | menu_price(Id)  // The dish is named, as off.

pub data Period { foods: [Food; 3], dishes: [Dish; 3], holes: List<Hole> }

pub type Edit =
  | price(Id, Price)
  | per(Id, Amount)
  | percent(Id, Percent)
  | link_count(Id, Linked, Count)
  | links(Id, [Link; 5])
  | first_portion(Id, Amount)
  | recipe(Id, Lines)
  | menu_price(Id, Price)

pub type When = before | after | both
pub type Edits = List<Edit> where it.size <= 12
pub type Holes = List<(When, Hole)> where it.size <= 4

// The later period is the earlier one with some edits, so that much of it stays the same.
pub data Kitchen { foods: [Food; 3], dishes: [Dish; 3], edits: Edits, holes: Holes }

pub fn Kitchen.periods(self) -> (Period, Period) {
  var before = Period { foods: @foods, dishes: @dishes, holes: @holes_in(:before) }
  var after = Period { ..before, holes: @holes_in(:after) }
  before.name_every_dish(after)
  for change in @edits {
    match change {
      :price(food, cents) => after.foods[food].cents = cents
      :per(food, per) => after.foods[food].per = per
      :percent(food, percent) => after.foods[food].percent = percent
      :link_count(food, measure, count) => after.foods[food].links[Int(measure) - 1].count = count
      :links(food, links) => after.foods[food].links = links
      :first_portion(dish, amount) => after.dishes[dish].lines[0].amount = amount
      :recipe(dish, lines) => after.dishes[dish].lines = lines
      :menu_price(dish, cents) => after.dishes[dish].cents = cents
    }
  }

  (before, after)
}

fn Kitchen.holes_in(self, period: When) -> List<Hole> {
  @holes.filter_map(((when, hole)) => if when == period or when == :both { hole } else { none })
}

pub fn Period.is_off(self, dish: Id) -> Bool { @holes.has(:menu_price(dish)) }
pub fn Period.sells(self, dish: Id) -> Bool { not (@is_off(dish) or @holes.has(:menu_item(dish))) }
pub fn Period.names(self, dish: Id) -> Bool { @sells(dish) or @is_off(dish) }

// A recipe whose dish neither period names would stop the report, as stray_recipes.tests checks.
pub fn Period.name_every_dish(edit self, other: Period) {
  for dish in 0..3 {
    has_recipe = not (@holes.has(:recipe(dish)) and other.holes.has(:recipe(dish)))
    if has_recipe and not (@names(dish) or other.names(dish)) { @holes.push(:menu_price(dish)) }
  }
}

// What the period's conversions say that one of a measure equals.
pub fn Period.size_of(self, food: Id, measure: Measure) -> Amount? {
  if measure == :weight or @holes.has(:link(food, measure)) { return none }
  link = @foods[food].links[Int(measure) - 1]
  earlier = Unit.all.filter(unit => Int(unit.measure) < Int(measure))
  unit = earlier[link.unit % earlier.size]
  is_standard = unit.measure is :weight | :volume | :count
  if is_standard and @holes.has(:links_to_standard_units(food)) { return none }
  Amount { count: link.count, unit }
}

pub fn Period.files(self, is_upside_down: Bool = false) -> Files {
  var menu = List<Text>(), recipes = List<Text>()
  for id, dish in @dishes {
    if @sells(id) { menu.push("{dish_names[id]},{dollars(dish.cents)}") }
    if @is_off(id) { menu.push("{dish_names[id]},{["off", "OFF", "Off"][id]}") }
    if @holes.has(:recipe(id)) { continue }
    for line in dish.lines {
      recipes.push("{dish_names[id]},{food_names[line.food]},{line.amount.written()}")
    }
  }

  var prices = List<Text>(), conversions = List<Text>()
  for id, food in @foods {
    price = if @holes.has(:price(id)) { "" } else { dollars(food.cents) }
    prices.push("{food_names[id]},{price},{food.per.written()},{food.percent}%")
    for measure in Measure.all {
      size = @size_of(id, measure) else continue
      var sides: List<Text> = ["1 {measure.unit}", size.written()]
      if food.links[Int(measure) - 1].is_written_backward { sides.reverse() }
      conversions.push("{food_names[id]},{sides.join(",")}")
    }
  }

  if is_upside_down {
    menu.reverse()
    recipes.reverse()
    prices.reverse()
    conversions.reverse()
  }

  Files {
    menu: menu.join(";"),
    recipes: recipes.join(";"),
    prices: prices.join(";"),
    conversions: conversions.join(";"),
  }
}

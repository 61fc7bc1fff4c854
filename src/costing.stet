// Works out an ingredient's price, yield and portion in one measure, so that two periods compare.
part proofs/costing

import ./cells { Quantity }
import ./change { Change }
import ./conversions { Conversions, Route, Sizes }
import ./effects { Factors, product, rise }
import ./fraction { Fraction }
import ./period { Ingredient, Key, Period, Supply }
import ./ratio { Ratio, whole }
import ./units { Measure }

// Something that the chef has to supply before a dish can be costed.
pub data Gap { name: Text, need: Text }

pub fn Gap.message(self) -> Text { "{@name} needs {@need}" }
pub fn Gap.inside(self, prep: Str) -> Gap { Gap { name: "{@name} in {prep}", need: @need } }

// An ingredient of a recipe in one period. Each portion converts to the unit that it's bought in.
pub type Usage {
  pub readonly key: Key,
  pub readonly name: Text,
  pub readonly portions: List<Quantity>,
  pub readonly supply: Supply,
  pub readonly conversions: Conversions,
}

// What the portions really cost, if these are the sizes of the ingredient's measures.
pub spec fn Usage.true_cost(self, sizes: Sizes) -> Ratio {
  opaque

  claim result.bottom > 0

  purchases =
    sizes.total(@portions).over(@supply.trim_yield.value()).over(sizes.of_all(@supply.per))
  purchases.times(@supply.price.value())
}

// The ingredient as this period's files have it, or none if they lack its price or a conversion.
pub spec fn usage_in(period: Period, key: Key, ingredient: Ingredient) -> Usage? {
  opaque

  claim if result is some(usage) { usage.key == key }

  supply = period.supplies.get(key) else return none
  conversions = period.conversions.get(key) else Conversions.new()
  if ingredient.portions.any(
    portion => not conversions.connect(portion.measure, supply.per.measure)
  ) {
    return none
  }

  Usage { key, name: ingredient.name, portions: ingredient.portions, supply, conversions }
}

pub fn Usage.find(period: Period, key: Key, ingredient: Ingredient) -> Usage {
  claim fails == (usage_in(period, key, ingredient) is none)
  claim if succeeds { usage_in(period, key, ingredient) == result }

  name = ingredient.name
  supply = period.supplies.get(key)
    else fail Gap { name, need: "a price in {period.path_of(:prices)}" }
  conversions = period.conversions.get(key) else Conversions.new()
  if conversion_gap(period, key, ingredient, supply.per.measure) is some(gap) { fail gap }
  Usage { key, name, portions: ingredient.portions, supply, conversions }
}

// Returns what's missing, unless each portion converts to the measure that's bought or made.
pub fn conversion_gap(period: Period, key: Key, ingredient: Ingredient, pack: Measure) -> Gap? {
  claim (result is none) == ingredient.portions.all(portion => {
    (period.conversions.get(key) else Conversions.new()).connect(portion.measure, pack)
  })

  conversions = period.conversions.get(key) else Conversions.new()
  for portion in ingredient.portions {
    if conversions.route(portion.measure, pack) is none {
      link = conversions.missing_link(pack, portion.measure)
      return Gap { name: ingredient.name, need: "{link} in {period.path_of(:conversions)}" }
    }
  }

  none
}

// What the portions cost, in cents.
pub fn Usage.cost(self) -> Fraction {
  claim is_cost_of(self, result.value())

  Factors { price, bought_per_served, portion } = factors_in(@supply.per.measure, self, self)
  price.after.times(bought_per_served.after).times(portion.after)
}

// What one batch of a preparation makes, in the measure that it's compared in.
pub fn Usage.size_in(self, measure: Measure) -> Fraction {
  claim @is_size(result, measure)

  @conversions.convert(@supply.per, measure)
}

pub spec fn Usage.is_size(self, amount: Fraction, measure: Measure) -> Bool {
  opaque
  every sizes: Sizes {
    if @conversions.fit(sizes) { sizes.come_to(amount, measure, sizes.of_all(@supply.per)) }
  }
}

// An ingredient's history in a recipe. One that's kept is compared in the given measure, which
// common_measure.stet has chosen.
pub type History = added(Usage) | dropped(Usage) | kept(Change<Usage>, Measure)

pub spec fn History.before(self) -> Usage? {
  match self {
    :added(_) => none
    :dropped(usage) => usage
    :kept(usage, _) => usage.before
  }
}

pub spec fn History.after(self) -> Usage? {
  match self {
    :added(usage) => usage
    :dropped(_) => none
    :kept(usage, _) => usage.after
  }
}

pub fn History.name(self) -> Text {
  match self {
    :added(usage) | :dropped(usage) => usage.name
    :kept(usage, _) => usage.after.name
  }
}

// An ingredient that's added or dropped has a portion of 0 in the other period, at the same price
// and yield. So all of its cost is a portion effect.
pub fn History.factors(self) -> Factors {
  // The factors multiply out to what the food really costs, whichever measure was chosen.
  claim is_cost_of(@before(), result.cost_before()) and is_cost_of(@after(), result.cost_after())

  // A factor only changes if the lines that it comes from did.
  claim if @has_same_price() { rise(result.price) == 0 }
  claim if @has_same_yield() { rise(result.bought_per_served) == 0 }
  claim if @has_same_portions() { rise(result.portion) == 0 }

  // Each factor is what its own period's lines say, in the one measure that was chosen.
  claim if self is :kept(usage, measure) {
    are_factors_of(usage.before, usage.after, measure, result)
  }

  nothing = Fraction.of(0)
  match self {
    :kept(usage, measure) => factors_in(measure, usage.before, usage.after)
    :added(usage) => {
      steady = factors_in(usage.served_in(), usage, usage)
      Factors { ..steady, portion: Change { ..steady.portion, before: nothing } }
    }
    :dropped(usage) => {
      steady = factors_in(usage.served_in(), usage, usage)
      Factors { ..steady, portion: Change { ..steady.portion, after: nothing } }
    }
  }
}

pub spec fn is_cost_of(usage: Usage?, cost: Ratio) -> Bool {
  opaque
  used = usage else return cost.top == 0
  every sizes: Sizes {
    if used.conversions.fit(sizes) { cost.equals(used.true_cost(sizes)) }
  }
}

spec fn are_factors_of(before: Usage, after: Usage, measure: Measure, factors: Factors) -> Bool {
  opaque
  Factors { price, bought_per_served, portion } = factors
  before.has_factors(measure, price.before, bought_per_served.before, portion.before)
    and after.has_factors(measure, price.after, bought_per_served.after, portion.after)
}

spec fn Usage.has_factors(
  self,
  measure: Measure,
  price: Fraction,
  trim: Fraction,
  portion: Fraction,
) -> Bool {
  is_price_of(self, measure, price)
    and trim.value().times(@supply.trim_yield.value()).equals(whole(1))
    and @conversions.is_total(@portions, portion, measure)
}

pub spec fn History.has_same_price(self) -> Bool {
  if self is :kept(usage, _) { is_same_price(usage.before, usage.after) } else { true }
}

pub spec fn History.has_same_yield(self) -> Bool {
  if self is :kept(usage, _) { is_same_yield(usage.before, usage.after) } else { true }
}

pub spec fn History.has_same_portions(self) -> Bool {
  self is :kept(usage, _) and are_same_portions(usage.before, usage.after)
}

spec fn is_same_price(a: Usage, b: Usage) -> Bool {
  a.supply.price == b.supply.price
    and a.supply.per == b.supply.per
    and a.conversions == b.conversions
}

spec fn is_same_yield(a: Usage, b: Usage) -> Bool { a.supply.trim_yield == b.supply.trim_yield }

spec fn are_same_portions(a: Usage, b: Usage) -> Bool {
  a.portions == b.portions and a.conversions == b.conversions
}

fn factors_in(measure: Measure, before: Usage, after: Usage) -> Factors {
  claim is_cost_of(before, result.cost_before()) and is_cost_of(after, result.cost_after())
  claim are_factors_of(before, after, measure, result)
  claim if is_same_price(before, after) { result.price.before == result.price.after }
  claim if is_same_yield(before, after) {
    result.bought_per_served.before == result.bought_per_served.after
  }

  claim if are_same_portions(before, after) { result.portion.before == result.portion.after }

  factors = Factors {
    price: Change { before: before.price_of(measure), after: after.price_of(measure) },
    bought_per_served: Change {
      before: Fraction.of(1).over(before.supply.trim_yield),
      after: Fraction.of(1).over(after.supply.trim_yield),
    },
    portion: Change { before: before.portion_in(measure), after: after.portion_in(measure) },
  }

  proof measure_cancels(
    before, measure, factors.price.before, factors.bought_per_served.before, factors.portion.before,
  )
  proof measure_cancels(
    after, measure, factors.price.after, factors.bought_per_served.after, factors.portion.after,
  )
  factors
}

fn Usage.price_of(self, measure: Measure) -> Fraction {
  claim is_price_of(self, measure, result)

  bought = @conversions.convert(@supply.per, measure)
  price = @supply.price.over(bought)
  proof price_is_converted(self, measure, bought, price)
  price
}

pub fn Usage.portion_in(self, measure: Measure) -> Fraction {
  @conversions.total(@portions, measure)
}

// The conversions that `price_of` uses, as they were written.
pub fn Usage.price_links(self, measure: Measure) -> List<Text> {
  @route(@supply.per.measure, measure).links
}

// The conversions that `portion_in` uses, as they were written.
pub fn Usage.portion_links(self, measure: Measure) -> List<Text> {
  Set.of(@portions.flat_map(portion => @route(portion.measure, measure).links)).keys()
}

fn Usage.route(self, source: Measure, target: Measure) -> Route {
  @conversions.route(source, target) else panic("both measures convert to the purchase unit")
}

pub fn Usage.served_in(self) -> Measure { @portions[0].measure }

// The measure that's bought or made converts to this one.
pub fn Usage.reaches(self, measure: Measure) -> Bool {
  claim result == @conversions.connect(@supply.per.measure, measure)

  @conversions.route(@supply.per.measure, measure) is not none
}

// Each portion passes through this measure as it's converted to the one that's bought or made.
pub fn Usage.passes(self, measure: Measure) -> Bool {
  @portions.all(portion => @route(portion.measure, @supply.per.measure).through.has(measure))
}

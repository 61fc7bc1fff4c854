// Works out an ingredient's price, yield and portion in one measure, so that two periods compare.
part proofs/costing

import ./cells { Quantity }
import ./change { Change }
import ./conversions { Conversions, Route, Sizes }
import ./effects { Factors, product, rise }
import ./fraction { Fraction }
import ./period { Ingredient, Key, Period, Sheet, Supply }
import ./ratio { Ratio, whole }
import ./units { Measure }

// Something that the chef has to supply before a dish can be costed.
pub data Gap { name: Text, need: Text }

pub fn Gap.message(self) -> Text { "{@name} needs {@need}" }
pub fn Gap.inside(self, prep: Str) -> Gap { Gap { name: "{@name} in {prep}", need: @need } }

// An ingredient of a recipe in one period. Each portion converts to the unit that it's bought in.
pub type Usage {
  pub readonly key: Key,
  pub readonly name: Text,
  pub readonly portions: List<Quantity>,
  pub readonly supply: Supply,
  conversions: Conversions,
}

// What the portions really cost, if these are the sizes of the ingredient's measures.
pub spec fn Usage.true_cost(self, sizes: Sizes) -> Ratio {
  opaque

  claim result.bottom > 0

  purchases =
    sizes.total(@portions).over(@supply.trim_yield.value()).over(sizes.of_all(@supply.per))
  purchases.times(@supply.price.value())
}

// The ingredient as this period's files have it, or none if they lack its price or a conversion.
pub spec fn usage_in(period: Period, key: Key, ingredient: Ingredient) -> Usage? {
  opaque

  claim if result is some(usage) { usage.key == key }

  supply = period.supplies.get(key) else return none
  conversions = period.conversions.get(key) else Conversions.new()
  if ingredient.portions.any(
    portion => not conversions.connect(portion.measure, supply.per.measure)
  ) {
    return none
  }

  Usage { key, name: ingredient.name, portions: ingredient.portions, supply, conversions }
}

pub fn Usage.find(period: Period, key: Key, ingredient: Ingredient) -> Usage {
  claim fails == (usage_in(period, key, ingredient) is none)
  claim if succeeds { usage_in(period, key, ingredient) == result }

  name = ingredient.name
  supply = period.supplies.get(key)
    else fail Gap { name, need: "a price in {period.path_of(:prices)}" }
  conversions = period.conversions.get(key) else Conversions.new()
  if conversion_gap(period, key, ingredient, supply.per.measure) is some(gap) { fail gap }
  Usage { key, name, portions: ingredient.portions, supply, conversions }
}

// Returns what's missing, unless each portion converts to the measure that's bought or made.
pub fn conversion_gap(period: Period, key: Key, ingredient: Ingredient, pack: Measure) -> Gap? {
  claim (result is none) == ingredient.portions.all(portion => {
    (period.conversions.get(key) else Conversions.new()).connect(portion.measure, pack)
  })

  conversions = period.conversions.get(key) else Conversions.new()
  for portion in ingredient.portions {
    if conversions.route(portion.measure, pack) is none {
      link = conversions.missing_link(pack, portion.measure)
      return Gap { name: ingredient.name, need: "{link} in {period.path_of(:conversions)}" }
    }
  }

  none
}

// What the portions cost, in cents.
pub fn Usage.cost(self) -> Fraction {
  claim is_cost_of(self, result.value())

  Factors { price, bought_per_served, portion } = factors_in(@supply.per.measure, self, self)
  price.after.times(bought_per_served.after).times(portion.after)
}

// An ingredient's history in a recipe. One that's kept is compared in the given measure.
pub type History = added(Usage) | dropped(Usage) | kept(Change<Usage>, Measure)

pub spec fn History.before(self) -> Usage? {
  match self {
    :added(_) => none
    :dropped(usage) => usage
    :kept(usage, _) => usage.before
  }
}

pub spec fn History.after(self) -> Usage? {
  match self {
    :added(usage) => usage
    :dropped(_) => none
    :kept(usage, _) => usage.after
  }
}

// A pack that's only bought won't do, since nothing says that it's the same size in both periods.
spec fn is_candidate(before: Usage, after: Usage, measure: Measure) -> Bool {
  measure is not :named(_)
    or (before.portions + after.portions).any(portion => portion.measure == measure)
}

spec fn is_common_measure(before: Usage, after: Usage, measure: Measure) -> Bool {
  is_candidate(before, after, measure)
    and before.conversions.connect(before.supply.per.measure, measure)
    and after.conversions.connect(after.supply.per.measure, measure)
}

pub spec fn are_comparable(before: Usage, after: Usage) -> Bool {
  opaque
  any measure: Measure { is_common_measure(before, after, measure) }
}

pub fn History.of_kept(take usage: Change<Usage>) -> History {
  claim succeeds == are_comparable(usage.before, usage.after)
  claim if succeeds {
    result.before() == usage.before and result.after() == usage.after
  }

  measure = shared_measure(usage) else {
    link = usage.after.conversions.missing_link(usage.after.served_in(), usage.before.served_in())
    file = Sheet.conversions.file_name
    fail Gap { name: usage.after.name, need: "{link} in {file}, to compare its two portions" }
  }

  :kept(usage, measure)
}

fn shared_measure(usage: Change<Usage>) -> Measure? {
  claim if result is some(measure) { is_common_measure(usage.before, usage.after, measure) }
  claim if result is none { not are_comparable(usage.before, usage.after) }

  candidates(usage).first_where(each => both_reach(usage, each))
}

fn both_reach(usage: Change<Usage>, measure: Measure) -> Bool {
  usage.before.reaches(measure) and usage.after.reaches(measure)
}

// The measures that an ingredient may be compared in, best first.
//
// The choice only matters if a conversion changed: one between the purchase and this measure counts
// as price, and one between this measure and the plate counts as portion. Among the standard
// measures, and then among the chef's own, one in which the pack kept its size comes first, so as
// not to blame the supplier for how it's cut. Next is one that the costing passes through anyway,
// so as not to blame a conversion that isn't used. Her own are sorted, so that neither the order of
// the lines nor that of the periods can decide.
fn candidates(usage: Change<Usage>) -> List<Measure> {
  claim every measure: Measure {
    result.has(measure) == is_candidate(usage.before, usage.after, measure)
  }

  standard: List<Measure> = [:weight, :volume, :count]
  portions = usage.before.portions + usage.after.portions
  served = portions.map(portion => portion.measure).sorted_by(each => each.sort_key())
  prove every measure in served { is_candidate(usage.before, usage.after, measure) }
  own = served.filter(each => each is :named(_))

  // Only the first size that's known counts, since a lighter case of as many items is smaller.
  known = standard.filter(each => both_reach(usage, each) and not is_word_for_pack(usage, each))
  preferred = keeping_pack_size(usage, known.first_items(1))
    + passed_through(usage, known)
    + standard.filter(each => served.has(each))
    + keeping_pack_size(usage, own)
    + passed_through(usage, own)
  prove every measure in preferred { served.has(measure) or standard.has(measure) }
  preferred + served + standard
}

// An each that has a size and isn't served is like a loaf, which may have shrunk.
fn is_word_for_pack(usage: Change<Usage>, measure: Measure) -> Bool {
  measure == :count and usage.before.only_packs_by_count() and usage.after.only_packs_by_count()
}

fn Usage.only_packs_by_count(self) -> Bool {
  @portions.all(portion => portion.measure != :count) and (@reaches(:weight) or @reaches(:volume))
}

// The pack is the unit that's bought. If that changed, either one may have a size in both periods,
// or the new one may be the old one by another name.
fn keeping_pack_size(usage: Change<Usage>, measures: [Measure]) -> List<Measure> {
  claim every measure in result { measures.has(measure) }

  packs = [usage.before.supply.per.measure, usage.after.supply.per.measure]
  measures.filter(measure => {
    sizes = packs.filter_map(pack => Change {
      before: (try usage.before.conversions.route(pack, measure)).factor,
      after: (try usage.after.conversions.route(pack, measure)).factor,
    })

    (not sizes.is_empty() and sizes.all(size => size.before.equals(size.after)))
      or is_renamed_pack(usage, measure)
  })
}

// This isn't for a batch that both periods make, since a move to another measure resizes that.
fn is_renamed_pack(usage: Change<Usage>, measure: Measure) -> Bool {
  (was, now) = (usage.before.supply.per.measure, usage.after.supply.per.measure)
  if was == now or not (was.is_item() and now.is_item()) { return false }
  if usage.before.supply.is_made and usage.after.supply.is_made { return false }
  before = usage.before.conversions.route(was, measure) else return false
  after = usage.after.conversions.route(now, measure) else return false
  before.factor.equals(after.factor)
}

fn passed_through(usage: Change<Usage>, measures: [Measure]) -> List<Measure> {
  claim every measure in result { measures.has(measure) }

  measures.filter(each => usage.before.passes(each) and usage.after.passes(each))
}

// Settles the measure, given how much the recipe makes. A pot or a bottle may have changed size, so
// a new number of them is compared by what they hold.
pub fn History.for_recipe(self, made: Change<Fraction>) -> History {
  claim result.before() == @before() and result.after() == @after()

  :kept(usage, _) = self else return self
  served = usage.before.measures() + usage.after.measures()
  if not served.any(each => is_recounted(usage, each, made)) { return self }

  // A liter can't change size, so weighing it would blame a density that the costing may not use.
  if usage.before.supply.per.measure == :volume and usage.after.supply.per.measure == :volume {
    return self
  }

  sizes: List<Measure> = [:weight, :volume]
  :kept(usage, sizes.first_where(each => both_reach(usage, each)) else return self)
}

// The recipe asks for another number of this item for each unit made, and hasn't just written the
// same number in another unit.
fn is_recounted(usage: Change<Usage>, item: Measure, made: Change<Fraction>) -> Bool {
  item.is_item()
    and not keeps_step(usage.map(each => each.written_in(item)), made)
    and both_reach(usage, item)
    and not keeps_step(usage.map(each => each.portion_in(item)), made)
}

fn keeps_step(amount: Change<Fraction>, made: Change<Fraction>) -> Bool {
  amount.before.times(made.after).equals(amount.after.times(made.before))
}

// Adds up just the portions that are written in this measure.
fn Usage.written_in(self, measure: Measure) -> Fraction {
  Fraction.sum(@portions.filter(each => each.measure == measure).map(each => each.amount))
}

// What one batch of a preparation makes, in the measure that it's compared in.
pub fn Usage.size_in(self, measure: Measure) -> Fraction {
  claim @is_size(result, measure)

  @conversions.convert(@supply.per, measure)
}

pub spec fn Usage.is_size(self, amount: Fraction, measure: Measure) -> Bool {
  opaque
  every sizes: Sizes {
    if @conversions.fit(sizes) { sizes.come_to(amount, measure, sizes.of_all(@supply.per)) }
  }
}

pub fn History.name(self) -> Text {
  match self {
    :added(usage) | :dropped(usage) => usage.name
    :kept(usage, _) => usage.after.name
  }
}

// An ingredient that's added or dropped has a portion of 0 in the other period, at the same price
// and yield. So all of its cost is a portion effect.
pub fn History.factors(self) -> Factors {
  // The factors multiply out to what the food really costs, whichever measure was chosen.
  claim is_cost_of(@before(), result.cost_before()) and is_cost_of(@after(), result.cost_after())

  // A factor only changes if the lines that it comes from did.
  claim if @has_same_price() { rise(result.price) == 0 }
  claim if @has_same_yield() { rise(result.bought_per_served) == 0 }
  claim if @has_same_portions() { rise(result.portion) == 0 }

  // Each factor is what its own period's lines say, in the one measure that was chosen.
  claim if self is :kept(usage, measure) {
    are_factors_of(usage.before, usage.after, measure, result)
  }

  nothing = Fraction.of(0)
  match self {
    :kept(usage, measure) => factors_in(measure, usage.before, usage.after)
    :added(usage) => {
      steady = factors_in(usage.served_in(), usage, usage)
      Factors { ..steady, portion: Change { ..steady.portion, before: nothing } }
    }
    :dropped(usage) => {
      steady = factors_in(usage.served_in(), usage, usage)
      Factors { ..steady, portion: Change { ..steady.portion, after: nothing } }
    }
  }
}

pub spec fn is_cost_of(usage: Usage?, cost: Ratio) -> Bool {
  opaque
  used = usage else return cost.top == 0
  every sizes: Sizes {
    if used.conversions.fit(sizes) { cost.equals(used.true_cost(sizes)) }
  }
}

spec fn are_factors_of(before: Usage, after: Usage, measure: Measure, factors: Factors) -> Bool {
  opaque
  Factors { price, bought_per_served, portion } = factors
  before.has_factors(measure, price.before, bought_per_served.before, portion.before)
    and after.has_factors(measure, price.after, bought_per_served.after, portion.after)
}

spec fn Usage.has_factors(
  self,
  measure: Measure,
  price: Fraction,
  trim: Fraction,
  portion: Fraction,
) -> Bool {
  is_price_of(self, measure, price)
    and trim.value().times(@supply.trim_yield.value()).equals(whole(1))
    and @conversions.is_total(@portions, portion, measure)
}

pub spec fn History.has_same_price(self) -> Bool {
  if self is :kept(usage, _) { is_same_price(usage.before, usage.after) } else { true }
}

pub spec fn History.has_same_yield(self) -> Bool {
  if self is :kept(usage, _) { is_same_yield(usage.before, usage.after) } else { true }
}

pub spec fn History.has_same_portions(self) -> Bool {
  self is :kept(usage, _) and are_same_portions(usage.before, usage.after)
}

spec fn is_same_price(a: Usage, b: Usage) -> Bool {
  a.supply.price == b.supply.price
    and a.supply.per == b.supply.per
    and a.conversions == b.conversions
}

spec fn is_same_yield(a: Usage, b: Usage) -> Bool { a.supply.trim_yield == b.supply.trim_yield }

spec fn are_same_portions(a: Usage, b: Usage) -> Bool {
  a.portions == b.portions and a.conversions == b.conversions
}

fn factors_in(measure: Measure, before: Usage, after: Usage) -> Factors {
  claim is_cost_of(before, result.cost_before()) and is_cost_of(after, result.cost_after())
  claim are_factors_of(before, after, measure, result)
  claim if is_same_price(before, after) { result.price.before == result.price.after }
  claim if is_same_yield(before, after) {
    result.bought_per_served.before == result.bought_per_served.after
  }

  claim if are_same_portions(before, after) { result.portion.before == result.portion.after }

  factors = Factors {
    price: Change { before: before.price_of(measure), after: after.price_of(measure) },
    bought_per_served: Change {
      before: Fraction.of(1).over(before.supply.trim_yield),
      after: Fraction.of(1).over(after.supply.trim_yield),
    },
    portion: Change { before: before.portion_in(measure), after: after.portion_in(measure) },
  }

  proof measure_cancels(
    before, measure, factors.price.before, factors.bought_per_served.before, factors.portion.before,
  )
  proof measure_cancels(
    after, measure, factors.price.after, factors.bought_per_served.after, factors.portion.after,
  )
  factors
}

fn Usage.price_of(self, measure: Measure) -> Fraction {
  claim is_price_of(self, measure, result)

  bought = @conversions.convert(@supply.per, measure)
  price = @supply.price.over(bought)
  proof price_is_converted(self, measure, bought, price)
  price
}

fn Usage.portion_in(self, measure: Measure) -> Fraction { @conversions.total(@portions, measure) }

// The conversions that `price_of` uses, as they were written.
pub fn Usage.price_links(self, measure: Measure) -> List<Text> {
  @route(@supply.per.measure, measure).links
}

// The conversions that `portion_in` uses, as they were written.
pub fn Usage.portion_links(self, measure: Measure) -> List<Text> {
  Set.of(@portions.flat_map(portion => @route(portion.measure, measure).links)).keys()
}

fn Usage.route(self, source: Measure, target: Measure) -> Route {
  @conversions.route(source, target) else panic("both measures convert to the purchase unit")
}

fn Usage.measures(self) -> List<Measure> { @portions.map(portion => portion.measure) }
fn Usage.served_in(self) -> Measure { @portions[0].measure }

fn Usage.reaches(self, measure: Measure) -> Bool {
  claim result == @conversions.connect(@supply.per.measure, measure)

  @conversions.route(@supply.per.measure, measure) is not none
}

fn Usage.passes(self, measure: Measure) -> Bool {
  @portions.all(portion => @route(portion.measure, @supply.per.measure).through.has(measure))
}

// Works out an ingredient's price, yield and portion in one measure, so that two periods compare.
import ./cells { Quantity }
import ./change { Change }
import ./conversions { Conversions, Route }
import ./effects { Factors }
import ./fraction { Fraction }
import ./period { Ingredient, Key, Period, Sheet, Supply }
import ./units { Measure }

// Something that the chef has to supply before a dish can be costed.
pub data Gap { message: Text }

// An ingredient of one dish in one period. Each portion converts to the unit that it's bought in.
pub type Usage {
  pub readonly name: Text,
  pub readonly portions: List<Quantity>,
  pub readonly supply: Supply,
  conversions: Conversions,
}

pub fn Usage.find(period: Period, key: Key, ingredient: Ingredient) -> Usage {
  name = ingredient.name
  supply = period.supplies.get(key)
    else fail Gap { message: "{name} needs a price in {period.path_of(:prices)}" }
  conversions = period.conversions.get(key) else Conversions.new()
  for portion in ingredient.portions {
    if conversions.route(portion.measure, supply.per.measure) is none {
      link = conversions.missing_link(supply.per.measure, portion.measure)
      fail Gap { message: "{name} needs {link} in {period.path_of(:conversions)}" }
    }
  }

  Usage { name, portions: ingredient.portions, supply, conversions }
}

// An ingredient's history in a dish. One that's kept is compared in the given measure.
pub type History = added(Usage) | dropped(Usage) | kept(Change<Usage>, Measure)

pub fn History.of_kept(take usage: Change<Usage>) -> History {
  measure = shared_measure(usage) else {
    link = usage.after.conversions.missing_link(usage.after.served_in(), usage.before.served_in())
    file = Sheet.conversions.file_name
    fail Gap { message: "{usage.after.name} needs {link} in {file}, to compare its two portions" }
  }

  :kept(usage, measure)
}

// The choice only matters if a conversion changed: one between the purchase and this measure counts
// as price, and one between this measure and the plate counts as portion. Among the standard
// measures, and then among the chef's own, one that the costing passes through anyway comes first,
// so as not to blame a conversion that isn't used. Her own are sorted, so that neither the order of
// the lines nor that of the periods can decide.
fn shared_measure(usage: Change<Usage>) -> Measure? {
  standard: List<Measure> = [:weight, :volume, :count]
  portions = usage.before.portions + usage.after.portions
  served = portions.map(portion => portion.measure).sorted_by(each => each.usual_unit())
  candidates = passed_through(usage, standard)
    + standard.filter(each => served.has(each))
    + passed_through(usage, served.filter(each => each is :named(_)))
    + served
    + standard
  candidates.first_where(each => usage.before.reaches(each) and usage.after.reaches(each))
}

fn passed_through(usage: Change<Usage>, measures: [Measure]) -> List<Measure> {
  measures.filter(each => usage.before.passes(each) and usage.after.passes(each))
}

pub fn History.name(self) -> Text {
  match self {
    :added(usage) | :dropped(usage) => usage.name
    :kept(usage, _) => usage.after.name
  }
}

// An ingredient that's added or dropped has a portion of 0 in the other period, at the same price
// and yield. So all of its cost is a portion effect.
pub fn History.factors(self) -> Factors {
  nothing = Fraction.of(0)
  match self {
    :kept(usage, measure) => factors_in(measure, usage.before, usage.after)
    :added(usage) => {
      steady = factors_in(usage.served_in(), usage, usage)
      Factors { ..steady, portion: Change { ..steady.portion, before: nothing } }
    }
    :dropped(usage) => {
      steady = factors_in(usage.served_in(), usage, usage)
      Factors { ..steady, portion: Change { ..steady.portion, after: nothing } }
    }
  }
}

fn factors_in(measure: Measure, before: Usage, after: Usage) -> Factors {
  Factors {
    price: Change { before: before.price_of(measure), after: after.price_of(measure) },
    bought_per_served: Change {
      before: Fraction.of(1).over(before.supply.trim_yield),
      after: Fraction.of(1).over(after.supply.trim_yield),
    },
    portion: Change { before: before.portion_in(measure), after: after.portion_in(measure) },
  }
}

fn Usage.price_of(self, measure: Measure) -> Fraction {
  @supply.price.over(@convert(@supply.per, measure))
}

fn Usage.portion_in(self, measure: Measure) -> Fraction {
  var total = Fraction.of(0)
  for portion in @portions { total = total.plus(@convert(portion, measure)) }
  total
}

// The conversions that `price_of` uses, as they were written.
pub fn Usage.price_links(self, measure: Measure) -> List<Text> {
  @route(@supply.per.measure, measure).links
}

// The conversions that `portion_in` uses, as they were written.
pub fn Usage.portion_links(self, measure: Measure) -> List<Text> {
  Set.of(@portions.flat_map(portion => @route(portion.measure, measure).links)).keys()
}

fn Usage.convert(self, quantity: Quantity, measure: Measure) -> Fraction {
  quantity.amount.times(@route(quantity.measure, measure).factor)
}

fn Usage.route(self, source: Measure, target: Measure) -> Route {
  @conversions.route(source, target) else panic("both measures convert to the purchase unit")
}

fn Usage.served_in(self) -> Measure { @portions[0].measure }

fn Usage.reaches(self, measure: Measure) -> Bool {
  @conversions.route(@supply.per.measure, measure) is not none
}

fn Usage.passes(self, measure: Measure) -> Bool {
  @portions.all(portion => @route(portion.measure, @supply.per.measure).through.has(measure))
}

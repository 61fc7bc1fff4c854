// What the chef has said about one ingredient's measures. A pack size (1 case = 12 lb), a density
// (1 cup = 216 g) and a piece weight (1 each = 50 g) are all links between two measures, and a
// conversion follows as many links as it needs.
part proofs/conversions

import big { Nat }
import ./cells { BadCell, Quantity }
import ./fraction { Fraction }
import ./ratio { Ratio }
import ./units { Measure }

// One `source` is `factor` of `target`.
type Link { source: Measure, target: Measure, factor: Fraction, written: Text }

pub type Conversions { links: List<Link> }

// One of the first measure is `factor` of the last. `through` includes them both, and `links` has
// the conversions between them as they were written.
pub data Route { factor: Fraction, through: List<Measure>, links: List<Text> = [] }

// How much of the ingredient each measure really holds, in some very small unit. The program never
// knows this, so its claims are about all the sizes that would fit what the chef has said.
pub spec data Sizes { amounts: SpecMap<Measure, Nat> }

pub spec fn Sizes.of_one(self, measure: Measure) -> Int {
  opaque

  claim result > 0

  if @amounts.get(measure) is some(amount) { max(amount.value(), 1) } else { 1 }
}

pub spec fn Sizes.of_all(self, quantity: Quantity) -> Ratio {
  quantity.amount.value().times(ratio.whole(@of_one(quantity.measure)))
}

pub spec fn Sizes.total(self, quantities: [Quantity]) -> Ratio {
  last = quantities.last() else return ratio.whole(0)
  @total(quantities[..quantities.size - 1]).plus(@of_all(last))
}

// So many of this measure come to this size.
pub spec fn Sizes.come_to(self, amount: Fraction, measure: Measure, size: Ratio) -> Bool {
  opaque
  amount.value().times(ratio.whole(@of_one(measure))).equals(size)
}

pub spec fn Sizes.agree(self, a: Quantity, b: Quantity) -> Bool {
  opaque
  @of_all(a).equals(@of_all(b))
}

pub spec fn Sizes.converts(self, source: Measure, factor: Fraction, target: Measure) -> Bool {
  opaque
  factor.value().is_share(@of_one(source), @of_one(target))
}

pub spec fn Conversions.fit(self, sizes: Sizes) -> Bool {
  every link in @links { sizes.converts(link.source, link.factor, link.target) }
}

// One `source` is `factor` of `target` whatever the real sizes are, so it isn't a guess.
pub spec fn Conversions.imply(self, source: Measure, factor: Fraction, target: Measure) -> Bool {
  opaque
  every sizes: Sizes {
    if @fit(sizes) { sizes.converts(source, factor, target) }
  }
}

// Some chain of links leads from one to the other.
pub spec fn Conversions.connect(self, source: Measure, target: Measure) -> Bool {
  opaque
  any chain: Chain { @join(source, chain.measures, target) }
}

spec data Chain { measures: List<Measure> }

// The chain starts at `source`. Each measure has a link to the next, and the last to `target`.
spec fn Conversions.join(self, source: Measure, chain: [Measure], target: Measure) -> Bool {
  previous = chain.last() else return source == target
  @links.any(link => link.source == previous and link.target == target)
    and @join(source, chain[..chain.size - 1], previous)
}

pub fn Conversions.new() -> Conversions {
  claim every sizes: Sizes { result.fit(sizes) }

  Conversions { links: [] }
}

// Refuses a link that disagrees with the others, so every route gives the same factor.
pub fn Conversions.add(edit self, a: Quantity, b: Quantity) {
  require not a.amount.is_zero(), not b.amount.is_zero()

  // What's known grows by just what the line says, and it can be used in both directions.
  claim if succeeds {
    every sizes: Sizes { @fit(sizes) == ((old self).fit(sizes) and sizes.agree(a, b)) }
  }

  claim if succeeds {
    @connect(a.measure, b.measure) and @connect(b.measure, a.measure)
  }

  // A line between measures that already convert is only accepted if it repeats what's known.
  claim if succeeds and (old self).connect(a.measure, b.measure) {
    every sizes: Sizes {
      if (old self).fit(sizes) { sizes.agree(a, b) }
    }
  }

  // A line is only refused if it can't be true along with the others.
  claim if fails {
    identical(self, old self) and every sizes: Sizes { not (@fit(sizes) and sizes.agree(a, b)) }
  }

  factor = b.amount.over(a.amount)
  inverse = a.amount.over(b.amount)
  prove every sizes: Sizes {
    sizes.converts(a.measure, factor, b.measure) == sizes.agree(a, b)
      and sizes.converts(b.measure, inverse, a.measure) == sizes.agree(a, b)
  } by {
    factor_says_the_same(sizes, a, b, factor)
  }

  written = "{a.written} = {b.written}"
  route = @route(a.measure, b.measure)
  proof if route is some(known) {
    only_one_factor_fits(self, a.measure, known.factor, factor, b.measure)
  }

  if route is some(known) and not known.factor.equals(factor) {
    other = if a.measure == b.measure { "those units' sizes" } else { "the lines above it" }
    fail BadCell { message: "{written} disagrees with {other}" }
  }

  @links.push(Link { source: a.measure, target: b.measure, factor, written })
  @links.push(Link { source: b.measure, target: a.measure, factor: inverse, written })

  // Of two routes that are equally short, the order of the file's lines mustn't pick one.
  @links.sort_by(link => link.target.sort_key())
  prove every link in @links { @connect(link.source, link.target) } by {
    connects_itself(self, link.source)
    link_connects(self, link.source, link)
  }
}

pub fn Conversions.route(self, source: Measure, target: Measure) -> Route? {
  claim if result is some(route) { @imply(source, route.factor, target) }
  claim (result is not none) == @connect(source, target)

  routes = @routes_from(source)
  prove every chain: Chain {
    if @join(source, chain.measures, target) { routes.has(target) }
  } by {
    chains_stay_inside(self, routes, source, chain.measures, target)
  }

  routes.get(target)
}

// The caller has to know that there's a route.
pub fn Conversions.convert(self, quantity: Quantity, measure: Measure) -> Fraction {
  claim every sizes: Sizes {
    if @fit(sizes) { sizes.come_to(result, measure, sizes.of_all(quantity)) }
  }

  route = @route(quantity.measure, measure) else panic("the two measures convert")
  amount = quantity.amount.times(route.factor)
  proof amount_is_converted(self, quantity, route.factor, amount, measure)
  amount
}

pub fn Conversions.total(self, quantities: [Quantity], measure: Measure) -> Fraction {
  claim @is_total(quantities, result, measure)

  var total = Fraction.of(0)
  for at, quantity in quantities {
    amount = @convert(quantity, measure)
    next = total.plus(amount)
    proof total_grows(self, quantities, at, total, amount, next, measure)
    total = next
  }

  total
}

pub spec fn Conversions.is_total(
  self,
  quantities: [Quantity],
  total: Fraction,
  measure: Measure,
) -> Bool {
  opaque
  every sizes: Sizes {
    if @fit(sizes) { sizes.come_to(total, measure, sizes.total(quantities)) }
  }
}

// Returns the shortest route to each measure that can be reached, nearest first.
fn Conversions.routes_from(self, source: Measure) -> Map<Measure, Route> {
  claim every target, route in result { leads(self, source, route, target) }
  claim result.has(source)
  claim every link in @links {
    if result.has(link.source) { result.has(link.target) }
  }

  var routes = Map<Measure, Route>(), waiting = Deque<(Measure, Route)>()
  waiting.push_back((source, Route { factor: Fraction.of(1), through: [source] }))
  while waiting.pop_front() is some((measure, route)) {
    // Every route so far is right, and all that one link leads to is finished or waiting.
    invariant every target, known in routes { leads(self, source, known, target) }
    invariant every next in waiting.items() { leads(self, source, next.1, next.0) }
    invariant is_found(source, routes, waiting.items())
    invariant every link in @links {
      if routes.has(link.source) { is_found(link.target, routes, waiting.items()) }
    }

    if routes.has(measure) { continue }
    for at, link in @links {
      invariant source == measure or is_found(source, routes, waiting.items())
      invariant every i, each in @links {
        if routes.has(each.source) or (each.source == measure and i < at) {
          each.target == measure or is_found(each.target, routes, waiting.items())
        }
      }

      if link.source != measure { continue }
      longer = Route {
        factor: route.factor.times(link.factor),
        through: route.through + [link.target],
        links: route.links + [link.written],
      }

      proof one_link_further(self, source, route.factor, link, longer.factor)
      proof link_connects(self, source, link)
      waiting.push_back((link.target, longer))
    }

    routes[measure] = route
  }

  routes
}

// Says which link would join two measures that have no route between them.
pub fn Conversions.missing_link(self, bought: Measure, served: Measure) -> Text {
  match (@plainest(bought), @plainest(served)) {
    (:weight, :volume) | (:volume, :weight) => "a density (1 cup = ? g)"
    (:named(pack), other) => "a pack size (1 {pack} = ? {other.usual_unit()})"
    (other, :named(piece)) => "a piece size (1 {piece} = ? {other.usual_unit()})"
    (:count, other) | (other, _) => "a piece size (1 each = ? {other.usual_unit()})"
  }
}

// Returns a standard measure that this one converts to, or else the end of its chain of packs.
fn Conversions.plainest(self, measure: Measure) -> Measure {
  reached = @routes_from(measure).keys()
  reached.first_where(each => each is not :named(_))
    else reached.last()
    else panic("a measure reaches itself")
}

// What the chef has said about one ingredient's measures. A pack size (1 case = 12 lb), a density
// (1 cup = 216 g) and a piece weight (1 each = 50 g) are all links between two measures, and a
// conversion follows as many links as it needs.
import ./cells { BadCell, Quantity }
import ./fraction { Fraction }
import ./units { Measure }

// One `source` is `factor` of `target`.
type Link { source: Measure, target: Measure, factor: Fraction, written: Text }

pub type Conversions { links: List<Link> }

// One of the first measure is `factor` of the last. `through` includes them both, and `links` has
// the conversions between them as they were written.
pub data Route { factor: Fraction, through: List<Measure>, links: List<Text> = [] }

pub fn Conversions.new() -> Conversions { Conversions { links: [] } }

// Refuses a link that disagrees with the others, so every route gives the same factor.
pub fn Conversions.add(edit self, a: Quantity, b: Quantity) {
  require not a.amount.is_zero(), not b.amount.is_zero()

  factor = b.amount.over(a.amount)
  written = "{a.written} = {b.written}"
  if @route(a.measure, b.measure) is some(known) and not known.factor.equals(factor) {
    other = if a.measure == b.measure { "those units' sizes" } else { "the lines above it" }
    fail BadCell { message: "{written} disagrees with {other}" }
  }

  @links.push(Link { source: a.measure, target: b.measure, factor, written })
  @links.push(Link {
    source: b.measure,
    target: a.measure,
    factor: a.amount.over(b.amount),
    written,
  })
}

pub fn Conversions.route(self, source: Measure, target: Measure) -> Route? {
  @routes_from(source).get(target)
}

// Returns the shortest route to each measure that can be reached, nearest first.
fn Conversions.routes_from(self, source: Measure) -> Map<Measure, Route> {
  var routes = Map<Measure, Route>(), waiting = Deque<(Measure, Route)>()
  waiting.push_back((source, Route { factor: Fraction.of(1), through: [source] }))
  while waiting.pop_front() is some((measure, route)) {
    if routes.has(measure) { continue }
    for link in @links {
      if link.source != measure { continue }
      longer = Route {
        factor: route.factor.times(link.factor),
        through: route.through + [link.target],
        links: route.links + [link.written],
      }

      waiting.push_back((link.target, longer))
    }

    routes[measure] = route
  }

  routes
}

// Says which link would join two measures that have no route between them.
pub fn Conversions.missing_link(self, bought: Measure, served: Measure) -> Text {
  match (@plainest(bought), @plainest(served)) {
    (:weight, :volume) | (:volume, :weight) => "a density (1 cup = ? g)"
    (:named(pack), other) => "a pack size (1 {pack} = ? {other.usual_unit()})"
    (other, :named(piece)) => "a piece size (1 {piece} = ? {other.usual_unit()})"
    (:count, other) | (other, _) => "a piece size (1 each = ? {other.usual_unit()})"
  }
}

// Returns a standard measure that this one converts to, or else the end of its chain of packs.
fn Conversions.plainest(self, measure: Measure) -> Measure {
  reached = @routes_from(measure).keys()
  reached.first_where(each => each is not :named(_))
    else reached.last()
    else panic("a measure reaches itself")
}

// Follows each bought ingredient to the plate, through the preparations that both periods make.
part proofs/batches

import ./change { Change }
import ./costing { Gap, History, Usage }
import ./effects { Factors, Plate, product, rise }
import ./fraction { Fraction }
import ./pairing { Pairing }
import ./period { Key }
import ./preps { max_chain }
import ./ratio { Ratio, sum_of, whole }
import ./units { Measure }

// One preparation's ingredients, in the order of their names. `gaps` has any that can't be
// compared.
pub data Batch { pairings: List<Pairing>, gaps: List<Gap> }

// There's a batch for each preparation that both periods make, and can cost.
pub data Batches { by_prep: Map<Key, Batch> }

// Returns none for anything that's added, dropped or ever bought, since that's one ingredient.
pub fn Batches.behind(self, pairing: Pairing) -> read Batch? {
  :kept(both) = pairing else return none
  @by_prep.get(both.usage.after.key)
}

// A batch as one recipe sees it. That can differ by dish, since the size's measure does.
pub data OpenBatch { size: BatchSize, ingredients: List<History> }

// Steps into the batch that's behind an ingredient, if there is one.
pub fn Batches.open(self, prep: History) -> OpenBatch? {
  claim (result is not none) == (prep is :kept(usage, _) and @by_prep.has(usage.after.key))
  claim if result is some(opened) { @is_inside(opened, prep) }

  :kept(usage, measure) = prep else return none
  batch = try @by_prep.get(usage.after.key)
  size = BatchSize.of(usage, measure)
  OpenBatch { size, ingredients: batch.pairings.map(each => each.history(size.amount)) }
}

// A batch that's reached on the way in from the plate, and the preparation that it makes.
pub data Visit { prep: Change<Usage>, measure: Measure, batch: OpenBatch, is_on_plate: Bool }

// Returns each batch behind one of the plate's ingredients, a level at a time.
pub fn Batches.visits(self, served: History) -> List<Visit> {
  var seen = Set<(Key, Measure)>()
  first = @visit(served, edit seen, is_on_plate: true) else return []
  var visits: List<Visit> = [first], at = 0
  while at < visits.size {
    inside = visits[at].batch.ingredients.filter_map(inner => @visit(inner, edit seen))
    visits.append(inside)
    at += 1
  }

  visits
}

// A batch that several routes lead to is visited once for each measure that it's compared in.
fn Batches.visit(
  self,
  history: History,
  edit seen: Set<(Key, Measure)>,
  is_on_plate: Bool = false,
) -> Visit? {
  :kept(prep, measure) = history else return none
  if not (@by_prep.has(prep.after.key) and seen.add((prep.after.key, measure))) { return none }
  Visit { prep, measure, batch: try @open(history), is_on_plate }
}

// Returns what can't be compared inside these ingredients, which head chains of at most `levels`.
pub fn Batches.gaps_behind(self, pairings: [Pairing], levels: Size) -> List<Gap> {
  claim result.is_empty() == every pairing in pairings { @is_clear(pairing, levels) }

  var gaps = List<Gap>()
  for pairing in pairings {
    batch = @behind(pairing) else continue
    inside = batch.gaps + @gaps_behind(batch.pairings, levels - 1)
    gaps += inside.map(gap => gap.inside(pairing.name()))
  }

  gaps
}

// Returns false if all that's bought for this ingredient, which is in both periods' recipes, was
// added or dropped.
pub fn Batches.has_kept_route(self, ingredient: Key) -> Bool {
  batch = @by_prep.get(ingredient) else return true
  batch.pairings.any(inner => inner is :kept(both) and @has_kept_route(both.usage.after.key))
}

// The routes are in the order of their names, from the plate inward.
pub fn Batches.plate(self, histories: [History]) -> Plate {
  claim @is_plate_of(result, histories)

  var plate = Plate.new()
  for at, history in histories {
    invariant @is_plate_of(plate, histories[..at])

    own = history.factors()
    routes = @routes(history, own, max_chain)
    spec (earlier, added) = (plate, routes)
    plate.add_ingredient(routes)
    proof plate_grows(self, earlier, added, plate, histories[..at], history, own)
  }

  plate
}

// `served` is this ingredient's factors for one plate.
fn Batches.routes(self, history: History, served: Factors, levels: Size) -> List<Factors> {
  proved require has_price_of(served, history)
  claim @are_routes(result, history, served, levels)

  batch = @open(history) else {
    proof one_route(self, history, served, levels)
    return [served]
  }

  OpenBatch { size, ingredients } = batch
  below: Size = levels - 1
  var routes = List<Factors>()
  for at, inner in ingredients {
    invariant @are_inner_routes(routes, ingredients[..at], size, served, below)

    own = inner.factors()
    share = size.share(served, own, inner is :kept(_, _))
    more = @routes(inner, share, below)
    proof routes_grow(self, routes, more, ingredients[..at], inner, own, size, served, share, below)
    routes.append(more)
  }

  proof routes_are_complete(self, routes, history, batch, served, levels)
  routes
}

// `amount` is in the measure that the preparation is compared in.
pub data BatchSize { amount: Change<Fraction>, is_resized: Bool }
  where not amount.before.is_zero(), not amount.after.is_zero()

// A batch was resized if `makes` changed, or if a conversion changed what it comes to.
fn BatchSize.of(prep: Change<Usage>, measure: Measure) -> BatchSize {
  claim result.is_of(prep, measure)

  (was, now) = (prep.before.supply.per, prep.after.supply.per)
  is_rewritten = was.measure != now.measure or not was.amount.equals(now.amount)
  amount = Change { before: prep.before.size_in(measure), after: prep.after.size_in(measure) }
  BatchSize { amount, is_resized: is_rewritten or not amount.before.equals(amount.after) }
}

// How much of an ingredient goes into each unit that's made.
pub fn BatchSize.per_unit(self, in_batch: Change<Fraction>) -> Change<Fraction> {
  claim every when: When {
    when.of(result).times(when.of(@amount)).equals(when.of(in_batch))
  }

  Change { before: in_batch.before.over(@amount.before), after: in_batch.after.over(@amount.after) }
}

// Turns an ingredient's factors for one batch into those for one plate, given the preparation's.
fn BatchSize.share(self, prep: Factors, inner: Factors, is_kept: Bool) -> Factors {
  claim @is_share(result, prep, inner, is_kept)

  per_unit = @per_unit(inner.portion)
  var (trim, portion) = (inner.bought_per_served, prep.portion)
  if not is_kept {  // What's added or dropped is all portion, whatever else happened to its batch.
    portion = times(times(portion, prep.bought_per_served), per_unit)
  } else if @is_resized {
    trim = times(times(trim, prep.bought_per_served), per_unit)
  } else {
    trim = times(trim, prep.bought_per_served)
    portion = times(portion, per_unit)
  }

  proof steps_alike(inner.portion, @amount, per_unit)
  shared = Factors { price: inner.price, bought_per_served: trim, portion }
  prove every when: When { @is_scaled(shared, prep, inner, when) } by {
    factors_regroup(
      when.of(prep.bought_per_served),
      when.of(prep.portion),
      when.of(inner.bought_per_served),
      when.of(per_unit),
    )
    scale_is_exact(
      when.bought(shared),
      when.bought(prep),
      when.of(inner.bought_per_served),
      when.of(per_unit),
      when.of(inner.portion),
      when.of(@amount),
    )
  }

  shared
}

fn times(a: Change<Fraction>, b: Change<Fraction>) -> Change<Fraction> {
  claim every when: When { when.of(result) == when.of(a).times(when.of(b)) }
  claim if rise(a) == 0 and rise(b) == 0 { rise(result) == 0 }

  Change { before: a.before.times(b.before), after: a.after.times(b.after) }
}

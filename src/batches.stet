// Follows each bought ingredient to the plate, through the preparations that both periods make.
import ./change { Change }
import ./costing { Gap, History, Usage }
import ./effects { Factors, Plate }
import ./fraction { Fraction }
import ./period { Key }
import ./units { Measure }

// One preparation's ingredients, in the order of their names. `gaps` has any that can't be
// compared.
pub data Batch { histories: List<History>, gaps: List<Gap> }

// There's a batch for each preparation that both periods make, and can cost.
pub data Batches { by_prep: Map<Key, Batch> }

// Returns none for anything that's added, dropped or ever bought, since that's one ingredient.
pub fn Batches.behind(self, history: History) -> read Batch? {
  :kept(usage, _) = history else return none
  @by_prep.get(usage.after.key)
}

// Returns what can't be compared inside these ingredients, at any depth.
pub fn Batches.gaps_behind(self, histories: [History]) -> List<Gap> {
  var gaps = List<Gap>()
  for history in histories {
    batch = @behind(history) else continue
    gaps += (batch.gaps + @gaps_behind(batch.histories)).map(gap => gap.inside(history.name()))
  }

  gaps
}

// Returns false if all that's bought for this ingredient was added or dropped.
pub fn Batches.has_kept_route(self, history: History) -> Bool {
  batch = @behind(history) else return history is :kept(_, _)
  batch.histories.any(inner => @has_kept_route(inner))
}

// The routes are in the order of their names, from the plate inward.
pub fn Batches.plate(self, histories: [History]) -> Plate {
  var plate = Plate.new()
  for history in histories { plate.add_ingredient(@routes(history, history.factors())) }
  plate
}

// `served` is this ingredient's factors for one plate.
fn Batches.routes(self, history: History, take served: Factors) -> List<Factors> {
  batch = @behind(history) else return [served]
  size = BatchSize.of(history)
  var routes = List<Factors>()
  for inner in batch.histories {
    routes.append(@routes(inner, size.share(served, inner.factors(), inner is :kept(_, _))))
  }

  routes
}

// `amount` is in the measure that the preparation is compared in.
pub data BatchSize { amount: Change<Fraction>, is_resized: Bool }

// It's `makes` itself that says whether a batch was resized, and not its conversions.
pub fn BatchSize.of(prep: History) -> BatchSize {
  :kept(usage, measure) = prep else panic("only a preparation that's kept has a batch")
  (was, now) = (usage.before.supply.per, usage.after.supply.per)
  BatchSize {
    amount: usage.map(each => each.size_in(measure)),
    is_resized: was.measure != now.measure or not was.amount.equals(now.amount),
  }
}

// How much of an ingredient goes into each unit that's made.
pub fn BatchSize.per_unit(self, in_batch: Change<Fraction>) -> Change<Fraction> {
  Change { before: in_batch.before.over(@amount.before), after: in_batch.after.over(@amount.after) }
}

// Turns an ingredient's factors for one batch into those for one plate, given the preparation's.
fn BatchSize.share(self, prep: Factors, inner: Factors, is_kept: Bool) -> Factors {
  per_unit = @per_unit(inner.portion)
  if not is_kept {  // What's added or dropped is all portion, whatever else happened to its batch.
    return Factors {
      ..inner,
      portion: times(times(prep.bought_per_served, prep.portion), per_unit),
    }
  }

  trim = times(prep.bought_per_served, inner.bought_per_served)
  if @is_resized {
    Factors { price: inner.price, bought_per_served: times(trim, per_unit), portion: prep.portion }
  } else {
    Factors { price: inner.price, bought_per_served: trim, portion: times(prep.portion, per_unit) }
  }
}

fn times(a: Change<Fraction>, b: Change<Fraction>) -> Change<Fraction> {
  Change { before: a.before.times(b.before), after: a.after.times(b.after) }
}

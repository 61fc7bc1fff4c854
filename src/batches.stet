// Looks inside the preparations that both periods make.
import ./costing { Gap, History }
import ./period { Key }

// One preparation's ingredients, in the order of their names. `gaps` has any that can't be
// compared.
pub data Batch { histories: List<History>, gaps: List<Gap> }

// There's a batch for each preparation that both periods make, and can cost.
pub data Batches { by_prep: Map<Key, Batch> }

// Returns none for anything that's added, dropped or ever bought, since that's one ingredient.
pub fn Batches.behind(self, history: History) -> read Batch? {
  :kept(usage, _) = history else return none
  @by_prep.get(usage.after.key)
}

// Returns what can't be compared inside these ingredients, at any depth.
pub fn Batches.gaps_behind(self, histories: [History]) -> List<Gap> {
  var gaps = List<Gap>()
  for history in histories {
    batch = @behind(history) else continue
    gaps += (batch.gaps + @gaps_behind(batch.histories)).map(gap => gap.inside(history.name()))
  }

  gaps
}

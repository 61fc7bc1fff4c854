// An ingredient's lines in two periods' recipes, before there's a measure to compare them in.
import ./change { Change }
import ./common_measure { Comparable }
import ./costing { History, Usage }
import ./fraction { Fraction }

pub type Pairing = added(Usage) | dropped(Usage) | kept(Comparable)

pub spec fn Pairing.before(self) -> Usage? {
  match self {
    :added(_) => none
    :dropped(usage) => usage
    :kept(both) => both.usage.before
  }
}

pub spec fn Pairing.after(self) -> Usage? {
  match self {
    :added(usage) => usage
    :dropped(_) => none
    :kept(both) => both.usage.after
  }
}

pub fn Pairing.name(self) -> Text {
  match self {
    :added(usage) | :dropped(usage) => usage.name
    :kept(both) => both.usage.after.name
  }
}

// Chooses its measure, for a recipe that makes this much.
pub fn Pairing.history(self, made: Change<Fraction>) -> History {
  claim result.before() == @before() and result.after() == @after()

  match self {
    :added(usage) => :added(usage)
    :dropped(usage) => :dropped(usage)
    :kept(both) => :kept(both.usage, both.measure(made))
  }
}

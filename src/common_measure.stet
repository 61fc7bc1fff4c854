// Chooses the one measure that an ingredient's two periods are compared in.
//
// The choice never changes a margin, but it decides the blame if a conversion changed. One between
// the purchase and this measure counts as price, and one between this measure and the plate counts
// as portion. The rule's five steps follow in order, with the numbers that they have in NOTES.md.
part proofs/common_measure

import ./change { Change }
import ./costing { Gap, Usage }
import ./fraction { Fraction }
import ./period { Sheet }
import ./units { Measure }

const sizes: List<Measure> = [:weight, :volume]

// An ingredient's two periods, which have a measure in common. Only step 1 depends on how much the
// recipe makes, so the other steps' answer is worked out once, however many routes lead here.
pub type Comparable { pub readonly usage: Change<Usage>, best_ranked: Measure }

pub fn Comparable.of(take usage: Change<Usage>) -> Comparable {
  claim succeeds == are_comparable(usage.before, usage.after)
  claim if succeeds { result.usage == usage }

  best_ranked = first_shared(usage) else {
    link = usage.after.conversions.missing_link(usage.after.served_in(), usage.before.served_in())
    file = Sheet.conversions.file_name
    fail Gap { name: usage.after.name, need: "{link} in {file}, to compare its two portions" }
  }

  Comparable { usage, best_ranked }
}

// The measure to compare in, for a recipe that makes this much.
pub fn Comparable.measure(self, made: Change<Fraction>) -> Measure {
  size_of_new_items(@usage, made) else @best_ranked
}

// 1. A pot or a bottle may have changed size, so a new number of them goes by what they hold. That
// isn't needed for what's always bought by volume, where it would blame a density that isn't used.
fn size_of_new_items(usage: Change<Usage>, made: Change<Fraction>) -> Measure? {
  pack = packs(usage)
  is_needed = (pack.before != :volume or pack.after != :volume)
    and served_in(usage).any(each => is_recounted(usage, each, made))
  if is_needed { sizes.first_where(each => both_reach(usage, each)) } else { none }
}

// Otherwise it's the first of the ranked measures that both periods convert to.
fn first_shared(usage: Change<Usage>) -> Measure? {
  claim if result is some(measure) { is_common_measure(usage.before, usage.after, measure) }
  claim if result is none { not are_comparable(usage.before, usage.after) }

  ranked(usage).first_where(each => both_reach(usage, each))
}

fn ranked(usage: Change<Usage>) -> List<Measure> {
  claim every measure: Measure {
    result.has(measure) == is_candidate(usage.before, usage.after, measure)
  }

  // They're sorted, so that neither the order of the lines nor that of the periods can decide.
  served = served_in(usage).sorted_by(each => each.sort_key())
  prove every measure in served { is_candidate(usage.before, usage.after, measure) }
  own = served.filter(each => each is :named(_))
  standard: List<Measure> = [:weight, :volume, :count]
  known = standard.filter(each => says_pack_size(usage, each))

  // 2. One in which the pack kept its size, so as not to blame the supplier for how it's cut. Only
  // the first that's known counts, since a lighter case of as many items is smaller.
  steady = keeping_pack_size(usage, known.first_items(1))

  // 3. One that the costing uses anyway, so as not to blame a conversion that it doesn't.
  used = passed_through(usage, known) + standard.filter(each => served.has(each))

  // 4. The chef's own units, for the same two reasons, and then by name.
  best_own = keeping_pack_size(usage, own) + passed_through(usage, own) + own
  preferred = steady + used + best_own
  prove every measure in preferred { served.has(measure) or standard.has(measure) }

  // 5. Last, any standard measure.
  preferred + standard
}

// The recipe asks for another number of this item for each unit made, and hasn't just written the
// same number in another unit.
fn is_recounted(usage: Change<Usage>, item: Measure, made: Change<Fraction>) -> Bool {
  item.is_item()
    and not keeps_step(usage.map(each => written_in(each, item)), made)
    and both_reach(usage, item)
    and not keeps_step(usage.map(each => each.portion_in(item)), made)
}

fn keeps_step(amount: Change<Fraction>, made: Change<Fraction>) -> Bool {
  amount.before.times(made.after).equals(amount.after.times(made.before))
}

// Adds up just the portions that are written in this measure.
fn written_in(usage: Usage, measure: Measure) -> Fraction {
  Fraction.sum(usage.portions.filter(each => each.measure == measure).map(each => each.amount))
}

// Both periods say how big the pack is in this measure. A count doesn't say that if its items have
// a size and aren't served, since an each is then like a loaf, which may have shrunk.
fn says_pack_size(usage: Change<Usage>, measure: Measure) -> Bool {
  both_reach(usage, measure)
    and not (measure == :count and is_each_a_pack(usage.before) and is_each_a_pack(usage.after))
}

fn is_each_a_pack(usage: Usage) -> Bool {
  usage.portions.all(each => each.measure != :count) and sizes.any(each => usage.reaches(each))
}

// A pack kept its size if each word for it that both periods know means what it did, or if the new
// pack is the old one by another name.
fn keeping_pack_size(usage: Change<Usage>, measures: [Measure]) -> List<Measure> {
  claim every measure in result { measures.has(measure) }

  Change { before: was, after: now } = packs(usage)
  measures.filter(measure => {
    by_word = [was, now].filter_map(pack => are_same_size(usage, pack, pack, measure))
    (by_word.has(true) and not by_word.has(false))
      or (may_be_renamed(usage) and are_same_size(usage, was, now, measure) == true)
  })
}

// Compares the earlier period's `was` with the later one's `now`, if both convert to the measure.
fn are_same_size(usage: Change<Usage>, was: Measure, now: Measure, measure: Measure) -> Bool? {
  before = try usage.before.conversions.route(was, measure)
  after = try usage.after.conversions.route(now, measure)
  before.factor.equals(after.factor)
}

// A batch that both periods make can't be, since a move to another measure resizes it.
fn may_be_renamed(usage: Change<Usage>) -> Bool {
  Change { before: was, after: now } = packs(usage)
  is_batch = usage.before.supply.is_made and usage.after.supply.is_made
  was != now and was.is_item() and now.is_item() and not is_batch
}

fn passed_through(usage: Change<Usage>, measures: [Measure]) -> List<Measure> {
  claim every measure in result { measures.has(measure) }

  measures.filter(each => usage.before.passes(each) and usage.after.passes(each))
}

// The pack is the measure that's bought, or that a batch is made in.
fn packs(usage: Change<Usage>) -> Change<Measure> { usage.map(each => each.supply.per.measure) }

fn served_in(usage: Change<Usage>) -> List<Measure> {
  usage.before.portions.map(each => each.measure) + usage.after.portions.map(each => each.measure)
}

fn both_reach(usage: Change<Usage>, measure: Measure) -> Bool {
  usage.before.reaches(measure) and usage.after.reaches(measure)
}

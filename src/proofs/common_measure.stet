// What the claims in common_measure.stet mean.
part of common_measure

// A pack that's only bought won't do, since nothing says that it's the same size in both periods.
spec fn is_candidate(before: Usage, after: Usage, measure: Measure) -> Bool {
  measure is not :named(_)
    or (before.portions + after.portions).any(portion => portion.measure == measure)
}

spec fn is_common_measure(before: Usage, after: Usage, measure: Measure) -> Bool {
  is_candidate(before, after, measure)
    and before.conversions.connect(before.supply.per.measure, measure)
    and after.conversions.connect(after.supply.per.measure, measure)
}

pub spec fn are_comparable(before: Usage, after: Usage) -> Bool {
  opaque
  any measure: Measure { is_common_measure(before, after, measure) }
}

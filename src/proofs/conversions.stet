// The lemmas behind the claims in conversions.stet.
part of conversions

spec fn leads(known: Conversions, source: Measure, route: Route, target: Measure) -> Bool {
  known.imply(source, route.factor, target) and known.connect(source, target)
}

spec fn is_found(
  measure: Measure,
  routes: Map<Measure, Route>,
  waiting: [(Measure, Route)],
) -> Bool {
  routes.has(measure) or waiting.any(next => next.0 == measure)
}

proof fn one_link_further(
  known: Conversions,
  source: Measure,
  factor: Fraction,
  link: Link,
  longer: Fraction,
) {
  require known.imply(source, factor, link.source), known.links.has(link)
  require longer.value().equals(factor.value().times(link.factor.value()))
  claim known.imply(source, longer, link.target)

  prove every sizes: Sizes {
    if known.fit(sizes) { sizes.converts(source, longer, link.target) }
  } by {
    ratio.shares_chain(
      factor.value(),
      link.factor.value(),
      longer.value(),
      sizes.of_one(source),
      sizes.of_one(link.source),
      sizes.of_one(link.target),
    )
  }
}

proof fn chains_stay_inside(
  known: Conversions,
  routes: Map<Measure, Route>,
  source: Measure,
  chain: [Measure],
  target: Measure,
) {
  require routes.has(source)
  require every link in known.links {
    if routes.has(link.source) { routes.has(link.target) }
  }

  claim if known.join(source, chain, target) { routes.has(target) }

  if chain.last() is some(previous) {
    chains_stay_inside(known, routes, source, chain[..chain.size - 1], previous)
  }
}

proof fn connects_itself(known: Conversions, measure: Measure) {
  claim known.connect(measure, measure)
}

proof fn chain_connects(known: Conversions, source: Measure, chain: Chain, target: Measure) {
  require known.join(source, chain.measures, target)
  claim known.connect(source, target)
}

proof fn link_connects(known: Conversions, source: Measure, link: Link) {
  require known.connect(source, link.source), known.links.has(link)
  claim known.connect(source, link.target)

  prove every chain: Chain {
    if known.join(source, chain.measures, link.source) { known.connect(source, link.target) }
  } by {
    chain_connects(known, source, Chain { measures: chain.measures + [link.source] }, link.target)
  }
}

// A line is true just when the factor that's worked out from it is right.
proof fn factor_says_the_same(sizes: Sizes, a: Quantity, b: Quantity, factor: Fraction) {
  require a.amount.value().top > 0, factor.value().times(a.amount.value()).equals(b.amount.value())
  claim sizes.converts(a.measure, factor, b.measure) == sizes.of_all(a).equals(sizes.of_all(b))

  (x, y) = (a.amount.value(), b.amount.value())
  quotient = Ratio { top: y.top * x.bottom, bottom: y.bottom * x.top }
  ratio.equals_share_alike(
    factor.value(),
    quotient,
    sizes.of_one(a.measure),
    sizes.of_one(b.measure),
  )
}

proof fn only_one_factor_fits(
  known: Conversions,
  source: Measure,
  factor: Fraction,
  other: Fraction,
  target: Measure,
) {
  require known.imply(source, factor, target)
  claim every sizes: Sizes {
    if known.fit(sizes) {
      sizes.converts(source, other, target) == factor.value().equals(other.value())
    }
  } by {
    ratio.same_share(factor.value(), other.value(), sizes.of_one(source), sizes.of_one(target))
  }
}

proof fn amount_is_converted(
  known: Conversions,
  quantity: Quantity,
  factor: Fraction,
  amount: Fraction,
  measure: Measure,
) {
  require known.imply(quantity.measure, factor, measure)
  require amount.value().equals(quantity.amount.value().times(factor.value()))
  claim every sizes: Sizes {
    if known.fit(sizes) { sizes.come_to(amount, measure, sizes.of_all(quantity)) }
  } by {
    ratio.share_rescales(
      quantity.amount.value(),
      factor.value(),
      amount.value(),
      sizes.of_one(quantity.measure),
      sizes.of_one(measure),
    )
  }
}

proof fn total_grows(
  known: Conversions,
  quantities: [Quantity],
  at: Int,
  total: Fraction,
  amount: Fraction,
  next: Fraction,
  measure: Measure,
) {
  require 0 <= at < quantities.size, known.is_total(quantities[..at], total, measure)
  require every sizes: Sizes {
    if known.fit(sizes) { sizes.come_to(amount, measure, sizes.of_all(quantities[at])) }
  }

  require next.value().equals(total.value().plus(amount.value()))
  claim known.is_total(quantities[..at + 1], next, measure)

  prove every sizes: Sizes {
    if known.fit(sizes) {
      sizes.come_to(next, measure, sizes.total(quantities[..at + 1]))
    }
  } by {
    ratio.times_distributes(
      total.value(),
      amount.value(),
      next.value(),
      ratio.whole(sizes.of_one(measure)),
      sizes.total(quantities[..at]),
      sizes.of_all(quantities[at]),
    )
  }
}

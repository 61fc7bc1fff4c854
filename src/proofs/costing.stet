// The lemmas behind the claims in costing.stet.
part of costing

// `price` is to the supplier's price as one `measure` is to the purchase.
spec fn is_price_of(usage: Usage, measure: Measure, price: Fraction) -> Bool {
  opaque
  every sizes: Sizes {
    if usage.conversions.fit(sizes) {
      price.value()
        .times(sizes.of_all(usage.supply.per))
        .equals(usage.supply.price.value().times(whole(sizes.of_one(measure))))
    }
  }
}

proof fn price_is_converted(usage: Usage, measure: Measure, bought: Fraction, price: Fraction) {
  require every sizes: Sizes {
    if usage.conversions.fit(sizes) {
      sizes.come_to(bought, measure, sizes.of_all(usage.supply.per))
    }
  }

  require price.value().times(bought.value()).equals(usage.supply.price.value())
  claim is_price_of(usage, measure, price)

  paid = usage.supply.price.value()
  prove every sizes: Sizes {
    if usage.conversions.fit(sizes) {
      price.value()
        .times(sizes.of_all(usage.supply.per))
        .equals(paid.times(whole(sizes.of_one(measure))))
    }
  } by {
    price_rescales(
      price.value(),
      bought.value(),
      paid,
      whole(sizes.of_one(measure)),
      sizes.of_all(usage.supply.per),
    )
  }
}

proof fn price_rescales(price: Ratio, bought: Ratio, paid: Ratio, unit: Ratio, size: Ratio) {
  require price.times(bought).equals(paid), bought.times(unit).equals(size)
  claim price.times(size).equals(paid.times(unit))

  ratio.equals_combine(price, price, size, bought.times(unit))
}

proof fn measure_cancels(
  usage: Usage,
  measure: Measure,
  price: Fraction,
  trim: Fraction,
  portion: Fraction,
) {
  require usage.has_factors(measure, price, trim, portion)
  claim is_cost_of(usage, product(price, trim, portion))

  prove every sizes: Sizes {
    if usage.conversions.fit(sizes) { product(price, trim, portion).equals(usage.true_cost(sizes)) }
  } by {
    unit_cancels(
      price.value(),
      trim.value(),
      portion.value(),
      whole(sizes.of_one(measure)),
      usage.supply.price.value(),
      sizes.of_all(usage.supply.per),
      usage.supply.trim_yield.value(),
      sizes.total(usage.portions),
    )
  }
}

proof fn unit_cancels(
  price: Ratio,
  trim: Ratio,
  portion: Ratio,
  unit: Ratio,
  paid: Ratio,
  bought: Ratio,
  usable: Ratio,
  served: Ratio,
) {
  require bought.top > 0, usable.top > 0
  require price.times(bought).equals(paid.times(unit))
  require trim.times(usable).equals(whole(1)), portion.times(unit).equals(served)
  claim price.times(trim).times(portion).equals(served.over(usable).over(bought).times(paid))

  spent = price.times(bought).times(portion)
  ratio.equals_chain(spent, paid.times(unit).times(portion), paid.times(served))
}

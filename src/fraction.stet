// Exact arithmetic for prices, portions and yields. The numbers have no size limit, so nothing is
// rounded until a result is turned into cents.
import big { Nat }
import ./ratio { Ratio, sum_of }

// A number that's 0 or more. It isn't kept in lowest terms, so compare with `equals` and not `==`.
pub data Fraction { numerator: Nat, denominator: Nat } where not denominator.is_zero()

pub spec fn Fraction.value(self) -> Ratio {
  Ratio { top: @numerator.value(), bottom: @denominator.value() }
}

pub fn Fraction.of(numerator: u64, denominator: u64 = 1) -> Fraction {
  require denominator > 0
  claim result.value().is_share(numerator, denominator)

  Fraction { numerator: Nat.from_u64(numerator), denominator: Nat.from_u64(denominator) }
}

// Reads digits with an optional decimal point, such as 12, 0.75 or .5.
pub fn Fraction.read(text: Str) -> Fraction? {
  (whole, after_point) = text.cut('.')
  places = after_point else ""
  Fraction {
    numerator: try Nat.parse_decimal("{whole}{places}", text.size),
    denominator: Nat.from_u64(10).pow(places.size),
  }
}

pub fn Fraction.is_zero(self) -> Bool {
  claim result == (@value().top == 0)

  @numerator.is_zero()
}

pub fn Fraction.is_at_most(self, other: Fraction) -> Bool {
  claim result
    == (@numerator.value() * other.denominator.value()
      <= other.numerator.value() * @denominator.value())

  @numerator.mul(other.denominator).compare(other.numerator.mul(@denominator)) <= 0
}

pub fn Fraction.equals(self, other: Fraction) -> Bool {
  claim result == @value().equals(other.value())

  @is_at_most(other) and other.is_at_most(self)
}

pub fn Fraction.plus(self, other: Fraction) -> Fraction {
  claim result.value().equals(@value().plus(other.value()))

  Fraction {
    numerator: @numerator.mul(other.denominator).add(other.numerator.mul(@denominator)),
    denominator: @denominator.mul(other.denominator),
  }
}

// Adds them over their least common denominator, since `plus` would multiply all the denominators.
pub fn Fraction.sum(terms: [Fraction]) -> Fraction {
  claim result.value().equals(sum_of(terms.map(term => term.value())))

  var denominator = Nat.from_u64(1), numerator = Nat.zero()
  for term in terms { denominator = term.common_denominator(denominator) }

  spec values = terms.map(term => term.value())
  for at, term in terms {
    invariant sum_of(values[..at]).is_share(numerator.value(), denominator.value())

    scaled = term.numerator_over(denominator)
    proof ratio.shares_add(
      sum_of(values[..at]),
      numerator.value(),
      values[at],
      scaled.value(),
      denominator.value(),
    )
    numerator = numerator.add(scaled)
  }

  Fraction { numerator, denominator }
}

pub fn Fraction.times(self, other: Fraction) -> Fraction {
  claim result.value().equals(@value().times(other.value()))

  Fraction {
    numerator: @numerator.mul(other.numerator),
    denominator: @denominator.mul(other.denominator),
  }
}

pub fn Fraction.over(self, divisor: Fraction) -> Fraction {
  require not divisor.is_zero()
  claim result.value().times(divisor.value()).equals(@value())

  @times(Fraction { numerator: divisor.denominator, denominator: divisor.numerator })
}

// Returns none if the number isn't whole.
pub fn Fraction.to_whole(self) -> Nat? {
  claim if result is some(whole) { whole.value() * @denominator.value() == @numerator.value() }
  claim (result is none) == (@numerator.value() % @denominator.value() != 0)

  division = try @numerator.div_rem(@denominator)
  if division.remainder.is_zero() { division.quotient } else { none }
}

// Returns the least multiple of `other` that the denominator divides.
pub fn Fraction.common_denominator(self, other: Nat) -> Nat {
  claim if other.value() > 0 { result.value() > 0 }

  missing = Fraction { numerator: @denominator, denominator: @denominator.gcd(other) }.to_whole()
    else panic("a common divisor divides the denominator")
  other.mul(missing)
}

// Rewrites the fraction over a multiple of its denominator.
pub fn Fraction.numerator_over(self, denominator: Nat) -> Nat {
  claim result.value() * @denominator.value() == @numerator.value() * denominator.value()

  Fraction { numerator: @numerator.mul(denominator), denominator: @denominator }.to_whole()
    else panic("the new denominator is a multiple of the old one")
}

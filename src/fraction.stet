// Exact fractions of any size.

import big { Integer }

pub type Positive = Integer where it.sign() > 0

// Every Fraction that the package returns is in lowest terms, so == compares their values.
pub data Fraction { numerator: Integer, denominator: Positive }

pub fn Fraction.new(numerator: Integer, denominator: Positive) -> Fraction {
  claim result.numerator.value() * denominator.value()
    == numerator.value() * result.denominator.value()

  common = gcd(numerator, denominator)
  Fraction {
    numerator: divide_exactly(numerator, common),
    denominator: divide_exactly(denominator, common),
  }
}

// Returns none if the fraction isn't a whole number, or doesn't fit in an Int.
pub fn Fraction.to_int(self) -> Int? {
  claim if result is some(whole) { whole * @denominator.value() == @numerator.value() }
  claim if result is none {
    every whole: Int { whole * @denominator.value() != @numerator.value() }
  }

  division = @numerator.div_rem_truncated(@denominator) else panic("a denominator is positive")
  if division.remainder.is_zero() { division.quotient.to_int() } else { none }
}

// The difference isn't put in lowest terms.
internal fn Fraction.minus(self, other: Fraction) -> Fraction {
  Fraction {
    numerator: @numerator.mul(other.denominator).sub(other.numerator.mul(@denominator)),
    denominator: @denominator.mul(other.denominator),
  }
}

Fraction is Shown {
  fn text(self) -> Text {
    if @denominator.to_int() == 1 { "{@numerator}" } else { "{@numerator}/{@denominator}" }
  }
}

pub fn gcd(a: Integer, b: Integer) -> Integer { a.magnitude.gcd(b.magnitude).to_integer() }

pub fn divide_exactly(number: Integer, divisor: Integer) -> Integer {
  claim result.value() * divisor.value() == number.value()

  division = number.div_rem_truncated(divisor) else panic("the divisor isn't 0")
  if not division.remainder.is_zero() { panic("the divisor is a factor of the number") }
  division.quotient
}

// Returns the least whole number that isn't below the fraction.
pub fn round_up(fraction: Fraction) -> Integer {
  claim (result.value() - 1) * fraction.denominator.value()
    < fraction.numerator.value()
    <= result.value() * fraction.denominator.value()

  division =
    fraction.numerator.div_rem_floor(fraction.denominator) else panic("a denominator is positive")
  if division.remainder.is_zero() { division.quotient } else { division.quotient.add_int(1) }
}

// This is only fit to guide a search.
pub fn rough(fraction: Fraction) -> F64 {
  fraction.numerator.divide_to_float(fraction.denominator) else F64.infinity()
}

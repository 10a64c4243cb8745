// Exact fractions of any size.
import big { Integer, Nat }
import decimal
import ./ratio { Ratio, ratio }

// It's always in its lowest terms, so `==` compares values.
pub type Fraction { numerator: Integer, pub readonly denominator: Nat }
  claim @denominator.value() > 0

pub spec fn Fraction.value(self) -> Ratio {
  // This lets the lemmas about ratios apply where a fraction stands for itself.
  claim result.equals(result)

  ratio(@numerator.value(), @denominator.value())
}

pub Fraction is Shown {
  fn text(self) -> Text {
    if @is_whole() { "{@numerator}" } else { "{@numerator}/{@denominator}" }
  }
}

// The library's gcd isn't proved, so this checks that nothing is left over.
fn divided(dividend: Nat, divisor: Nat) -> Nat {
  claim divisor.value() > 0 and result.value() * divisor.value() == dividend.value()

  division = dividend.div_rem(divisor) else panic("a denominator is never 0")
  if not division.remainder.is_zero() { panic("a common divisor leaves no remainder") }
  division.quotient
}

fn reduced(numerator: Integer, denominator: Nat) -> Fraction {
  proved require denominator.value() > 0

  claim result.value().equals(ratio(numerator.value(), denominator.value()))

  common = numerator.magnitude.gcd(denominator)
  magnitude = divided(numerator.magnitude, common)
  Fraction {
    numerator: Integer.from_sign_and_magnitude(numerator.negative, magnitude),
    denominator: divided(denominator, common),
  }
}

pub fn Fraction.new(numerator: i128, denominator: i128 = 1) -> Fraction {
  require denominator > 0

  claim result.value().equals(ratio(numerator, denominator))

  reduced(Integer.from_i128(numerator), Integer.from_i128(denominator).magnitude)
}

// Reads a decimal number, such as -12.5 or 1e-3.
pub fn Fraction.read(text: Str) -> Fraction? {
  written = try decimal.split(text)
  exponent = written.scale()
  if exponent.abs() > big.max_decimal_digits { return none }
  digits =
    Integer.from_sign_and_magnitude(written.is_negative, try Nat.parse_decimal(written.digits()))

  ten = Nat.from_u64(10)
  reduced(digits.mul(ten.pow(max(exponent, 0)).to_integer()), ten.pow(max(-exponent, 0)))
}

pub fn Fraction.sign(self) -> Int {
  claim result == @value().top.sign()

  @numerator.sign()
}

pub fn Fraction.is_whole(self) -> Bool { @denominator == Nat.from_u64(1) }

pub fn Fraction.mul(self, other: Fraction) -> Fraction {
  claim result.value().equals(@value().times(other.value()))

  reduced(@numerator.mul(other.numerator), @denominator.mul(other.denominator))
}

pub fn Fraction.div(self, other: Fraction) -> Fraction {
  require other.sign() > 0

  claim result.value().equals(@value().over(other.value()))

  reduced(
    @numerator.mul(other.denominator.to_integer()),
    @denominator.mul(other.numerator.magnitude),
  )
}

// Returns the nearest whole number, or none if that doesn't fit.
pub fn Fraction.rounded(self) -> i128? {
  claim if result is some(whole) {
    -@value().bottom <= 2 * (whole * @value().bottom - @value().top) <= @value().bottom
  }

  nearest = @numerator.div_rounded(@denominator.to_integer(), :half_up)
    else panic("a denominator is never 0")
  nearest.to_i128()
}

// Returns the fractions' numerators over their least common denominator, and that denominator. It
// returns none if one of those doesn't fit.
pub fn over_common_denominator(fractions: [Fraction]) -> (List<i128>, i128)? {
  claim if result is some((tops, bottom)) {
    tops.size == fractions.size
      and every i in 0..tops.size { ratio(tops[i], bottom).equals(fractions[i].value()) }
  }

  var common = Nat.from_u64(1)
  for fraction in fractions {
    invariant common.value() > 0

    common = common.mul(divided(fraction.denominator, common.gcd(fraction.denominator)))
  }

  var numerators = List<i128>()
  for fraction in fractions {
    factor = divided(common, fraction.denominator).to_integer()
    numerators.push(try fraction.numerator.mul(factor).to_i128())
  }

  (numerators, try common.to_integer().to_i128())
}

expect Fraction.read("-12.50") == Fraction(-25, 2)
expect Fraction.read("1.5e3") == Fraction(1500)
expect Fraction.read("-0") == Fraction(0)
expect Fraction.read("1/2") is none and Fraction.read("1e999999999") is none
expect Fraction(2, 3).mul(Fraction(9, 4)).div(Fraction(1, 2)) == Fraction(3)
expect "{Fraction(-6, 4)} {Fraction(0, 7)}" == "-3/2 0"
expect Fraction(-5, 2).rounded() == -3
expect over_common_denominator([Fraction(1, 6), Fraction(-3, 4)]) == ([2, -9], 12)

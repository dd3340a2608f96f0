// Exact fractions. The user's numbers are kept as these, so that no float rounds them before a
// precision does.
import big { Integer, is_rounded_quotient, power }

// A fraction isn't kept in lowest terms, so `==` doesn't compare values.
pub data Fraction { numerator: Integer, denominator: Integer } where denominator.sign() > 0

pub type Positive = Fraction where it.sign() > 0, "must be more than 0"
pub type NonNegative = Fraction where it.sign() >= 0, "can't be negative"

pub spec fn Fraction.top(self) -> Int { @numerator.value() }
pub spec fn Fraction.bottom(self) -> Int { @denominator.value() }

pub fn Fraction.from_integer(take n: Integer) -> Fraction {
  Fraction { numerator: n, denominator: Integer.from_int(1) }
}

pub fn Fraction.whole(n: Int) -> Fraction { Fraction.from_integer(Integer.from_int(n)) }

pub fn Fraction.sign(self) -> Int { @numerator.sign() }

pub fn Fraction.exceeds(self, other: Fraction) -> Bool {
  claim result == @is_above(other)

  @numerator.mul(other.denominator).compare(other.numerator.mul(@denominator)) > 0
}

pub spec fn Fraction.is_above(self, other: Fraction) -> Bool {
  @top() * other.bottom() > other.top() * @bottom()
}

pub fn Fraction.max(self, other: Fraction) -> Fraction {
  if other.exceeds(self) { other } else { self }
}

pub fn Fraction.plus(self, other: Fraction) -> Fraction {
  Fraction {
    numerator: @numerator.mul(other.denominator).add(other.numerator.mul(@denominator)),
    denominator: @denominator.mul(other.denominator),
  }
}

pub fn Fraction.minus(self, other: Fraction) -> Fraction { @plus(other.negated()) }

pub fn Fraction.negated(self) -> Fraction {
  Fraction { numerator: @numerator.neg(), denominator: @denominator }
}

pub fn Fraction.abs(self) -> Fraction {
  Fraction { numerator: @numerator.abs(), denominator: @denominator }
}

pub fn Fraction.times(self, other: Fraction) -> Fraction {
  claim result.top() == @top() * other.top() and result.bottom() == @bottom() * other.bottom()

  Fraction {
    numerator: @numerator.mul(other.numerator),
    denominator: @denominator.mul(other.denominator),
  }
}

pub fn Fraction.over(self, divisor: Fraction) -> Fraction {
  require divisor.sign() > 0
  claim result.top() == @top() * divisor.bottom() and result.bottom() == @bottom() * divisor.top()

  @times(Fraction { numerator: divisor.denominator, denominator: divisor.numerator })
}

// Returns this times 2^bits.
pub fn Fraction.shifted(self, bits: Size) -> Fraction {
  claim result.top() == @top() * power(2, bits) and result.bottom() == @bottom()

  Fraction { numerator: @numerator.shl(bits), denominator: @denominator }
}

pub fn Fraction.rounded(self, rounding: Round) -> Integer {
  claim is_rounded_quotient(result.value(), @top(), @bottom(), rounding)

  @numerator.div_rounded(@denominator, rounding) else panic("a denominator is positive")
}

// Returns the smallest k, 0 or more, for which this is at most 10^k.
pub fn Fraction.ceil_log10(self) -> Size {
  claim @top() <= @bottom() * power(10, result)
  claim every smaller in 0..result { @top() > @bottom() * power(10, smaller) }

  var exponent: Size = 0, limit = @denominator
  while @numerator.compare(limit) > 0 {
    invariant limit.value() == @bottom() * power(10, exponent)

    exponent += 1
    limit = limit.mul_int(10)
  }

  exponent
}

fn power_of_ten(exponent: Int) -> Fraction {
  ten = Integer.from_int(10)
  Fraction { numerator: ten.pow(max(exponent, 0)), denominator: ten.pow(max(-exponent, 0)) }
}

// Reads a number such as -1.25, .5 or 6.674e-11. The exponent has the same limit as the number of
// digits, which it stands for.
pub fn Fraction.parse(text: Str) -> Fraction? {
  (mantissa, suffix) = text.cut(if text.has('E') { 'E' } else { 'e' })
  exponent = try (suffix else "0").to_int()
  if not (-big.max_decimal_digits <= exponent <= big.max_decimal_digits) { return none }

  (whole, after_point) = mantissa.cut('.')
  decimals = after_point else ""
  if not decimals.bytes.all(byte => byte.is_digit()) { return none }
  digits = try Integer.parse_decimal("{whole}{decimals}")
  scale = power_of_ten(exponent - decimals.size)
  Fraction { numerator: digits.mul(scale.numerator), denominator: scale.denominator }
}

// Writes the nearest decimal that has at most this many places.
pub fn Fraction.to_decimal(self, places: Size) -> Text {
  units = @times(power_of_ten(places)).rounded(:half_even)
  digits = units.magnitude.decimal().pad_start(places + 1, '0')
  point = digits.size - places
  sign = if units.negative { "-" } else { "" }
  "{sign}{digits[..point]}.{digits[point..]}0".without_trailing_zeros()
}

// Writes a positive number to two significant digits, as in 1.2e-7, and zero as 0.
pub fn Fraction.to_scientific(self) -> Text {
  require @sign() >= 0

  if @sign() == 0 { return "0" }

  // The sizes of the two parts give an exponent that's never too high.
  var exponent = @numerator.decimal().size - @denominator.decimal().size - 1
  loop {
    digits = @times(power_of_ten(1 - exponent)).rounded(:half_even).decimal()
    if digits.size == 2 { return "{digits[..1]}.{digits[1..]}e{exponent}" }
    exponent += 1
  }
}

// This leaves out `is_number`, with which the CSV reader would refuse a mass such as 1.989E+30.
pub Fraction is Shown, FromText {
  misfit = "must be a number, such as 0.25 or 1e-6"

  // This is exact if the denominator is a power of ten, as it is in all that `read` returns.
  fn text(self) -> Text { @to_decimal(@denominator.decimal().size) }
  fn read(text: Str) -> Fraction? { Fraction.parse(text) }
}

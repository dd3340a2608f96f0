// Two short fractions that enclose a number whose own fraction would be too long to work with.
import big { Integer }
import ./fraction { Fraction }

pub data Bounds { low: Fraction, high: Fraction }

pub fn Bounds.zero() -> Bounds { Bounds { low: Fraction.whole(0), high: Fraction.whole(0) } }

// A sum is exact while its denominator fits in `bits`, and is then rounded outward to that many.
pub fn Bounds.plus(self, term: Fraction, bits: Size) -> Bounds {
  Bounds {
    low: shortened(@low.plus(term), bits, :floor),
    high: shortened(@high.plus(term), bits, :ceiling),
  }
}

fn shortened(take number: Fraction, bits: Size, rounding: Round) -> Fraction {
  if number.denominator.magnitude.bit_length() <= bits { return number }
  Fraction {
    numerator: number.shifted(bits).rounded(rounding),
    denominator: Integer.from_int(1).shl(bits),
  }
}

pub fn Bounds.abs(self) -> Bounds {
  Bounds { low: @low.max(@high.negated()).max(Fraction.whole(0)), high: @high.max(@low.negated()) }
}

pub fn Bounds.over(self, divisor: Bounds) -> Bounds {
  require @low.sign() >= 0, divisor.low.sign() > 0

  Bounds { low: @low.over(divisor.high), high: @high.over(divisor.low) }
}

// Two short fractions that enclose a number whose own fraction would be too long to work with.
import big { Integer }
import ./fraction { Fraction }
import ./ratio { Ratio, adding_keeps_order, dividing_keeps_order, order_is_transitive }

pub data Bounds { low: Fraction, high: Fraction }

pub spec fn Bounds.encloses(self, exact: Ratio) -> Bool {
  opaque
  Ratio.of(@low).is_at_most(exact) and exact.is_at_most(Ratio.of(@high))
}

pub fn Bounds.zero() -> Bounds {
  claim every exact: Ratio {
    if exact.top == 0 { result.encloses(exact) }
  }

  Bounds { low: Fraction.whole(0), high: Fraction.whole(0) }
}

pub fn Bounds.exactly(number: Fraction) -> Bounds {
  claim result.encloses(Ratio.of(number))

  Bounds { low: number, high: number }
}

// A sum is exact while its denominator fits in `bits`, and is then rounded outward to that many.
pub fn Bounds.plus(self, term: Fraction, bits: Size) -> Bounds {
  claim every exact: Ratio {
    if @encloses(exact) { result.encloses(exact.plus(Ratio.of(term))) }
  } by {
    // Each bound stays on its side when the term is added, and rounding moves it further out.
    (low, high, added) = (Ratio.of(@low), Ratio.of(@high), Ratio.of(term))
    adding_keeps_order(low, exact, added)
    adding_keeps_order(exact, high, added)
    order_is_transitive(Ratio.of(result.low), low.plus(added), exact.plus(added))
    order_is_transitive(exact.plus(added), high.plus(added), Ratio.of(result.high))
  }

  Bounds {
    low: shortened(@low.plus(term), bits, :floor),
    high: shortened(@high.plus(term), bits, :ceiling),
  }
}

fn shortened(take number: Fraction, bits: Size, rounding: Round) -> Fraction {
  claim if rounding is :floor { Ratio.of(result).is_at_most(Ratio.of(old number)) }
  claim if rounding is :ceiling { Ratio.of(old number).is_at_most(Ratio.of(result)) }

  if number.denominator.magnitude.bit_length() <= bits { return number }
  Fraction {
    numerator: number.shifted(bits).rounded(rounding),
    denominator: Integer.from_int(1).shl(bits),
  }
}

pub fn Bounds.abs(self) -> Bounds {
  claim every exact: Ratio {
    if @encloses(exact) { result.encloses(exact.abs()) }
  } by {
    // Negating swaps the bounds, and the new high one is above both candidates.
    (low, high) = (Ratio.of(@low), Ratio.of(@high))
    prove high.negated().is_at_most(exact.negated()) and exact.negated().is_at_most(low.negated())
    prove high.is_at_most(Ratio.of(result.high)) and low.negated().is_at_most(Ratio.of(result.high))
    order_is_transitive(exact, high, Ratio.of(result.high))
    order_is_transitive(exact.negated(), low.negated(), Ratio.of(result.high))
    prove Ratio.of(result.low).is_at_most(exact.abs())
  }

  Bounds { low: @low.max(@high.negated()).max(Fraction.whole(0)), high: @high.max(@low.negated()) }
}

pub fn Bounds.over(self, divisor: Bounds) -> Bounds {
  require @low.sign() >= 0, divisor.low.sign() > 0
  claim every exact: Ratio, exact_divisor: Ratio {
    if @encloses(exact) and divisor.encloses(exact_divisor) {
      result.encloses(exact.over(exact_divisor))
    }
  } by {
    prove exact.top >= 0 and exact_divisor.top > 0
    dividing_keeps_order(Ratio.of(@low), exact, exact_divisor, Ratio.of(divisor.high))
    dividing_keeps_order(exact, Ratio.of(@high), Ratio.of(divisor.low), exact_divisor)
  }

  Bounds { low: @low.over(divisor.high), high: @high.over(divisor.low) }
}

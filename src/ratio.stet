// Fractions for claims, which stand for exact values that the program never works out.
import ./fraction { Fraction }

pub spec data Ratio { top: Int, bottom: Int } where bottom > 0

pub spec fn Ratio.zero() -> Ratio { Ratio { top: 0, bottom: 1 } }

pub spec fn Ratio.of(number: Fraction) -> Ratio {
  Ratio { top: number.top(), bottom: number.bottom() }
}

pub spec fn Ratio.plus(self, other: Ratio) -> Ratio {
  opaque
  Ratio { top: @top * other.bottom + other.top * @bottom, bottom: @bottom * other.bottom }
}

pub spec fn Ratio.total(numbers: [Fraction]) -> Ratio {
  last = numbers.last() else return Ratio.zero()
  Ratio.total(numbers[..numbers.size - 1]).plus(Ratio.of(last))
}

pub spec fn Ratio.negated(self) -> Ratio { Ratio { top: -@top, bottom: @bottom } }

pub spec fn Ratio.abs(self) -> Ratio {
  if @top < 0 { @negated() } else { self }
}

// This is 0 unless the divisor is positive.
pub spec fn Ratio.over(self, divisor: Ratio) -> Ratio {
  if divisor.top <= 0 { return Ratio.zero() }
  Ratio { top: @top * divisor.bottom, bottom: @bottom * divisor.top }
}

pub spec fn Ratio.is_at_most(self, other: Ratio) -> Bool {
  opaque
  @top * other.bottom <= other.top * @bottom
}

pub spec fn Ratio.equals(self, other: Ratio) -> Bool {
  @is_at_most(other) and other.is_at_most(self)
}

pub proof fn order_is_transitive(low: Ratio, middle: Ratio, high: Ratio) {
  claim if low.is_at_most(middle) and middle.is_at_most(high) { low.is_at_most(high) }
}

pub proof fn adding_keeps_order(low: Ratio, high: Ratio, term: Ratio) {
  require low.is_at_most(high)
  claim low.plus(term).is_at_most(high.plus(term))
}

pub proof fn dividing_keeps_order(low: Ratio, high: Ratio, small: Ratio, large: Ratio) {
  require low.top >= 0, small.top > 0, low.is_at_most(high), small.is_at_most(large)
  claim large.top > 0 and low.over(large).is_at_most(high.over(small))
}

pub proof fn sums_regroup(first: Ratio, second: Ratio, third: Ratio) {
  claim first.plus(second).plus(third) == first.plus(second.plus(third))
  claim first.plus(second).plus(third) == first.plus(third).plus(second)
}

pub proof fn equality_is_transitive(one: Ratio, middle: Ratio, other: Ratio) {
  require one.equals(middle), middle.equals(other)
  claim one.equals(other)
}

pub proof fn adding_keeps_equality(one: Ratio, other: Ratio, term: Ratio) {
  require one.equals(other)
  claim one.plus(term).equals(other.plus(term)) and term.plus(one).equals(term.plus(other))
}

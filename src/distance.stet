// How far apart two states are, and how many digits they share.
part proofs/distance

import big { Integer, power }
import ./fraction { Fraction }
import ./leapfrog { State }
import ./vector { Vector }

// A distance is kept as its square, so that it's exact.
pub data Distance { squared: Fraction }

// Returns the largest distance between a star's positions in the two states.
pub fn Distance.between(
  coarse: State,
  coarse_bits: Size,
  fine: State,
  fine_bits: Size,
) -> Distance {
  require coarse.positions.size == fine.positions.size, coarse_bits <= fine_bits
  claim every limit: Fraction {
    result.is_beyond(limit) == are_apart(coarse, coarse_bits, fine, fine_bits, limit)
  }

  claim result.is_gap(
    largest_gap(coarse.positions, fine.positions, fine_bits - coarse_bits),
    fine_bits,
  )

  extra_bits = fine_bits - coarse_bits
  var largest = Integer.from_int(0)
  for star, position in coarse.positions {
    invariant every done in 0..star {
      gap_squared(coarse.positions[done], fine.positions[done], extra_bits) <= largest.value()
    }

    // It's also no larger than it has to be.
    invariant largest.value() == 0 or any done in 0..star {
      gap_squared(coarse.positions[done], fine.positions[done], extra_bits) == largest.value()
    }

    gap = position.shifted(extra_bits).minus(fine.positions[star]).length_squared()
    prove gap.value() == gap_squared(coarse.positions[star], fine.positions[star], extra_bits)
    if gap.compare(largest) > 0 { largest = gap }
  }

  prove largest.value() == largest_gap(coarse.positions, fine.positions, extra_bits)
  Distance {
    squared: Fraction { numerator: largest, denominator: Integer.from_int(1).shl(2 * fine_bits) },
  }
}

pub fn Distance.exceeds(self, limit: Fraction) -> Bool {
  claim result == @is_beyond(limit)

  @squared.exceeds(limit.times(limit))
}

pub fn Distance.max(take self, take other: Distance) -> Distance {
  claim every gap: Int, other_gap: Int, bits: Int {
    if (old self).is_gap(gap, bits) and (old other).is_gap(other_gap, bits) {
      result.is_gap(max(gap, other_gap), bits)
    }
  }

  claim every limit: Fraction {
    result.is_beyond(limit) == ((old self).is_beyond(limit) or (old other).is_beyond(limit))
  }

  if other.squared.exceeds(@squared) { other } else { self }
}

// Returns the largest n for which this is at least 2^n times `smaller`.
pub fn Distance.doublings_from(self, smaller: Distance) -> Size {
  require smaller.squared.sign() > 0, not smaller.squared.exceeds(@squared)
  claim @has_doubled(result, smaller) and not @has_doubled(result + 1, smaller)
  claim every count: Size { @has_doubled(count, smaller) == (count <= result) } by {
    has_doubled_fewer_times(self, smaller, count, result)
  }

  var doublings: Size = 0
  while not smaller.squared.shifted(2 * (doublings + 1)).exceeds(@squared) { doublings += 1 }
  doublings
}

// Returns how many decimal places are still right in a number that's off by this much, or none if
// they all are. A place is right if the error is at most half a unit in it.
pub fn Distance.correct_places(self) -> Size? {
  claim (result is none) == (@squared.numerator.value() == 0)
  claim if result is some(places) { (places == 0 or @spares(places)) and not @spares(places + 1) }

  if @squared.numerator.is_zero() { return none }
  var places: Size = 0, scaled = @squared.numerator.mul_int(400)
  while scaled.compare(@squared.denominator) <= 0 {
    invariant scaled.value() == 4 * @squared.numerator.value() * power(100, places + 1)

    places += 1
    scaled = scaled.mul_int(100)
  }

  places
}

pub Distance is Shown {
  fn text(self) -> Text {
    // The root of n/d is sqrt(n d)/d, and 32 more bits make its rounding too small to show.
    root = @squared.numerator.mul(@squared.denominator).shl(64).magnitude.sqrt()
    Fraction {
      numerator: root.to_integer(),
      denominator: @squared.denominator.shl(32),
    }.to_scientific()
  }
}

// Whether some star's positions in the two states are more than `limit` apart.
pub spec fn are_apart(
  coarse: State,
  coarse_bits: Int,
  fine: State,
  fine_bits: Int,
  limit: Fraction,
) -> Bool {
  opaque
  coarse.positions.size == fine.positions.size and any star in 0..coarse.positions.size {
    gap = gap_squared(coarse.positions[star], fine.positions[star], fine_bits - coarse_bits)
    has_root_beyond(gap, power(2, 2 * fine_bits), limit)
  }
}

// Whether this distance's square is `gap`, where a length is counted in units of 2^-bits.
pub spec fn Distance.is_gap(self, gap: Int, bits: Int) -> Bool {
  opaque
  @squared.top() * power(2, 2 * bits) == gap * @squared.bottom()
}

// The largest squared gap of any star in any pair of states, or 0 if there's none.
pub spec fn worst_gap(coarse: [State], fine: [State], extra_bits: Int) -> Int {
  claim result >= 0
  claim every step in 0..min(coarse.size, fine.size) {
    largest_gap(coarse[step].positions, fine[step].positions, extra_bits) <= result
  }

  claim result == 0 or any step in 0..min(coarse.size, fine.size) {
    largest_gap(coarse[step].positions, fine[step].positions, extra_bits) == result
  }

  last = min(coarse.size, fine.size) - 1
  if last < 0 { return 0 }
  max(
    worst_gap(coarse[..last], fine[..last], extra_bits),
    largest_gap(coarse[last].positions, fine[last].positions, extra_bits),
  )
}

// The largest squared gap between a star's two positions, or 0 if there are no stars.
pub spec fn largest_gap(coarse: [Vector], fine: [Vector], extra_bits: Int) -> Int {
  claim result >= 0
  claim every star in 0..min(coarse.size, fine.size) {
    gap_squared(coarse[star], fine[star], extra_bits) <= result
  }

  claim result == 0 or any star in 0..min(coarse.size, fine.size) {
    gap_squared(coarse[star], fine[star], extra_bits) == result
  }

  last = min(coarse.size, fine.size) - 1
  if last < 0 { return 0 }
  max(
    largest_gap(coarse[..last], fine[..last], extra_bits),
    gap_squared(coarse[last], fine[last], extra_bits),
  )
}

spec fn gap_squared(coarse: Vector, fine: Vector, extra_bits: Int) -> Int {
  scale = power(2, extra_bits)
  square(coarse.along(:x) * scale - fine.along(:x))
    + square(coarse.along(:y) * scale - fine.along(:y))
    + square(coarse.along(:z) * scale - fine.along(:z))
}

pub spec fn Distance.is_beyond(self, limit: Fraction) -> Bool {
  has_root_beyond(@squared.numerator.value(), @squared.denominator.value(), limit)
}

spec fn has_root_beyond(numerator: Int, denominator: Int, limit: Fraction) -> Bool {
  numerator * square(limit.denominator.value()) > square(limit.numerator.value()) * denominator
}

// Whether this is more than `factor` times `other`.
pub spec fn Distance.is_over(self, factor: Int, other: Distance) -> Bool {
  @squared.top() * other.squared.bottom() > square(factor) * other.squared.top() * @squared.bottom()
}

// Whether this is at least 2^count times `other`.
pub spec fn Distance.has_doubled(self, count: Int, other: Distance) -> Bool {
  @squared.top() * other.squared.bottom()
    >= other.squared.top() * power(2, 2 * count) * @squared.bottom()
}

// Whether this is at most 0.5 / 10^places.
pub spec fn Distance.spares(self, places: Int) -> Bool {
  4 * @squared.numerator.value() * power(100, places) <= @squared.denominator.value()
}

// Whether no star's two positions differ by more than half a unit in this decimal place.
pub spec fn share_place(
  coarse: State,
  coarse_bits: Int,
  fine: State,
  fine_bits: Int,
  place: Int,
) -> Bool {
  opaque
  every star in 0..min(coarse.positions.size, fine.positions.size) {
    gap = gap_squared(coarse.positions[star], fine.positions[star], fine_bits - coarse_bits)
    spares_place(gap, fine_bits, place)
  }
}

spec fn spares_place(gap: Int, bits: Int, place: Int) -> Bool {
  4 * gap * power(100, place) <= power(2, 2 * bits)
}

spec fn square(n: Int) -> Int { n * n }

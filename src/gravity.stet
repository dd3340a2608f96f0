// The impulses that stars give each other in one step, in fixed point.
import big { Integer, power }
import ./fraction { Fraction }
import ./vector { Axis, Vector, scaling_keeps_opposites, total_along }
import ./word { Overflow }

pub type Gravity {
  strength: Fraction,  // G dt 2^(3 bits), which leaves an impulse in units of the last bit.
  softening_squared: Integer,
}
  claim @softening_squared.value() >= 0

pub fn Gravity.new(constant: Fraction, softening: Fraction, dt: Fraction, bits: Size) -> Gravity {
  claim result.is_for(constant, softening, dt, bits)
  claim result.is_singular() == (constant.top() != 0 and dt.top() != 0 and softening.top() == 0)

  // This rounds up, so that a coarse precision doesn't lose the softening altogether.
  exact = softening.times(softening).shifted(2 * bits)
  softening_squared = exact.rounded(:ceiling)

  // Stated here, this keeps the proof short.
  prove exact.top() >= 0 and (exact.top() == 0) == (softening.top() == 0)
  Gravity { strength: constant.times(dt).shifted(3 * bits), softening_squared }
}

pub spec fn Gravity.is_for(
  self,
  constant: Fraction,
  softening: Fraction,
  dt: Fraction,
  bits: Int,
) -> Bool {
  opaque
  @strength.top() == constant.top() * dt.top() * power(2, 3 * bits)
    and @strength.bottom() == constant.bottom() * dt.bottom()
    and big.is_rounded_quotient(
      @softening_squared.value(),
      softening.top() * softening.top() * power(2, 2 * bits),
      softening.bottom() * softening.bottom(),
      :ceiling,
    )
}

// Whether two stars in one place would pull on each other infinitely hard.
pub spec fn Gravity.is_singular(self) -> Bool {
  @strength.top() != 0 and @softening_squared.value() == 0
}

// Returns G m1 m2 dt d / (d² + softening²)^(3/2), rounded, which is the impulse on a star from
// another at the offset d. It's none if the pull is infinite.
fn Gravity.impulse(self, mass_product: Fraction, offset: Vector) -> Vector? {
  claim (result is none) == (offset.is_zero() and @is_singular())
  claim if result is some(impulse) {
    if @strength.top() == 0 {
      impulse.is_zero()
    } else {
      any root: Integer { @is_impulse(impulse, mass_product, offset, root) }
    }
  }

  if @strength.sign() == 0 { return Vector.of(0, 0, 0) }

  proof offset.has_length_unless_zero()
  distance_squared = offset.length_squared().add(@softening_squared)
  if distance_squared.is_zero() { return none }
  distance = square_root(distance_squared)
  pull = @strength.times(mass_product)
  denominator = pull.denominator.mul(distance_squared).mul(distance)
  offset.scaled(Fraction { numerator: pull.numerator, denominator })
}

// The law of gravity, where `root` is the integer square root of d² + softening².
spec fn Gravity.is_impulse(
  self,
  impulse: Vector,
  mass_product: Fraction,
  offset: Vector,
  root: Integer,
) -> Bool {
  squared = offset.dot(offset) + @softening_squared.value()
  is_root(root.value(), squared)
    and impulse.is_scaled(
      offset,
      @strength.top() * mass_product.top(),
      @strength.bottom() * mass_product.bottom() * squared * root.value(),
    )
}

// Returns the softened distance that an impulse uses for two stars in these places.
pub fn Gravity.root(self, here: Vector, there: Vector) -> Integer {
  claim result.value() == @exact_root(here, there)

  squared = there.minus(here).length_squared().add(@softening_squared)
  prove @exact_root(here, there) == floor_root(squared.value())
  square_root(squared)
}

pub spec fn Gravity.exact_root(self, here: Vector, there: Vector) -> Int {
  opaque

  claim result >= 0

  (x, y, z) = (
    there.along(:x) - here.along(:x),
    there.along(:y) - here.along(:y),
    there.along(:z) - here.along(:z),
  )
  floor_root(x * x + y * y + z * z + @softening_squared.value())
}

spec fn floor_root(n: Int) -> Int {
  claim is_root(result, max(n, 0))

  if n <= 0 { return 0 }
  next = floor_root(n - 1) + 1
  if next * next <= n { next } else { next - 1 }
}

// The library's root isn't proved, so it's checked here.
fn square_root(n: Integer) -> Integer {
  claim is_root(result.value(), n.value())

  root = n.magnitude.sqrt().to_integer()
  rest = n.sub(root.mul(root))
  if rest.sign() < 0 or rest.compare(root.add(root)) > 0 { panic("a square root is wrong") }
  root
}

// Whether `root` is the square root of `n`, rounded down.
spec fn is_root(root: Int, n: Int) -> Bool {
  root >= 0 and root * root <= n < (root + 1) * (root + 1)
}

// A pair's impulse is worked out for just one of its stars. From the other's side, the same law
// would give exactly the opposite, so it doesn't matter which comes first.
pub proof fn Gravity.is_mutual(self, mass_product: Fraction, offset: Vector, opposite: Vector) {
  require opposite.is_opposite(offset)
  claim if @impulse(mass_product, offset) is some(pull)
      and @impulse(mass_product, opposite) is some(reaction) {
    reaction.is_opposite(pull)
  }

  prove opposite.dot(opposite) == offset.dot(offset)
  prove every pull: Vector, reaction: Vector, one: Integer, other: Integer {
    if @is_impulse(pull, mass_product, offset, one)
        and @is_impulse(reaction, mass_product, opposite, other) {
      reaction.is_opposite(pull)
    }
  } by {
    prove one.value() == other.value()
    scaling_keeps_opposites(
      pull,
      reaction,
      offset,
      opposite,
      @strength.top() * mass_product.top(),
      @strength.bottom() * mass_product.bottom() * (offset.dot(offset) + @softening_squared.value())
        * one.value(),
    )
  }
}

// Returns the sum of the impulses on each star.
pub fn Gravity.impulses(self, masses: [Fraction], positions: [Vector]) -> List<Vector> {
  require masses.size == positions.size
  claim if succeeds { result.size == positions.size }
  claim if succeeds {
    every axis: Axis { total_along(result, axis) == 0 }
  }

  // It fails if two stars collide, and only then.
  claim if fails cause {
    cause is :collision(star, other) and @collide(positions, star, other)
  }

  claim if succeeds {
    every star in 0..positions.size {
      every other in 0..positions.size { not @collide(positions, star, other) }
    }
  }

  // Each star gets exactly one impulse from each of the others.
  claim if succeeds {
    every star in 0..positions.size {
      every axis: Axis {
        result[star].along(axis) == @gains(masses, positions, star, positions.size, axis)
      }
    }
  }

  var totals = List.filled(positions.size, Vector.of(0, 0, 0))
  for star in 0..positions.size {
    invariant @has_reached(totals, masses, positions, star, star + 1)
    invariant every first in 0..star {
      every second in 0..positions.size { not @collide(positions, first, second) }
    }

    for other in star + 1..positions.size {
      invariant @has_reached(totals, masses, positions, star, other)
      invariant every second in 0..other { not @collide(positions, star, second) }

      impulse = @impulse(masses[star].times(masses[other]), positions[other].minus(positions[star]))
        else fail Overflow.collision(star, other)
      exchange(edit totals, star, other, impulse)
    }
  }

  totals
}

pub spec fn Gravity.collide(self, positions: [Vector], star: Int, other: Int) -> Bool {
  0 <= star < other < positions.size
    and @is_singular()
    and every axis: Axis { positions[star].along(axis) == positions[other].along(axis) }
}

// Whether `totals` has the impulses of just the pairs that come before (first, second).
spec fn Gravity.has_reached(
  self,
  totals: [Vector],
  masses: [Fraction],
  positions: [Vector],
  first: Int,
  second: Int,
) -> Bool {
  every star in 0..totals.size {
    count = if star < first {
      totals.size
    } else if star == first {
      second
    } else if star < second {
      first + 1
    } else {
      first
    }

    every axis: Axis {
      totals[star].along(axis) == @gains(masses, positions, star, count, axis)
    }
  }
}

// What a star gains from the first `count` stars.
spec fn Gravity.gains(
  self,
  masses: [Fraction],
  positions: [Vector],
  star: Int,
  count: Int,
  axis: Axis,
) -> Int {
  range_list(0, count).sum(other => @gain(masses, positions, star, other, axis))
}

// What a star gains from another. The later of the two loses what the earlier one gains.
spec fn Gravity.gain(
  self,
  masses: [Fraction],
  positions: [Vector],
  star: Int,
  other: Int,
  axis: Axis,
) -> Int {
  (first, second) = (min(star, other), max(star, other))
  if not (0 <= first < second < min(masses.size, positions.size)) { return 0 }
  impulse = @impulse(masses[first].times(masses[second]), positions[second].minus(positions[first]))
    else return 0
  if star == first { impulse.along(axis) } else { -impulse.along(axis) }
}

// A pair's impulse is rounded once, and one star gains exactly what the other loses.
fn exchange(edit totals: [Vector], gainer: Size, loser: Size, impulse: Vector) {
  require gainer < loser < totals.size
  claim every axis: Axis {
    totals[gainer].along(axis) == (old totals)[gainer].along(axis) + impulse.along(axis)
      and totals[loser].along(axis) == (old totals)[loser].along(axis) - impulse.along(axis)
  }

  claim every star in 0..totals.size {
    star == gainer or star == loser or totals[star] == (old totals)[star]
  }

  claim every axis: Axis { total_along(totals, axis) == total_along(old totals, axis) }

  totals[gainer] = totals[gainer].plus(impulse)
  totals[loser] = totals[loser].minus(impulse)
}

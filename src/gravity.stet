// The impulses that stars give each other in one step, in fixed point.
import big { Integer, Nat, power }
import ./fraction { Fraction }
import ./vector { Axis, Vector, total_along }
import ./word { Bits, Overflow }

pub type Gravity {
  strength: Fraction,  // G dt 2^(3 bits), which leaves an impulse in units of the last bit.
  softening_squared: Integer,
}
  claim @softening_squared.value() >= 0

pub fn Gravity.new(constant: Fraction, softening: Fraction, dt: Fraction, bits: Bits) -> Gravity {
  claim result.is_for(constant, softening, dt, bits)
  claim result.is_softened() == (softening.top() != 0)

  Gravity {
    strength: constant.times(dt).shifted(3 * bits),
    // This rounds up, so that a coarse precision doesn't lose the softening altogether.
    softening_squared: softening.times(softening).shifted(2 * bits).rounded(:ceiling),
  }
}

pub spec fn Gravity.is_for(
  self,
  constant: Fraction,
  softening: Fraction,
  dt: Fraction,
  bits: Int,
) -> Bool {
  opaque
  @strength.top() == constant.top() * dt.top() * power(2, 3 * bits)
    and @strength.bottom() == constant.bottom() * dt.bottom()
    and big.is_rounded_quotient(
      @softening_squared.value(),
      softening.top() * softening.top() * power(2, 2 * bits),
      softening.bottom() * softening.bottom(),
      :ceiling,
    )
}

pub spec fn Gravity.is_softened(self) -> Bool { @softening_squared.value() > 0 }

// Returns G m1 m2 dt d / (d² + softening²)^(3/2), rounded, which is the impulse on a star from
// another at the offset d. It's none if the pull is infinite.
fn Gravity.impulse(self, mass_product: Fraction, offset: Vector) -> Vector? {
  claim (result is none) == (offset.dot(offset) == 0 and not @is_softened())
  claim if result is some(impulse) {
    any squared: Nat {
      squared.value() == offset.dot(offset) + @softening_squared.value()
        and squared.sqrt() returns _
        and impulse.is_scaled(
          offset,
          @strength.top() * mass_product.top(),
          @strength.bottom() * mass_product.bottom() * squared.value() * squared.sqrt().value(),
        )
    }
  }

  distance_squared = offset.length_squared().add(@softening_squared)
  if distance_squared.is_zero() { return none }
  distance = distance_squared.magnitude.sqrt().to_integer()
  pull = @strength.times(mass_product)
  denominator = pull.denominator.mul(distance_squared).mul(distance)
  offset.scaled(Fraction { numerator: pull.numerator, denominator })
}

// Returns the sum of the impulses on each star.
pub fn Gravity.impulses(self, masses: [Fraction], positions: [Vector]) -> List<Vector> {
  require masses.size == positions.size
  claim if succeeds { result.size == positions.size }
  claim if succeeds {
    every axis: Axis { total_along(result, axis) == 0 }
  }

  var totals = List.filled(positions.size, Vector.of(0, 0, 0))
  for star in 0..positions.size {
    for other in star + 1..positions.size {
      impulse = @impulse(masses[star].times(masses[other]), positions[other].minus(positions[star]))
        else fail Overflow.collision(star, other)
      exchange(edit totals, star, other, impulse)
    }
  }

  totals
}

// A pair's impulse is rounded once, and one star gains exactly what the other loses.
fn exchange(edit totals: [Vector], gainer: Size, loser: Size, impulse: Vector) {
  require gainer < loser < totals.size
  claim every axis: Axis {
    totals[gainer].along(axis) == (old totals)[gainer].along(axis) + impulse.along(axis)
      and totals[loser].along(axis) == (old totals)[loser].along(axis) - impulse.along(axis)
  }

  claim every axis: Axis { total_along(totals, axis) == total_along(old totals, axis) }

  totals[gainer] = totals[gainer].plus(impulse)
  totals[loser] = totals[loser].minus(impulse)
}

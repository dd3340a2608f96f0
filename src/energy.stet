// How much a run's energy has changed since its start.
import ./bounds { Bounds }
import ./fraction { Fraction }
import ./leapfrog { Leapfrog, State }
import ./run { Run }

const first_try_bits = 128

pub fn is_too_much(change: Fraction) -> Bool {
  change.exceeds(Fraction.whole(1).over(Fraction.whole(100)))
}

// Returns the size of the change in K - U, over K + U at the start. `constant` is G.
//
// The exact fraction has every pair's root in its denominator, and takes minutes for 200 stars. So
// this returns a bound just above it, which has the same two digits and is too much only if it is.
pub fn energy_change(run: Run, constant: Fraction) -> Fraction {
  var bits: Size = first_try_bits
  loop {
    if enclose_change(run, constant, bits) is some(change) and is_settled(change) {
      return change.high
    }

    // With enough bits nothing is rounded, which settles even a tie.
    bits *= 2
  }
}

fn is_settled(change: Bounds) -> Bool {
  is_too_much(change.low) == is_too_much(change.high)
    and change.low.to_scientific() == change.high.to_scientific()
}

// Returns none if there are too few bits to tell K + U from 0.
fn enclose_change(run: Run, constant: Fraction, bits: Size) -> Bounds? {
  var change = Bounds.zero(), scale = Bounds.zero()
  for star in 0..run.leapfrog.masses.size {
    for other in 0..star + 1 {
      before = term(run.leapfrog, constant, run.start, star, other)
      after = term(run.leapfrog, constant, run.state, star, other)

      // Subtracting before any rounding leaves exactly 0 if nothing has changed.
      change = change.plus(after.minus(before), bits)
      scale = scale.plus(before.abs(), bits)
    }
  }

  size = change.abs()
  if size.high.sign() == 0 { return Bounds.zero() }
  if scale.high.sign() == 0 { panic("stars with no K or U either stay still or collide") }
  if scale.low.sign() == 0 { return none }
  size.over(scale)
}

// K - U has a term for each pair of stars, and one for each star with itself, which is its p² / 2m.
fn term(leapfrog: Leapfrog, constant: Fraction, state: State, star: Size, other: Size) -> Fraction {
  (bits, mass) = (leapfrog.word.fraction_bits, leapfrog.masses[star])
  if other == star {
    return Fraction.from_integer(state.momenta[star].length_squared())
      .over(mass.shifted(2 * bits + 1))
  }

  root = leapfrog.gravity.root(state.positions[other].minus(state.positions[star]))
  if root.is_zero() { return Fraction.whole(0) }
  pull = constant.times(mass).times(leapfrog.masses[other])
  pull.shifted(bits).over(Fraction.from_integer(root)).negated()
}

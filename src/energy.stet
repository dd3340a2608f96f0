// How much a run's energy has changed since its start.
import ./fraction { Fraction }
import ./leapfrog { Leapfrog, State }
import ./run { Run }

// Returns the size of the change in K - U, over K + U at the start. `constant` is G.
pub fn energy_change(run: Run, constant: Fraction) -> Fraction {
  var change = Fraction.whole(0), scale = Fraction.whole(0)
  for star in 0..run.leapfrog.masses.size {
    for other in 0..=star {
      before = term(run.leapfrog, constant, run.start, star, other)
      after = term(run.leapfrog, constant, run.state, star, other)
      change = change.plus(after.minus(before))
      scale = scale.plus(before.abs())
    }
  }

  // Stars that start with no K or U can't take a step that changes anything.
  if change.sign() == 0 { change } else { change.abs().over(scale) }
}

// K - U has a term for each pair of stars, and one for each star with itself, which is its p² / 2m.
fn term(leapfrog: Leapfrog, constant: Fraction, state: State, star: Size, other: Size) -> Fraction {
  (bits, mass) = (leapfrog.word.fraction_bits, leapfrog.masses[star])
  if other == star {
    return Fraction.from_integer(state.momenta[star].length_squared())
      .over(mass.shifted(2 * bits + 1))
  }

  root = leapfrog.gravity.root(state.positions[other].minus(state.positions[star]))
  if root.is_zero() { return Fraction.whole(0) }
  pull = constant.times(mass).times(leapfrog.masses[other])
  pull.shifted(bits).over(Fraction.from_integer(root)).negated()
}

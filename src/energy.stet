// How much a run's energy has changed since its start.
import big { Integer, power }
import ./bounds { Bounds }
import ./fraction { Fraction }
import ./leapfrog { Leapfrog, State }
import ./ratio { Ratio }
import ./run { Run }
import ./running_sum { Method, RunningSum, Term }
import ./vector { Axis, Vector, total_along }

const first_try_bits = 128

pub fn is_too_much(change: Fraction) -> Bool {
  change.exceeds(Fraction.whole(1).over(Fraction.whole(100)))
}

// Returns the size of the change in K - U, over K + U - P² / 2M at the start. `constant` is G.
//
// The exact fraction has every pair's root in its denominator, and takes minutes for 200 stars. So
// this returns a bound just above it, which has the same two digits and is too much only if it is.
pub fn energy_change(run: Run, constant: Fraction) -> Fraction {
  claim stands_for(result, exact_change(run.leapfrog, constant, run.start, run.state))

  // Rounding nearly always settles it, and takes little memory, so it's tried first.
  var bits: Size = first_try_bits
  loop {
    rounded = Totals(run, constant, :rounding(bits))
    if rounded.settle(bits) is some(change) { return change }
    if bits > telling_bits(run, constant) { break }
    bits *= 2
  }

  // An exact 0 or a tie only settles once nothing is rounded, which would take millions of bits if
  // like terms weren't merged.
  merged = Totals(run, constant, :merging)
  loop {
    bits *= 2
    if merged.settle(bits) is some(change) { return change }
  }
}

// Roughly the bits that would show the smallest change that a pair's term can make. One pair stands
// for them all, since their denominators are usually about as long. A poor sample only changes how
// soon like terms are merged, and never the answer.
fn telling_bits(run: Run, constant: Fraction) -> Int {
  sample = term(run.leapfrog, constant, run.start, run.leapfrog.masses.size - 1, 0)
  2 * sample.value.denominator.magnitude.bit_length()
}

// The change in K - U, and its divisor.
data Totals { change: RunningSum, divisor: RunningSum }

fn Totals.new(run: Run, constant: Fraction, method: Method) -> Totals {
  claim result.come_to(all_sums(run, constant))

  var change = RunningSum(Fraction.whole(0), method)
  var divisor = RunningSum(bulk_energy(run.leapfrog, run.start).negated(), method)
  for star in 0..run.leapfrog.masses.size {
    for other in 0..star + 1 {
      invariant Totals { change, divisor }.come_to(
        sums(run.leapfrog, constant, run.start, run.state, star, other)
      )

      before = term(run.leapfrog, constant, run.start, star, other)
      after = term(run.leapfrog, constant, run.state, star, other)
      change.add_change(before, after)
      prove Ratio.of(before.value.abs()) == Ratio.of(before.value).abs()
      divisor.add(before.key, before.value.abs())
    }
  }

  Totals { change, divisor }
}

// Returns the energy change, or none if these bits leave it in doubt.
fn Totals.settle(self, bits: Size) -> Fraction? {
  claim every exact: Sums {
    if @come_to(exact) and result is some(change) { stands_for(change, exact.relative()) }
  }

  found = try @enclose_change(bits)
  if not is_settled(found) { return none }
  prove every exact: Ratio {
    if found.encloses(exact) { stands_for(found.high, exact) }
  } by {
    settled_bounds_decide(found, exact)
  }

  found.high
}

fn is_settled(change: Bounds) -> Bool {
  is_too_much(change.low) == is_too_much(change.high)
    and change.low.to_scientific() == change.high.to_scientific()
}

// Returns none if there are too few bits to tell the change or its divisor from 0.
fn Totals.enclose_change(self, bits: Size) -> Bounds? {
  claim every exact: Sums {
    if @come_to(exact) and result is some(found) { found.encloses(exact.relative()) }
  } by {
    no_change_is_zero(@change.enclose(bits).abs(), exact.change, exact.divisor)
  }

  // A change of 0 can still need many bits, at which the divisor would be slow.
  size = @change.enclose(bits).abs()
  if size.high.sign() == 0 { return Bounds.zero() }
  if size.low.sign() == 0 { return none }

  // The divisor is only 0 if the stars share one velocity and U is 0. Then either they coast, or
  // they collide and the run stops, so the energy can't have changed.
  divisor = @divisor.enclose(bits)
  if divisor.high.sign() == 0 { panic("the energy changed, though its divisor is 0") }
  if divisor.low.sign() <= 0 { return none }
  size.over(divisor)
}

// K - U has a term for each pair of stars, and one for each star with itself, which is its p² / 2m.
//
// A pair's key is its root, which is most of its denominator. The kinetic terms have no root, but
// share a power of two in theirs, so they all go under the key 0, where no pair adds anything.
fn term(leapfrog: Leapfrog, constant: Fraction, state: State, star: Size, other: Size) -> Term {
  claim Ratio.of(result.value) == exact_term(leapfrog, constant, state, star, other)

  (bits, mass) = (leapfrog.word.fraction_bits, leapfrog.masses[star])
  if other == star {
    return Term { key: Integer.from_int(0), value: kinetic_energy(state.momenta[star], mass, bits) }
  }

  root = leapfrog.gravity.root(state.positions[star], state.positions[other])
  if root.is_zero() { return Term { key: root, value: Fraction.whole(0) } }
  pull = constant.times(mass).times(leapfrog.masses[other])
  value = pull.shifted(bits).over(Fraction.from_integer(root)).negated()
  Term { key: root, value }
}

// Returns P² / 2M, which is the part of K that's only the cluster's motion as a whole.
fn bulk_energy(leapfrog: Leapfrog, state: State) -> Fraction {
  claim Ratio.of(result) == exact_bulk_energy(leapfrog, state)

  var momentum = Vector.of(0, 0, 0)
  for star, own in state.momenta {
    invariant every axis: Axis {
      momentum.along(axis) == total_along(state.momenta[..star], axis)
    }

    momentum = momentum.plus(own)
  }

  var mass = Fraction.whole(0)
  for star, own in leapfrog.masses {
    invariant Ratio.of(mass) == Ratio.total(leapfrog.masses[..star])

    mass = mass.plus(own)
  }

  kinetic_energy(momentum, mass, leapfrog.word.fraction_bits)
}

fn kinetic_energy(momentum: Vector, mass: Fraction, bits: Size) -> Fraction {
  Fraction.from_integer(momentum.length_squared()).over(mass.shifted(2 * bits + 1))
}

// Whether `change` is at least the exact one, and is only above 0.01 if that is.
pub spec fn stands_for(change: Fraction, exact: Ratio) -> Bool {
  opaque
  exact.is_at_most(Ratio.of(change))
    and (100 * change.top() <= change.bottom()) == (100 * exact.top <= exact.bottom)
}

proof fn no_change_is_zero(size: Bounds, change: Ratio, divisor: Ratio) {
  require size.encloses(change.abs())
  claim if size.high.top() == 0 { change.abs().over(divisor).top == 0 }
}

proof fn settled_bounds_decide(change: Bounds, exact: Ratio) {
  require change.encloses(exact)
  require (100 * change.low.top() <= change.low.bottom())
    == (100 * change.high.top() <= change.high.bottom())
  claim stands_for(change.high, exact)
}

pub spec fn exact_change(
  leapfrog: Leapfrog,
  constant: Fraction,
  start: State,
  state: State,
) -> Ratio {
  opaque
  sums(leapfrog, constant, start, state, leapfrog.masses.size, 0).relative()
}

// The change in K - U, and K + U - P² / 2M at the start.
spec data Sums { change: Ratio, divisor: Ratio }

spec fn Sums.relative(self) -> Ratio { @change.abs().over(@divisor) }

spec fn Totals.come_to(self, exact: Sums) -> Bool {
  @change.comes_to(exact.change) and @divisor.comes_to(exact.divisor)
}

spec fn all_sums(run: Run, constant: Fraction) -> Sums {
  sums(run.leapfrog, constant, run.start, run.state, run.leapfrog.masses.size, 0)
}

// Adds up the terms that come before (star, other).
spec fn sums(
  leapfrog: Leapfrog,
  constant: Fraction,
  start: State,
  state: State,
  star: Int,
  other: Int,
) -> Sums {
  decreases (star, other)

  if other > 0 {
    earlier = sums(leapfrog, constant, start, state, star, other - 1)
    before = exact_term(leapfrog, constant, start, star, other - 1)
    after = exact_term(leapfrog, constant, state, star, other - 1)
    Sums {
      change: earlier.change.plus(after.plus(before.negated())),
      divisor: earlier.divisor.plus(before.abs()),
    }
  } else if star > 0 {
    sums(leapfrog, constant, start, state, star - 1, star)
  } else {
    Sums { change: Ratio.zero(), divisor: exact_bulk_energy(leapfrog, start).negated() }
  }
}

// A star's p² / 2m, or a pair's -G m1 m2 / root, in the user's units.
spec fn exact_term(
  leapfrog: Leapfrog,
  constant: Fraction,
  state: State,
  star: Int,
  other: Int,
) -> Ratio {
  opaque
  count = min(leapfrog.masses.size, state.positions.size)
  if not (0 <= star < count and 0 <= other < count) { return Ratio.zero() }

  (bits, mass, other_mass) =
    (leapfrog.word.fraction_bits, leapfrog.masses[star], leapfrog.masses[other])
  if other == star {
    momentum = state.momenta[star]
    Ratio { top: momentum.dot(momentum), bottom: 1 }.over(Ratio {
      top: mass.top() * power(2, 2 * bits + 1),
      bottom: mass.bottom(),
    })
  } else {
    root = leapfrog.gravity.exact_root(state.positions[star], state.positions[other])
    Ratio {
      top: constant.top() * mass.top() * other_mass.top() * power(2, bits),
      bottom: constant.bottom() * mass.bottom() * other_mass.bottom(),
    }.over(Ratio { top: root, bottom: 1 }).negated()
  }
}

// P² / 2M, in the user's units.
spec fn exact_bulk_energy(leapfrog: Leapfrog, state: State) -> Ratio {
  opaque
  momenta = state.momenta
  (x, y, z) = (total_along(momenta, :x), total_along(momenta, :y), total_along(momenta, :z))
  mass = Ratio.total(leapfrog.masses)
  Ratio { top: x * x + y * y + z * z, bottom: 1 }.over(Ratio {
    top: mass.top * power(2, 2 * leapfrog.word.fraction_bits + 1),
    bottom: mass.bottom,
  })
}

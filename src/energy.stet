// How much a run's energy has changed since its start.
import big { Integer, power }
import ./bounds { Bounds }
import ./fraction { Fraction }
import ./leapfrog { Leapfrog, State }
import ./ratio { Ratio, sums_regroup }
import ./run { Run }
import ./tally { Tally }
import ./vector { Axis, Vector, total_along }

const first_try_bits = 128

pub fn is_too_much(change: Fraction) -> Bool {
  change.exceeds(Fraction.whole(1).over(Fraction.whole(100)))
}

// Returns the size of the change in K - U, over K + U - P² / 2M at the start. `constant` is G.
//
// The exact fraction has every pair's root in its denominator, and takes minutes for 200 stars. So
// this returns a bound just above it, which has the same two digits and is too much only if it is.
pub fn energy_change(run: Run, constant: Fraction) -> Fraction {
  claim stands_for(result, exact_change(run.leapfrog, constant, run.start, run.state))

  var bits: Size = first_try_bits, tallies: Tallies? = none
  loop {
    invariant if tallies is some(exact) { exact.come_to(all_sums(run, constant)) }

    found = match tallies {
      none => enclose_change(run, constant, bits)
      some(exact) => exact.enclose_change(bits)
    }

    if found is some(change) and is_settled(change) {
      proof settled_bounds_decide(
        change,
        exact_change(run.leapfrog, constant, run.start, run.state),
      )
      return change.high
    }

    // An exact 0 or a tie only settles once nothing is rounded, which would take millions of bits
    // if like terms weren't merged. That needs memory for every pair, so more bits are tried first.
    if tallies is none and bits > telling_bits(run, constant) { tallies = Tallies(run, constant) }
    bits *= 2
  }
}

// Roughly the bits that would show the smallest change that a pair's term can make. One pair stands
// for them all, since their denominators are usually about as long. A poor sample only changes how
// soon like terms are merged, and never the answer.
fn telling_bits(run: Run, constant: Fraction) -> Int {
  sample = term(run.leapfrog, constant, run.start, run.leapfrog.masses.size - 1, 0)
  2 * sample.denominator.magnitude.bit_length()
}

fn is_settled(change: Bounds) -> Bool {
  is_too_much(change.low) == is_too_much(change.high)
    and change.low.to_scientific() == change.high.to_scientific()
}

// Returns none if there are too few bits to tell the divisor from 0.
fn enclose_change(run: Run, constant: Fraction, bits: Size) -> Bounds? {
  claim if result is some(found) {
    found.encloses(exact_change(run.leapfrog, constant, run.start, run.state))
  }

  bulk = bulk_energy(run.leapfrog, run.start)
  var change = Bounds.zero(), divisor = Bounds.exactly(bulk.negated())
  for star in 0..run.leapfrog.masses.size {
    for other in 0..star + 1 {
      invariant sums(run.leapfrog, constant, run.start, run.state, star, other)
        .are_in(change, divisor)

      before = term(run.leapfrog, constant, run.start, star, other)
      after = term(run.leapfrog, constant, run.state, star, other)

      // Subtracting before any rounding leaves exactly 0 if nothing has changed.
      difference = after.minus(before)
      prove Ratio.of(difference) == Ratio.of(after).plus(Ratio.of(before).negated())
      change = change.plus(difference, bits)
      prove Ratio.of(before.abs()) == Ratio.of(before).abs()
      divisor = divisor.plus(before.abs(), bits)
    }
  }

  relative(change, divisor)
}

fn relative(change: Bounds, divisor: Bounds) -> Bounds? {
  claim every total: Sums {
    if total.are_in(change, divisor) and result is some(found) { found.encloses(total.relative()) }
  } by {
    no_change_is_zero(change.abs(), total.change, total.divisor)
  }

  size = change.abs()
  if size.high.sign() == 0 { return Bounds.zero() }

  // The divisor is only 0 if the stars share one velocity and U is 0. Then either they coast, or
  // they collide and the run stops, so the energy can't have changed.
  if divisor.high.sign() == 0 { panic("the energy changed, though its divisor is 0") }
  if divisor.low.sign() <= 0 { return none }
  size.over(divisor)
}

// The change and its divisor, with their terms grouped by root.
data Tallies { change: Tally, divisor: Tally }

fn Tallies.new(run: Run, constant: Fraction) -> Tallies {
  claim result.come_to(all_sums(run, constant))

  var change = Tally(Fraction.whole(0))
  var divisor = Tally(bulk_energy(run.leapfrog, run.start).negated())
  for star in 0..run.leapfrog.masses.size {
    for other in 0..star + 1 {
      invariant Tallies { change, divisor }.come_to(
        sums(run.leapfrog, constant, run.start, run.state, star, other)
      )

      before = term(run.leapfrog, constant, run.start, star, other)
      after = term(run.leapfrog, constant, run.state, star, other)
      first_root = root_between(run.leapfrog, run.start, star, other)
      prove Ratio.of(before.abs()) == Ratio.of(before).abs()
      prove Ratio.of(before.negated()) == Ratio.of(before).negated()
      divisor.add(first_root, before.abs())
      change.add(root_between(run.leapfrog, run.state, star, other), after)
      change.add(first_root, before.negated())

      spec earlier = sums(run.leapfrog, constant, run.start, run.state, star, other)
      proof sums_regroup(earlier.change, Ratio.of(after), Ratio.of(before).negated())
    }
  }

  Tallies { change, divisor }
}

// Returns none if there are too few bits to tell the change or its divisor from 0.
fn Tallies.enclose_change(self, bits: Size) -> Bounds? {
  claim every total: Sums {
    if @come_to(total) and result is some(found) { found.encloses(total.relative()) }
  } by {
    no_change_is_zero(@change.enclose(bits).abs(), total.change, total.divisor)
  }

  // A change of 0 can still need many bits, at which the divisor would be slow.
  change = @change.enclose(bits)
  size = change.abs()
  if size.high.sign() == 0 { return Bounds.zero() }
  if size.low.sign() == 0 { return none }
  relative(change, @divisor.enclose(bits))
}

// K - U has a term for each pair of stars, and one for each star with itself, which is its p² / 2m.
fn term(leapfrog: Leapfrog, constant: Fraction, state: State, star: Size, other: Size) -> Fraction {
  claim Ratio.of(result) == exact_term(leapfrog, constant, state, star, other)

  (bits, mass) = (leapfrog.word.fraction_bits, leapfrog.masses[star])
  if other == star { return kinetic_energy(state.momenta[star], mass, bits) }

  root = root_between(leapfrog, state, star, other)
  if root.is_zero() { return Fraction.whole(0) }
  pull = constant.times(mass).times(leapfrog.masses[other])
  pull.shifted(bits).over(Fraction.from_integer(root)).negated()
}

fn root_between(leapfrog: Leapfrog, state: State, star: Size, other: Size) -> Integer {
  leapfrog.gravity.root(state.positions[star], state.positions[other])
}

// Returns P² / 2M, which is the part of K that's only the cluster's motion as a whole.
fn bulk_energy(leapfrog: Leapfrog, state: State) -> Fraction {
  claim Ratio.of(result) == exact_bulk_energy(leapfrog, state)

  var momentum = Vector.of(0, 0, 0)
  for star, own in state.momenta {
    invariant every axis: Axis {
      momentum.along(axis) == total_along(state.momenta[..star], axis)
    }

    momentum = momentum.plus(own)
  }

  var mass = Fraction.whole(0)
  for star, own in leapfrog.masses {
    invariant Ratio.of(mass) == Ratio.total(leapfrog.masses[..star])

    mass = mass.plus(own)
  }

  kinetic_energy(momentum, mass, leapfrog.word.fraction_bits)
}

fn kinetic_energy(momentum: Vector, mass: Fraction, bits: Size) -> Fraction {
  Fraction.from_integer(momentum.length_squared()).over(mass.shifted(2 * bits + 1))
}

// Whether `change` is at least the exact one, and is only above 0.01 if that is.
pub spec fn stands_for(change: Fraction, exact: Ratio) -> Bool {
  opaque
  exact.is_at_most(Ratio.of(change))
    and (100 * change.top() <= change.bottom()) == (100 * exact.top <= exact.bottom)
}

proof fn no_change_is_zero(size: Bounds, change: Ratio, divisor: Ratio) {
  require size.encloses(change.abs())
  claim if size.high.top() == 0 { change.abs().over(divisor).top == 0 }
}

proof fn settled_bounds_decide(change: Bounds, exact: Ratio) {
  require change.encloses(exact)
  require (100 * change.low.top() <= change.low.bottom())
    == (100 * change.high.top() <= change.high.bottom())
  claim stands_for(change.high, exact)
}

pub spec fn exact_change(
  leapfrog: Leapfrog,
  constant: Fraction,
  start: State,
  state: State,
) -> Ratio {
  opaque
  sums(leapfrog, constant, start, state, leapfrog.masses.size, 0).relative()
}

// The change in K - U, and K + U - P² / 2M at the start.
spec data Sums { change: Ratio, divisor: Ratio }

spec fn Sums.are_in(self, change: Bounds, divisor: Bounds) -> Bool {
  change.encloses(@change) and divisor.encloses(@divisor)
}

spec fn Sums.relative(self) -> Ratio { @change.abs().over(@divisor) }

spec fn Tallies.come_to(self, total: Sums) -> Bool {
  @change.comes_to(total.change) and @divisor.comes_to(total.divisor)
}

spec fn all_sums(run: Run, constant: Fraction) -> Sums {
  sums(run.leapfrog, constant, run.start, run.state, run.leapfrog.masses.size, 0)
}

// Adds up the terms that come before (star, other).
spec fn sums(
  leapfrog: Leapfrog,
  constant: Fraction,
  start: State,
  state: State,
  star: Int,
  other: Int,
) -> Sums {
  decreases (star, other)

  if other > 0 {
    earlier = sums(leapfrog, constant, start, state, star, other - 1)
    before = exact_term(leapfrog, constant, start, star, other - 1)
    after = exact_term(leapfrog, constant, state, star, other - 1)
    Sums {
      change: earlier.change.plus(after.plus(before.negated())),
      divisor: earlier.divisor.plus(before.abs()),
    }
  } else if star > 0 {
    sums(leapfrog, constant, start, state, star - 1, star)
  } else {
    Sums { change: Ratio.zero(), divisor: exact_bulk_energy(leapfrog, start).negated() }
  }
}

// A star's p² / 2m, or a pair's -G m1 m2 / root, in the user's units.
spec fn exact_term(
  leapfrog: Leapfrog,
  constant: Fraction,
  state: State,
  star: Int,
  other: Int,
) -> Ratio {
  opaque
  count = min(leapfrog.masses.size, state.positions.size)
  if not (0 <= star < count and 0 <= other < count) { return Ratio.zero() }

  (bits, mass, other_mass) =
    (leapfrog.word.fraction_bits, leapfrog.masses[star], leapfrog.masses[other])
  if other == star {
    momentum = state.momenta[star]
    Ratio { top: momentum.dot(momentum), bottom: 1 }.over(Ratio {
      top: mass.top() * power(2, 2 * bits + 1),
      bottom: mass.bottom(),
    })
  } else {
    root = leapfrog.gravity.exact_root(state.positions[star], state.positions[other])
    Ratio {
      top: constant.top() * mass.top() * other_mass.top() * power(2, bits),
      bottom: constant.bottom() * mass.bottom() * other_mass.bottom(),
    }.over(Ratio { top: root, bottom: 1 }).negated()
  }
}

// P² / 2M, in the user's units.
spec fn exact_bulk_energy(leapfrog: Leapfrog, state: State) -> Ratio {
  opaque
  momenta = state.momenta
  (x, y, z) = (total_along(momenta, :x), total_along(momenta, :y), total_along(momenta, :z))
  mass = Ratio.total(leapfrog.masses)
  Ratio { top: x * x + y * y + z * z, bottom: 1 }.over(Ratio {
    top: mass.top * power(2, 2 * leapfrog.word.fraction_bits + 1),
    bottom: mass.bottom,
  })
}

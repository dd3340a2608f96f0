// One step of the simulation: half a drift, a kick, and half a drift.
//
// A drift adds to the positions an amount that depends only on the momenta, and a kick adds to the
// momenta an amount that depends only on the positions. So however an amount was rounded, it can be
// worked out again afterward and subtracted.
import ./fraction { Fraction }
import ./gravity { Gravity }
import ./vector { Axis, Vector, total_along }
import ./word { Bits, Overflow, Word }

// Momenta are kept in place of velocities, since stars of different masses couldn't trade exactly
// equal momentum in whole units of velocity.
pub data State { positions: List<Vector>, momenta: List<Vector> }
  where positions.size == momenta.size

pub table Direction | sign: Int {
  forward           | 1
  backward          | -1
}

pub data Physics { gravity: Fraction, softening: Fraction, dt: Fraction }

pub type Leapfrog {
  pub readonly word: Word,
  pub readonly masses: List<Fraction>,
  half_dt: Fraction,
  pub readonly gravity: Gravity,
}

pub fn Leapfrog.new(word: Word, physics: Physics, take masses: List<Fraction>) -> Leapfrog {
  claim result.word == word and result.masses == old masses and result.obeys(physics)

  Leapfrog {
    word,
    masses,
    half_dt: physics.dt.over(Fraction.whole(2)),
    gravity: Gravity(physics.gravity, physics.softening, physics.dt, word.fraction_bits),
  }
}

// Whether the constants that a step uses were worked out from this physics.
pub spec fn Leapfrog.obeys(self, physics: Physics) -> Bool {
  opaque
  @half_dt.top() == physics.dt.top()
    and @half_dt.bottom() == 2 * physics.dt.bottom()
    and @gravity.is_for(physics.gravity, physics.softening, physics.dt, @word.fraction_bits)
    and @gravity.is_singular()
      == (physics.gravity.top() != 0 and physics.dt.top() != 0 and physics.softening.top() == 0)
}

pub spec fn State.is_in_range(self, word: Word) -> Bool {
  opaque
  all_in_range(@positions, word) and all_in_range(@momenta, word)
}

spec fn all_in_range(vectors: [Vector], word: Word) -> Bool {
  every vector in vectors { word.in_range(vector) }
}

// Whether the position or momentum that `cause` names doesn't fit.
pub spec fn State.is_out_of_range(self, word: Word, cause: Overflow) -> Bool {
  match cause {
    :position(star) => @positions.get(star) is some(position) and not word.in_range(position)
    :momentum(star) => @momenta.get(star) is some(momentum) and not word.in_range(momentum)
    :collision(_, _) => false
  }
}

pub fn State.check_range(self, word: Word) {
  claim succeeds == @is_in_range(word)
  claim if fails cause { @is_out_of_range(word, cause) }

  if @positions.find_where(position => not word.holds(position)) is some(star) {
    fail Overflow.position(star)
  }

  if @momenta.find_where(momentum => not word.holds(momentum)) is some(star) {
    fail Overflow.momentum(star)
  }
}

// Returns how many bits the largest component of a position or a momentum takes.
pub fn State.bit_length(self) -> Size {
  claim every word: Word { @is_in_range(word) == (result < word.length()) }

  max(longest(@positions), longest(@momenta))
}

fn longest(vectors: [Vector]) -> Size {
  claim every word: Word { all_in_range(vectors, word) == (result < word.length()) }

  var bits = 0
  for at, vector in vectors {
    invariant every word: Word { all_in_range(vectors[..at], word) == (bits < word.length()) }

    bits = max(bits, vector.bit_length())
  }

  bits
}

pub spec fn State.has_momentum_of(self, other: State) -> Bool {
  every axis: Axis {
    total_along(@momenta, axis) == total_along(other.momenta, axis)
  }
}

pub fn Leapfrog.step(self, state: State, direction: Direction) -> State {
  claim if succeeds { result.is_in_range(@word) and result.has_momentum_of(state) }

  // A step backward undoes a step forward, bit for bit, and can't overflow on the way.
  claim if direction is :forward and state.is_in_range(@word) and succeeds {
    @steps_to(state, result)
  }

  claim every before: State {
    if direction is :backward and @steps_to(before, state) { succeeds and result == before }
  }

  // A step forward only fails for the cause that it gives, and never when it could have been taken.
  claim if direction is :forward and state.is_in_range(@word) and fails cause {
    @overflows(state, cause)
  }

  claim every after: State {
    if direction is :forward and @steps_to(state, after) { succeeds and result == after }
  }

  @finish_step(@half_drift(state, direction), direction)
}

// A run doesn't store its past, so this works out again a step that it took from `state`. It
// returns the states halfway through that step and after it.
pub fn Leapfrog.replay_step(self, state: State) -> (State, State) {
  claim every after: State {
    if @steps_to(state, after) { @drifts_to(state, result.0) and result.1 == after }
  }

  {
    halfway = @half_drift(state, :forward)
    next = @finish_step(halfway, :forward)
    (halfway, next)
  } catch _ {
    panic("a step couldn't be repeated")
  }
}

fn Leapfrog.finish_step(self, halfway: State, direction: Direction) -> State {
  @half_drift(@kick(halfway, direction), direction)
}

fn Leapfrog.half_drift(self, state: State, direction: Direction) -> State {
  claim if succeeds { result.is_in_range(@word) and result.has_momentum_of(state) }
  claim if direction is :forward and state.is_in_range(@word) and succeeds {
    @drifts_to(state, result)
  }

  claim every before: State {
    if direction is :backward and @drifts_to(before, state) { succeeds and result == before }
  }

  claim if direction is :forward and state.is_in_range(@word) and fails cause {
    @drift_overflows(state, cause)
  }

  claim every after: State {
    if direction is :forward and @drifts_to(state, after) { succeeds and result == after }
  }

  displacements = @displacements(state.momenta)
  next = State { ..copy state, positions: moved(state.positions, displacements, direction) }
  next.check_range(@word)
  next
}

fn Leapfrog.displacements(self, momenta: [Vector]) -> List<Vector> {
  // Each star moves by p / m × dt / 2, rounded.
  claim result.size == momenta.size and every star in 0..momenta.size {
    @masses.get(star) is some(mass)
      and result[star].is_scaled(
        momenta[star],
        @half_dt.top() * mass.bottom(),
        @half_dt.bottom() * mass.top(),
      )
  }

  List.filled_by(momenta.size, star => momenta[star].scaled(@half_dt.over(@masses[star])))
}

fn Leapfrog.kick(self, state: State, direction: Direction) -> State {
  claim if succeeds { result.is_in_range(@word) and result.has_momentum_of(state) }
  claim if direction is :forward and state.is_in_range(@word) and succeeds {
    @kicks_to(state, result)
  }

  claim every before: State {
    if direction is :backward and @kicks_to(before, state) { succeeds and result == before }
  }

  claim if direction is :forward and state.is_in_range(@word) and fails cause {
    @kick_overflows(state, cause)
  }

  claim every after: State {
    if direction is :forward and @kicks_to(state, after) { succeeds and result == after }
  }

  impulses = @gravity.impulses(@masses, state.positions)
  next = State { ..copy state, momenta: moved(state.momenta, impulses, direction) }
  next.check_range(@word)
  next
}

fn moved(vectors: [Vector], changes: [Vector], direction: Direction) -> List<Vector> {
  require vectors.size == changes.size
  claim if direction is :forward { is_sum(result, vectors, changes) }
  claim every before: List<Vector> {
    if direction is :backward and is_sum(vectors, before, changes) { result == before }
  }

  claim every after: List<Vector> {
    if direction is :forward and is_sum(after, vectors, changes) { result == after }
  }

  claim every axis: Axis {
    total_along(result, axis)
      == total_along(vectors, axis) + direction.sign * total_along(changes, axis)
  }

  next = List.filled_by(vectors.size, star => match direction {
    :forward => vectors[star].plus(changes[star])
    :backward => vectors[star].minus(changes[star])
  })

  prove every before: List<Vector> {
    if direction is :backward and is_sum(vectors, before, changes) { next == before }
  } by {
    sums_cancel(vectors, next, before, changes)
  }

  prove every after: List<Vector> {
    if direction is :forward and is_sum(after, vectors, changes) { next == after }
  } by {
    sums_agree(next, after, vectors, changes)
  }

  next
}

// Whether one step forward leads from `before` to `after`, with no overflow on the way.
pub spec fn Leapfrog.steps_to(self, before: State, after: State) -> Bool {
  opaque
  any drifted: State, kicked: State {
    @drifts_to(before, drifted) and @kicks_to(drifted, kicked) and @drifts_to(kicked, after)
  }
}

pub spec fn Leapfrog.with_integer_bits(self, integer_bits: Bits) -> Leapfrog {
  Leapfrog { ..self, word: Word { ..@word, integer_bits } }
}

// The integer bits don't change where a step leads, but only whether it overflows.
pub proof fn Leapfrog.step_only_needs_room(
  self,
  integer_bits: Bits,
  before: State,
  halfway: State,
  after: State,
) {
  require @steps_to(before, after), @drifts_to(before, halfway)

  spec other = @with_integer_bits(integer_bits)
  claim other.steps_to(before, after)
    == (before.is_in_range(other.word)
      and halfway.is_in_range(other.word)
      and after.is_in_range(other.word))

  kicked = State { positions: halfway.positions, momenta: after.momenta }
  prove every drifted: State {
    if @drifts_to(before, drifted) or other.drifts_to(before, drifted) { drifted == halfway }
  } by {
    sums_agree(
      drifted.positions,
      halfway.positions,
      before.positions,
      @displacements(before.momenta),
    )
  }

  prove other.drifts_to(before, halfway)
    == (before.is_in_range(other.word) and halfway.is_in_range(other.word))
  prove if halfway.is_in_range(other.word) and after.is_in_range(other.word) {
    other.kicks_to(halfway, kicked) and other.drifts_to(kicked, after)
  }
}

pub spec fn Leapfrog.drifts_to(self, before: State, after: State) -> Bool {
  before.is_in_range(@word)
    and after.is_in_range(@word)
    and after.momenta == before.momenta
    and @displacements(after.momenta) returns _
    and is_sum(after.positions, before.positions, @displacements(after.momenta))
}

spec fn Leapfrog.kicks_to(self, before: State, after: State) -> Bool {
  before.is_in_range(@word)
    and after.is_in_range(@word)
    and after.positions == before.positions
    and after.positions.size == @masses.size
    and @gravity.impulses(@masses, after.positions) returns impulses
    and is_sum(after.momenta, before.momenta, impulses)
}

// Whether `cause` really happens in a step forward from `before`, in one of its three parts.
pub spec fn Leapfrog.overflows(self, before: State, cause: Overflow) -> Bool {
  opaque
  @drift_overflows(before, cause) or any drifted: State {
    @drifts_to(before, drifted)
      and (@kick_overflows(drifted, cause) or any kicked: State {
        @kicks_to(drifted, kicked) and @drift_overflows(kicked, cause)
      })
  }
}

spec fn Leapfrog.drift_overflows(self, before: State, cause: Overflow) -> Bool {
  cause is :position(star)
    and star < before.positions.size
    and @displacements(before.momenta) returns _
    and @word.overflows_sum(before.positions[star], @displacements(before.momenta)[star])
}

spec fn Leapfrog.kick_overflows(self, before: State, cause: Overflow) -> Bool {
  match cause {
    :position(_) => false
    :momentum(star) => star < before.momenta.size
      and before.positions.size == @masses.size
      and @gravity.impulses(@masses, before.positions) returns impulses
      and impulses.get(star) is some(impulse)
      and @word.overflows_sum(before.momenta[star], impulse)
    :collision(star, other) => @gravity.collide(before.positions, star, other)
  }
}

spec fn is_sum(sums: [Vector], left: [Vector], right: [Vector]) -> Bool {
  sums.size == left.size and sums.size == right.size and every star in 0..sums.size {
    every axis: Axis {
      sums[star].along(axis) == left[star].along(axis) + right[star].along(axis)
    }
  }
}

proof fn sums_cancel(sums: [Vector], one: [Vector], other: [Vector], changes: [Vector]) {
  require is_sum(sums, one, changes), is_sum(sums, other, changes)
  claim one == other

  prove every star in 0..one.size { one[star] == other[star] } by {
    one[star].equals_by_value(other[star])
  }
}

proof fn sums_agree(one: [Vector], other: [Vector], vectors: [Vector], changes: [Vector]) {
  require is_sum(one, vectors, changes), is_sum(other, vectors, changes)
  claim one == other

  prove every star in 0..one.size { one[star] == other[star] } by {
    one[star].equals_by_value(other[star])
  }
}

// A simulation of the stars at one precision.
import big { is_rounded_quotient }
import ./fraction { Fraction }
import ./leapfrog { Leapfrog, Physics, State }
import ./stars { Star }
import ./vector { Vector }
import ./word { Bits, Overflow, Word }

// Step 0 means that the start itself didn't fit.
pub data Stop { step: Size, cause: Overflow }

pub type Run {
  pub readonly leapfrog: Leapfrog,
  pub readonly start: State,
  pub readonly state: State,
  pub readonly steps: Size,
  pub readonly overflow: Stop?,
  pub readonly history: ProofOnly<List<State>>,  // The start, and the state after each step.
}
  claim @history.size == @steps + 1 and @history[0] == @start and @history[@steps] == @state
  claim every step in 0..@steps { @leapfrog.steps_to(@history[step], @history[step + 1]) }
  // Total momentum never changes.
  claim @state.has_momentum_of(@start)
  // No overflow goes unnoticed.
  claim if @overflow is none {
    every past in @history { past.is_in_range(@leapfrog.word) }
  }
  // None is made up.
  claim if @overflow is some(stop) {
    if stop.step == 0 {
      @steps == 0 and @start.is_out_of_range(@leapfrog.word, stop.cause)
    } else {
      stop.step == @steps + 1 and @leapfrog.overflows(@state, stop.cause)
    }
  }

pub fn Run.new(stars: [Star], physics: Physics, word: Word) -> Run {
  claim result.last_step() == 0 and result.word() == word and result.solves(stars, physics)

  start = round_stars(stars, word.fraction_bits)
  var overflow: Stop? = none
  start.check_range(word) catch cause { overflow = Stop { step: 0, cause } }

  // Stated here, this keeps the proof of Run's claims short.
  prove (overflow is none) == start.is_in_range(word)
  Run {
    leapfrog: Leapfrog(word, physics, stars.map(star => star.mass)),
    start,
    state: start,
    steps: 0,
    overflow,
    history: proof_only([start]),
  }
}

fn round_stars(stars: [Star], bits: Size) -> State {
  claim is_rounded_start(result, stars, bits)

  one = Fraction.whole(1).shifted(bits)
  State {
    positions: stars.map(star => round_vector(star.x, star.y, star.z, one)),
    momenta: stars.map(star => round_vector(star.vx, star.vy, star.vz, star.mass.times(one))),
  }
}

fn round_vector(x: Fraction, y: Fraction, z: Fraction, scale: Fraction) -> Vector {
  claim is_rounded(result, x, y, z, scale.top(), scale.bottom())

  Vector {
    x: x.times(scale).rounded(:half_even),
    y: y.times(scale).rounded(:half_even),
    z: z.times(scale).rounded(:half_even),
  }
}

// Whether the run has these stars' masses, started from them, and obeys this physics.
pub spec fn Run.solves(self, stars: [Star], physics: Physics) -> Bool {
  @leapfrog.masses == stars.map(star => star.mass)
    and is_rounded_start(@start, stars, @leapfrog.word.fraction_bits)
    and @leapfrog.obeys(physics)
}

// Whether each position and momentum is the nearest to the star's own that the precision has.
spec fn is_rounded_start(start: State, stars: [Star], bits: Int) -> Bool {
  opaque
  one = big.power(2, bits)
  start.positions.size == stars.size and every at, star in stars {
    is_rounded(start.positions[at], star.x, star.y, star.z, one, 1)
      and is_rounded(
        start.momenta[at],
        star.vx,
        star.vy,
        star.vz,
        star.mass.top() * one,
        star.mass.bottom(),
      )
  }
}

// Whether `vector` is (x, y, z) times top / bottom, rounded to the nearest.
spec fn is_rounded(
  vector: Vector,
  x: Fraction,
  y: Fraction,
  z: Fraction,
  top: Int,
  bottom: Int,
) -> Bool {
  opaque
  is_rounded_quotient(vector.along(:x), x.top() * top, x.bottom() * bottom, :half_even)
    and is_rounded_quotient(vector.along(:y), y.top() * top, y.bottom() * bottom, :half_even)
    and is_rounded_quotient(vector.along(:z), z.top() * top, z.bottom() * bottom, :half_even)
}

// Whether this is the same run as `earlier`, and nothing that had happened by then has changed.
pub spec fn Run.continues(self, earlier: Run) -> Bool {
  identical(@leapfrog, earlier.leapfrog)
    and @start == earlier.start
    and earlier.history.is_prefix_of(@history)
    and if earlier.overflow is none {
      not @has_overflowed_by(earlier.steps)
    } else {
      @overflow == earlier.overflow
    }
}

pub spec fn Run.has_overflowed_by(self, step: Int) -> Bool {
  @overflow is some(stop) and stop.step <= step
}

pub fn Run.word(self) -> Word { @leapfrog.word }

// The last step that the run has taken, or overflowed in.
pub spec fn Run.last_step(self) -> Int {
  if @overflow is some(stop) { stop.step } else { @steps }
}

// Returns the stars as they are now, exactly, in the user's units.
pub fn Run.stars(self) -> List<Star> {
  one = Fraction.whole(1).shifted(@word().fraction_bits)
  List.filled_by(@leapfrog.masses.size, star => {
    mass = @leapfrog.masses[star]
    (x, y, z) = divide_vector(@state.positions[star], one)
    (vx, vy, vz) = divide_vector(@state.momenta[star], mass.times(one))
    Star { mass, x, y, z, vx, vy, vz }
  })
}

fn divide_vector(vector: Vector, scale: Fraction) -> (Fraction, Fraction, Fraction) {
  (
    Fraction.from_integer(vector.x).over(scale),
    Fraction.from_integer(vector.y).over(scale),
    Fraction.from_integer(vector.z).over(scale),
  )
}

// Takes one step forward. A run that overflows stays where it was, for good.
pub fn Run.advance(edit self) {
  claim @continues(old self)
  claim if old @overflow is none { @last_step() == old @steps + 1 }
  claim @history == if @overflow is none { old @history + [@state] } else { old @history }

  if @overflow is not none { return }
  next = @leapfrog.step(@state, :forward) catch cause {
    @overflow = Stop { step: @steps + 1, cause }
    return
  }

  @history = proof_only(@history + [next])
  @state = next
  @steps += 1
}

// Returns the state that's reached by taking as many steps backward as the run has taken forward.
pub fn Run.rewound(self) -> State {
  // Running forward and then backward restores every starting bit.
  claim succeeds and result == @start
  claim Leapfrog.step(direction: :backward).calls.size == @steps

  var state = @state
  for step in reverse 0..@steps {
    invariant state == @history[step]
    invariant Leapfrog.step(direction: :backward).calls.size == @steps - step

    state = @leapfrog.step(state, :backward)
  }

  state
}

// Returns the run's word, without the integer bits that it never used.
pub fn Run.trimmed_word(self) -> Word {
  require @overflow is none
  claim result.fraction_bits == @word().fraction_bits and result.length() <= @word().length()

  // The run would take the very same steps with these integer bits or more, and not with fewer.
  claim every bits: Bits { @repeats_with(bits, @steps) == (bits >= result.integer_bits) }

  var state = @start, used = @start.bit_length()
  for step in 0..@steps {
    invariant state == @history[step] and used < @word().length()
    invariant every bits: Bits {
      @repeats_with(bits, step) == (used <= bits + @word().fraction_bits)
    }

    // A star that turns around is furthest out halfway through a step, and can overflow there.
    (halfway, next) = @leapfrog.replay_step(state)
    state = next
    used = max(used, max(halfway.bit_length(), state.bit_length()))
    prove every bits: Bits {
      @repeats_with(bits, step + 1) == (used <= bits + @word().fraction_bits)
    } by {
      @leapfrog.step_only_needs_room(bits, @history[step], halfway, state)
    }
  }

  Word { ..@word(), integer_bits: max(used - @word().fraction_bits, 0) }
}

// Whether the start and the first `count` steps would be just the same with these integer bits, and
// nothing would overflow on the way.
spec fn Run.repeats_with(self, integer_bits: Bits, count: Int) -> Bool {
  other = @leapfrog.with_integer_bits(integer_bits)
  count <= @steps
    and @start.is_in_range(other.word)
    and every step in 0..count { other.steps_to(@history[step], @history[step + 1]) }
}

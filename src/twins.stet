// The reference, its nudged twin and their two finer copies, which take their steps together.
import ./comparison { distance_now, furthest, is_furthest, worst_gap_of }
import ./distance { Distance }
import ./run { Run, Stop }
import ./stars { Star }
import ./study { Plan }

const finer_copy_extra_bits = 64

// A run and its finer copy.
pub data RunAndCopy {
  run: Run,
  finer: Run,
  rounding: Distance,  // The furthest apart that they've been.
}

fn RunAndCopy.new(plan: Plan) -> RunAndCopy {
  claim result.solves(plan.stars, plan) and result.is_at(0)

  run = plan.start(plan.precisions.finest())
  finer = plan.start(plan.precisions.finest() + finer_copy_extra_bits)
  RunAndCopy { rounding: distance_now(run, finer), run, finer }
}

fn RunAndCopy.advance(edit self) {
  proved require @is_going() and @is_at(@run.steps)
  claim @continues(old self) and @is_at(old @run.steps + 1)

  @run.advance()
  @finer.advance()
  @rounding = furthest(@rounding, @run, @finer)
}

// The distances mean nothing once a run has overflowed, since it's then a step behind.
pub type Twins {
  pub readonly reference: RunAndCopy,
  pub readonly twin: RunAndCopy,
  pub readonly step: Size,
  pub readonly separation: Distance,  // The furthest that the twin has been from the reference.
}
  // No run goes on after another has overflowed, so an overflow is the earliest of all four.
  claim @reference.is_at(@step) and @twin.is_at(@step)
  claim @reference.finer.word().fraction_bits == @twin.finer.word().fraction_bits
  claim if @are_going() {
    is_furthest(@separation, @reference.run, @twin.run, @step + 1)
  }

pub fn Twins.new(plan: Plan, nudged: Plan) -> Twins {
  proved require nudged.precisions == plan.precisions
  claim result.step == 0
  claim result.reference.solves(plan.stars, plan) and result.twin.solves(nudged.stars, nudged)

  (reference, twin) = (RunAndCopy(plan), RunAndCopy(nudged))
  Twins { separation: distance_now(reference.run, twin.run), reference, twin, step: 0 }
}

// Stops early at a step in which any run overflows.
pub fn Twins.advance_to(edit self, last: Size) {
  proved require @step <= last
  claim @continues(old self) and @step <= last and if @are_going() { @step == last }

  while @step < last and @overflow() is none {
    invariant @continues(old self) and @step <= last

    @advance()
  }
}

fn Twins.advance(edit self) {
  proved require @are_going()
  claim @continues(old self) and @step == old @step + 1

  @reference.advance()
  @twin.advance()
  @step += 1
  @separation = furthest(@separation, @reference.run, @twin.run)
}

pub fn Twins.overflow(self) -> Stop? {
  claim (result is none) == @are_going()

  @reference.run.overflow
    else @twin.run.overflow
    else @reference.finer.overflow
    else @twin.finer.overflow
}

pub fn Twins.rounding(self) -> Distance {
  proved require @are_going()
  claim @is_rounding_at(@step, result)

  larger = @reference.rounding.max(@twin.rounding)
  spec bits = @reference.finer.word().fraction_bits

  // Both copies have the same bits, so the larger distance has the larger gap.
  prove @reference.rounding.is_gap(@reference.worst_gap(@step), bits)
  prove @twin.rounding.is_gap(@twin.worst_gap(@step), bits)
  prove larger.is_gap(max(@reference.worst_gap(@step), @twin.worst_gap(@step)), bits)
  larger
}

// Whether both runs follow the plan from these stars, at its finest precision and 64 bits finer.
pub spec fn RunAndCopy.solves(self, stars: [Star], plan: Plan) -> Bool {
  @run.solves(stars, plan.physics)
    and @finer.solves(stars, plan.physics)
    and @run.word().integer_bits == plan.integer_bits
    and @finer.word().integer_bits == plan.integer_bits
    and @run.word().fraction_bits == plan.precisions.finest()
    and @finer.word().fraction_bits == plan.precisions.finest() + 64
}

spec fn RunAndCopy.is_going(self) -> Bool { @run.overflow is none and @finer.overflow is none }

pub spec fn Twins.are_going(self) -> Bool { @reference.is_going() and @twin.is_going() }

// Whether each run has taken just this many steps, or overflowed in the last of them.
spec fn RunAndCopy.is_at(self, step: Int) -> Bool {
  @run.last_step() == step
    and @finer.last_step() == step
    and if @is_going() { is_furthest(@rounding, @run, @finer, step + 1) }
}

// Whether `rounding` is the furthest that either run has been from its finer copy, up to this step.
pub spec fn Twins.is_rounding_at(self, step: Int, rounding: Distance) -> Bool {
  0 <= step <= min(@reference.steps(), @twin.steps())
    and rounding.is_gap(
      max(@reference.worst_gap(step), @twin.worst_gap(step)),
      @reference.finer.word().fraction_bits,
    )
}

spec fn RunAndCopy.steps(self) -> Int { min(@run.steps, @finer.steps) }
spec fn RunAndCopy.worst_gap(self, step: Int) -> Int { worst_gap_of(@run, @finer, step + 1) }

spec fn RunAndCopy.continues(self, earlier: RunAndCopy) -> Bool {
  @run.continues(earlier.run) and @finer.continues(earlier.finer)
}

pub spec fn Twins.continues(self, earlier: Twins) -> Bool {
  @reference.continues(earlier.reference) and @twin.continues(earlier.twin)
}

// The reference, its nudged twin and their two finer copies, which take their steps together.
import ./distance { Distance }
import ./run { Run, Stop }
import ./study { Plan }

const finer_copy_extra_bits = 64

// A run and its finer copy.
pub data Pair {
  run: Run,
  finer: Run,
  rounding: Distance,  // The furthest apart that they've been.
}

fn Pair.new(plan: Plan) -> Pair {
  run = plan.start(plan.precisions.finest())
  finer = plan.start(plan.precisions.finest() + finer_copy_extra_bits)
  Pair { rounding: gap(run, finer), run, finer }
}

fn Pair.advance(edit self) {
  @run.advance()
  @finer.advance()
  @rounding = @rounding.max(gap(@run, @finer))
}

// The distances mean nothing once a run has overflowed, since it's then a step behind.
pub type Twins {
  pub readonly reference: Pair,
  pub readonly twin: Pair,
  pub readonly step: Size,
  pub readonly separation: Distance,  // The furthest that the twin has been from the reference.
}

pub fn Twins.new(plan: Plan, nudged: Plan) -> Twins {
  (reference, twin) = (Pair(plan), Pair(nudged))
  Twins { separation: gap(reference.run, twin.run), reference, twin, step: 0 }
}

// Stops early at a step in which any run overflows.
pub fn Twins.advance_to(edit self, last: Size) {
  while @step < last and @overflow() is none { @advance() }
}

fn Twins.advance(edit self) {
  @reference.advance()
  @twin.advance()
  @step += 1
  @separation = @separation.max(gap(@reference.run, @twin.run))
}

pub fn Twins.overflow(self) -> Stop? {
  @reference.run.overflow
    else @twin.run.overflow
    else @reference.finer.overflow
    else @twin.finer.overflow
}

pub fn Twins.rounding(self) -> Distance { @reference.rounding.max(@twin.rounding) }

fn gap(coarse: Run, fine: Run) -> Distance {
  Distance.between(coarse.state, coarse.word().fraction_bits, fine.state, fine.word().fraction_bits)
}

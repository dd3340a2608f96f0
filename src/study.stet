// Runs all the precisions side by side, and recommends one.
import parallel
import ./checkpoint { Checkpoint, checkpoints_stay_true }
import ./comparison { has_strayed }
import ./departure_search { DepartureSearch }
import ./distance { Distance }
import ./fraction { Fraction }
import ./leapfrog { Physics }
import ./precisions { Precisions }
import ./run { Run }
import ./stars { Star }
import ./trial { Trial }
import ./word { Bits, Word }

pub data Plan {
  stars: List<Star>,
  physics: Physics,
  steps: Size,
  tolerance: Fraction,
  integer_bits: Bits,
  precisions: Precisions,
}

fn Plan.word(self, fraction_bits: Size) -> Word {
  Word { integer_bits: @integer_bits, fraction_bits }
}

pub fn Plan.start(self, bits: Size) -> Run { Run(@stars, @physics, @word(bits)) }

pub fn Plan.time_at(self, step: Size) -> Fraction { @physics.dt.times(Fraction.whole(step)) }

// Runs can agree just because they all round a star's motion away. This says whether the
// reference's roundings could add up to more than the tolerance, if each lost half of its last bit
// along all three axes. It can't tell how much an unstable cluster would magnify them.
pub fn Plan.has_coarse_reference(self) -> Bool {
  // After the start, a position is rounded in each half step, and a momentum for each other star.
  position_roundings = Fraction.whole(1 + 2 * @steps)
  momentum_roundings =
    Fraction.whole(@steps).times(Fraction.whole(@stars.size - 1)).plus(Fraction.whole(1))
  @stars.any(star => {
    drift = momentum_roundings.over(star.mass).times(@time_at(@steps))
    lost = position_roundings.plus(drift).over(Fraction.whole(2).shifted(@precisions.finest()))
    Distance { squared: lost.times(lost).times(Fraction.whole(3)) }.exceeds(@tolerance)
  })
}

const checkpoint_intervals = 10

fn Plan.is_checkpoint(self, step: Size) -> Bool {
  step == @steps or step % @steps.ceil_div(checkpoint_intervals) == 0
}

pub type Study {
  pub readonly plan: Plan,
  pub readonly reference: Run,
  pub readonly trials: List<Trial>,  // The cheapest is first.
  pub readonly checkpoints: List<Checkpoint>,
}
  claim @reference.overflow is not none or @reference.steps == @plan.steps
  claim @reference.last_step() <= @plan.steps
  claim @plan.is_run_by(@reference, @plan.precisions.bits.size - 1)
  claim @plan.is_tried_by(@trials, @reference)
  claim every checkpoint in @checkpoints { checkpoint.is_true_of(@trials, @reference) }

// Whether a run solves this plan's problem, at the precision that has this index.
spec fn Plan.is_run_by(self, run: Run, index: Int) -> Bool {
  run.solves(@stars, @physics)
    and run.word().integer_bits == @integer_bits
    and @precisions.bits.get(index) == run.word().fraction_bits
}

// Whether each coarser precision has a trial, which has been compared with all of the reference.
spec fn Plan.is_tried_by(self, trials: [Trial], reference: Run) -> Bool {
  trials.size == @precisions.bits.size - 1 and every index in 0..trials.size {
    @is_run_by(trials[index].run, index) and trials[index].is_up_to_date(reference, @tolerance)
  }
}

// If the reference overflows, there's nothing left to compare with, so all the runs end there.
pub fn Study.conduct(plan: Plan) -> Study {
  claim result.plan == plan

  var reference = plan.start(plan.precisions.finest())
  var trials =
    plan.precisions.coarser().map(bits => Trial(plan.start(bits), reference, plan.tolerance))
  var checkpoints: List<Checkpoint> = [Checkpoint(trials, reference)]
  while reference.overflow is none and reference.steps < plan.steps {
    // Study's claims hold after every step.
    invariant reference.last_step() <= plan.steps
      and plan.is_tried_by(trials, reference)
      and plan.is_run_by(reference, plan.precisions.bits.size - 1)
      and every checkpoint in checkpoints { checkpoint.is_true_of(trials, reference) }

    spec earlier_reference = reference
    spec earlier_trials = trials
    reference.advance()
    proof checkpoints_stay_true(checkpoints, trials, earlier_reference, trials, reference)
    if reference.overflow is not none { break }
    follow_all(edit trials, reference, plan.tolerance)
    proof checkpoints_stay_true(checkpoints, earlier_trials, earlier_reference, trials, reference)
    if plan.is_checkpoint(reference.steps) { checkpoints.push(Checkpoint(trials, reference)) }
  }

  Study { plan, reference, trials, checkpoints }
}

fn follow_all(edit trials: [Trial], reference: Run, tolerance: Fraction) {
  proved require every trial in trials {
    trial.has_compared(trial.run.steps + 1, reference, tolerance)
      and trial.run.last_step() <= reference.steps
  }

  claim every index in 0..trials.size {
    trials[index].run.continues((old trials)[index].run)
      and trials[index].is_up_to_date(reference, tolerance)
  }

  for at in 0..trials.size { trials[at].follow(reference, tolerance) }
}

// Takes every run backward to its start. It's proved that they get there, but the report tells the
// user that they did, so they really go.
pub fn Study.rewinds_exactly(self) -> Bool {
  claim result

  runs = [@reference] + @trials.map(trial => trial.run)
  reached = parallel.map(runs, run => {
    claim Run.rewound(run) returned _

    run.rewound()
  }) catch _ {
    return false
  }

  // The starts aren't taken from `runs`, so that leaving a run out of it breaks the claim.
  reached == [@reference.start] + @trials.map(trial => trial.run.start)
}

// Returns the cheapest run that stayed within the tolerance. That's the reference if no other did.
pub fn Study.recommended(self) -> read Run? {
  claim (result is none) == (@reference.overflow is not none)

  // A precision that overflows is never recommended.
  claim if result is some(run) {
    run.overflow is none and every state in run.history { state.is_in_range(run.word()) }
  }

  // Nor is one that skipped a step, or strayed from the reference at any step.
  claim if result is some(run) {
    run.steps == @plan.steps and (identical(run, @reference) or @stayed_close(run))
  }

  // It solved the problem that was asked, at one of the precisions that were given.
  claim if result is some(run) {
    any index in 0..@plan.precisions.bits.size { @plan.is_run_by(run, index) }
  }

  // No shorter word would have done.
  claim if result is some(run) {
    run.word().fraction_bits <= @reference.word().fraction_bits and every trial in @trials {
      if trial.run.overflow is none and @stayed_close(trial.run) {
        run.word().fraction_bits <= trial.run.word().fraction_bits
      }
    }
  }

  if @reference.overflow is not none { return none }
  index = @trials.find_where(trial => trial.run.overflow is none and trial.departure is none)
    else return @reference
  @trials[index].run
}

pub fn Study.recommends_reference(self) -> Bool {
  claim result == (@recommended() is some(run) and identical(run, @reference))

  @recommended() is some(run) and run.word() == @reference.word()
}

pub spec fn Study.stayed_close(self, run: Run) -> Bool {
  every step in 0..=@plan.steps { not has_strayed(run, @reference, step, @plan.tolerance) }
}

const check_run_extra_bits = 64

// Compares the recommended run with a finer one than the reference, which may have rounded away the
// same detail as the run that it vouched for. There's none unless a cheaper run is recommended.
pub fn Study.check_run(self) -> DepartureSearch? {
  claim (result is not none)
    == (@recommended() is some(run) and run.word().fraction_bits < @reference.word().fraction_bits)
  claim if result is some(finer) and @recommended() is some(run) {
    finer.has_followed(run, @plan.tolerance)
      and finer.run.solves(@plan.stars, @plan.physics)
      and finer.run.word().integer_bits == @plan.integer_bits
      and finer.run.word().fraction_bits == @reference.word().fraction_bits + 64
  }

  checked = try @recommended()
  if @recommends_reference() { return none }
  bits = @plan.precisions.finest() + check_run_extra_bits
  DepartureSearch.conduct(@plan.start(bits), checked, @plan.tolerance)
}

// A run that's compared with the finest one, the reference, at the start and after every step.
import ./comparison { furthest, has_strayed, is_furthest }
import ./distance { Distance, share_place }
import ./fraction { Fraction }
import ./run { Run }

pub type Trial {
  pub readonly run: Run,
  pub readonly departure: Size?,  // The first step at which a star was beyond the tolerance.
  pub readonly worst_error: Distance,
}

pub fn Trial.new(take run: Run, reference: Run, tolerance: Fraction) -> Trial {
  require run.steps == 0, reference.steps == 0
  proved require run.last_step() == 0
  require run.word().fraction_bits <= reference.word().fraction_bits
  claim identical(result.run, old run) and result.is_up_to_date(reference, tolerance)

  var trial = Trial { run, departure: none, worst_error: Distance { squared: Fraction.whole(0) } }
  trial.compare(reference, tolerance)
  trial
}

// Takes the step that the reference has just taken.
pub fn Trial.follow(edit self, reference: Run, tolerance: Fraction) {
  proved require @has_compared(@run.steps + 1, reference, tolerance)
  proved require @run.last_step() <= reference.steps
  require @run.overflow is not none or @run.steps + 1 == reference.steps
  claim @run.continues(old @run) and @is_up_to_date(reference, tolerance)

  @run.advance()
  if @run.overflow is none { @compare(reference, tolerance) }
}

fn Trial.compare(edit self, reference: Run, tolerance: Fraction) {
  proved require @has_compared(@run.steps, reference, tolerance)
  require @run.steps == reference.steps
  claim identical(@run, old @run) and @has_compared(@run.steps + 1, reference, tolerance)

  @worst_error = furthest(@worst_error, @run, reference)
  if @departure is none and @worst_error.exceeds(tolerance) { @departure = @run.steps }
}

// Whether the trial has been compared at every step that the reference took, until it overflowed.
pub spec fn Trial.is_up_to_date(self, reference: Run, tolerance: Fraction) -> Bool {
  @is_level_with(reference) and @has_compared(@run.steps + 1, reference, tolerance)
}

// Whether the run has taken just the reference's steps, or overflowed in one of them.
pub spec fn Trial.is_level_with(self, reference: Run) -> Bool {
  if @run.overflow is none {
    @run.steps == reference.steps
  } else {
    @run.has_overflowed_by(reference.steps)
  }
}

// Whether `departure` and `worst_error` are right for the first `count` states of the two runs.
pub spec fn Trial.has_compared(self, count: Int, reference: Run, tolerance: Fraction) -> Bool {
  is_furthest(@worst_error, @run, reference, count) and match @departure {
    none => not @worst_error.is_beyond(tolerance)
      and every step in 0..count { not has_strayed(@run, reference, step, tolerance) }
    some(first) => first < count
      and has_strayed(@run, reference, first, tolerance)
      and every step in 0..first { not has_strayed(@run, reference, step, tolerance) }
  }
}

// A precision is never credited with a digit that it lost, nor denied one that it kept. A decimal
// place counts just when no star, at any step so far, was off by more than half a unit in it.
pub proof fn credits_only_surviving_digits(
  error: Distance,
  run: Run,
  reference: Run,
  count: Int,
  place: Int,
) {
  require is_furthest(error, run, reference, count), place > 0

  spec coarse_bits = run.word().fraction_bits
  spec fine_bits = reference.word().fraction_bits
  claim if error.correct_places() returns places {
    is_credited = if places is some(last) { place <= last } else { true }
    is_credited == every step in 0..count {
      share_place(run.history[step], coarse_bits, reference.history[step], fine_bits, place)
    }
  }

  (coarse, fine) = (run.history[..count], reference.history[..count])
  distance.worst_gap_decides_place(error, coarse, coarse_bits, fine, fine_bits, place)
  distance.correct_places_are_spared(error, place)
}

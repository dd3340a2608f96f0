// Finds the first step at which a new run departs from one that has finished.
import ./comparison { has_strayed }
import ./distance { Distance }
import ./fraction { Fraction }
import ./run { Run }

pub data DepartureSearch {
  run: Run,
  departure: Size?,  // The first step at which the two runs were more than the tolerance apart.
}

// Takes `run` through the steps that `finished` took, until the two depart or it overflows.
pub fn DepartureSearch.conduct(
  take run: Run,
  finished: Run,
  tolerance: Fraction,
) -> DepartureSearch {
  proved require run.last_step() == 0
  claim result.run.continues(old run) and result.has_followed(finished, tolerance)

  var state = finished.start
  loop {
    invariant run.continues(old run) and run.last_step() <= finished.steps
    invariant run.last_step() == run.steps and state == finished.history[run.steps]
    invariant every step in 0..run.steps { not has_strayed(finished, run, step, tolerance) }

    error =
      Distance.between(state, finished.word().fraction_bits, run.state, run.word().fraction_bits)
    if error.exceeds(tolerance) { return DepartureSearch { departure: run.steps, run } }
    if run.steps == finished.steps { break }

    run.advance()
    if run.overflow is not none { break }
    (_, next) = finished.leapfrog.replay_step(state)
    state = next
  }

  DepartureSearch { run, departure: none }
}

// Whether this ended at the first step where `finished` strayed from it. If there's none, it went
// on to the last step, or until it overflowed.
pub spec fn DepartureSearch.has_followed(self, finished: Run, tolerance: Fraction) -> Bool {
  @run.last_step() <= finished.steps and match @departure {
    some(first) => first == @run.last_step()
      and has_strayed(finished, @run, first, tolerance)
      and every step in 0..first { not has_strayed(finished, @run, step, tolerance) }
    none => (@run.overflow is not none or @run.steps == finished.steps)
      and every step in 0..=@run.steps { not has_strayed(finished, @run, step, tolerance) }
  }
}

// A run that's finer than the reference, which may have rounded away the same detail as the run
// that it vouched for. The nudged twin's departure from the reference is found in the same way.
import ./comparison { has_strayed }
import ./distance { Distance }
import ./fraction { Fraction }
import ./run { Run }

pub data CheckRun {
  run: Run,
  departure: Size?,  // The first step at which the checked run was beyond the tolerance from it.
}

// Takes `run` through the steps that `checked` took, until the two depart or it overflows.
pub fn CheckRun.conduct(take run: Run, checked: Run, tolerance: Fraction) -> CheckRun {
  proved require run.last_step() == 0
  claim result.run.continues(old run) and result.has_checked(checked, tolerance)

  // A run doesn't store its past, so the checked one's states are worked out again.
  var state = checked.start
  loop {
    invariant run.continues(old run) and run.last_step() <= checked.steps
    invariant run.last_step() == run.steps and state == checked.history[run.steps]
    invariant every step in 0..run.steps { not has_strayed(checked, run, step, tolerance) }

    error =
      Distance.between(state, checked.word().fraction_bits, run.state, run.word().fraction_bits)
    if error.exceeds(tolerance) { return CheckRun { departure: run.steps, run } }
    if run.steps == checked.steps { break }

    run.advance()
    if run.overflow is not none { break }
    state = checked.leapfrog.step(state, :forward) catch _ { panic("a step couldn't be repeated") }
  }

  CheckRun { run, departure: none }
}

// Whether this ended at the first step where `checked` strayed from it. If there's none, it went on
// to the last step, or until it overflowed.
pub spec fn CheckRun.has_checked(self, checked: Run, tolerance: Fraction) -> Bool {
  @run.last_step() <= checked.steps and match @departure {
    some(first) => first == @run.last_step()
      and has_strayed(checked, @run, first, tolerance)
      and every step in 0..first { not has_strayed(checked, @run, step, tolerance) }
    none => (@run.overflow is not none or @run.steps == checked.steps)
      and every step in 0..=@run.steps { not has_strayed(checked, @run, step, tolerance) }
  }
}

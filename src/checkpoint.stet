// A row of the table of digits over time.
import ./comparison { is_furthest }
import ./distance { Distance }
import ./run { Run }
import ./trial { Trial }

// Each trial's worst error up to a step, or none if it has overflowed.
pub data Checkpoint { step: Size, worst_errors: List<Distance?> }

pub fn Checkpoint.new(trials: [Trial], reference: Run) -> Checkpoint {
  proved require every trial in trials {
    trial.is_level_with(reference)
      and is_furthest(trial.worst_error, trial.run, reference, trial.run.steps + 1)
  }

  claim result.is_true_of(trials, reference)

  worst_errors =
    trials.map(trial => if trial.run.overflow is none { some(trial.worst_error) } else { none })
  Checkpoint { step: reference.steps, worst_errors }
}

pub spec fn Checkpoint.is_true_of(self, trials: [Trial], reference: Run) -> Bool {
  opaque
  @worst_errors.size == trials.size and every index in 0..trials.size {
    is_entry(@worst_errors[index], @step, trials[index].run, reference)
  }
}

spec fn is_entry(worst: Distance?, step: Int, run: Run, reference: Run) -> Bool {
  opaque
  (worst is none) == run.has_overflowed_by(step)
    and if worst is some(error) { is_furthest(error, run, reference, step + 1) }
}

// A checkpoint is about the past, so it stays true as the runs go on.
pub proof fn checkpoints_stay_true(
  checkpoints: [Checkpoint],
  earlier_trials: [Trial],
  earlier_reference: Run,
  trials: [Trial],
  reference: Run,
) {
  require reference.continues(earlier_reference), trials.size == earlier_trials.size
  require every index in 0..trials.size { trials[index].run.continues(earlier_trials[index].run) }
  require every row in checkpoints { row.is_true_of(earlier_trials, earlier_reference) }
  claim every row in checkpoints { row.is_true_of(trials, reference) }

  prove every row in checkpoints { row.is_true_of(trials, reference) } by {
    prove every index in 0..trials.size {
      is_entry(row.worst_errors[index], row.step, trials[index].run, reference)
    } by {
      prove is_entry(
        row.worst_errors[index],
        row.step,
        earlier_trials[index].run,
        earlier_reference,
      )
    }
  }
}

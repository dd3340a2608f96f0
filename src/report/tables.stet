// A study's two tables: what became of each precision, and its digits over time.
import unicode
import ../distance { Distance }
import ../run { Run }
import ../study { Study }
import ../trial { Trial }
import ./wording { at_step, overflow, right_aligned }

pub fn precision_table(study: Study) -> Text {
  var rows: List<List<Text>> = [["bits", "word", "worst error", "digits", "result"]]
  for trial in study.trials {
    has_finished = trial.run.overflow is none and study.reference.overflow is none
    surviving = if has_finished { digits(trial.worst_error) } else { "-" }
    rows.push(word_cells(trial.run) + ["{trial.worst_error}", surviving, outcome(study, trial)])
  }

  var role = "reference"
  if study.reference.overflow is some(stop) { role += "; {overflow(study.plan, stop)}" }
  rows.push(word_cells(study.reference) + ["-", "-", role])
  unicode.format_table(rows, [:right, :right, :right, :right])
}

fn word_cells(run: Run) -> List<Text> { ["{run.word().fraction_bits}", "{run.word().length()}"] }

fn digits(error: Distance) -> Text {
  if error.correct_places() is some(places) { "{places}" } else { "all" }
}

fn outcome(study: Study, trial: Trial) -> Text {
  var events = List<Text>()
  if trial.departure is some(step) { events.push("departs {at_step(study.plan, step)}") }
  if trial.run.overflow is some(stop) { events.push(overflow(study.plan, stop)) }
  if not events.is_empty() { return events.join("; ") }
  if study.reference.overflow is none {
    "stays within tolerance"
  } else {
    "within tolerance until the reference overflows"
  }
}

pub fn timeline(study: Study) -> Text {
  headings = study.trials.map(trial => trial.run.word().fraction_bits.with_noun("bit", "bits"))
  var rows: List<List<Text>> = [["step", "t"] + headings]
  for checkpoint in study.checkpoints {
    cells =
      checkpoint.worst_errors.map(worst => if worst is some(error) { digits(error) } else { "-" })
    rows.push([checkpoint.step.with_commas(), "{study.plan.time_at(checkpoint.step)}"] + cells)
  }

  "Decimal digits that survive over time:\n{right_aligned(rows)}"
}

// Puts a study into words and tables.
import big { power }
import unicode
import ./distance { Distance }
import ./experiment { Experiment, Row }
import ./fraction { Fraction }
import ./run { Run, Stop }
import ./study { Plan, Study }
import ./trial { Trial }
import ./verdict { Growth, Verdict, grows_early, grows_late, has_small_rounding, keeps_energy }

pub fn render(study: Study, trim: Bool) -> Text {
  // The report says that the runs were taken backward, so they have to be.
  claim Study.rewinds_exactly(study) returned true

  // A departure from the check run is never left out, or hidden by another warning.
  claim if study.check_run() is some(finer) and finer.departure is some(step) {
    result.ends_with("departs from it {at_step(study.plan, step)}. Add a finer precision.\n")
  }

  "{measurements(study)}\n{recommendation(study, trim)}"
}

// Trimming replaces the "Recommended" line, if there is one, and changes no other byte.
pub proof fn trim_changes_one_line(study: Study) {
  claim if render(study, true) returns trimmed and render(study, false) returns plain {
    if study.recommended() is some(run) {
      (before, after) = (measurements(study), warning(study, run))
      trimmed == "{before}\n{recommended_line(run, true)}\n{after}"
        and plain == "{before}\n{recommended_line(run, false)}\n{after}"
    } else {
      trimmed == plain
    }
  }
}

fn measurements(study: Study) -> Text {
  [heading(study.plan), precision_table(study), timeline(study), reversal(study)].join("\n")
}

fn heading(plan: Plan) -> Text {
  stars = plan.stars.size.with_noun("star", "stars")
  steps = plan.steps.with_noun("step", "steps")
  "{stars}, {steps} of {plan.physics.dt} to t = {plan.time_at(plan.steps)}, tolerance {plan.tolerance}\n"
}

fn at_step(plan: Plan, step: Size) -> Text {
  claim result.starts_with("at step {step.with_commas()} ")

  "at step {step.with_commas()} (t = {plan.time_at(step)})"
}

fn precision_table(study: Study) -> Text {
  var rows: List<List<Text>> = [["bits", "word", "worst error", "digits", "result"]]
  for trial in study.trials {
    has_finished = trial.run.overflow is none and study.reference.overflow is none
    surviving = if has_finished { digits(trial.worst_error) } else { "-" }
    rows.push(word_cells(trial.run) + ["{trial.worst_error}", surviving, outcome(study, trial)])
  }

  var role = "reference"
  if study.reference.overflow is some(stop) { role += "; {overflow(study.plan, stop)}" }
  rows.push(word_cells(study.reference) + ["-", "-", role])
  unicode.format_table(rows, [:right, :right, :right, :right])
}

fn word_cells(run: Run) -> List<Text> { ["{run.word().fraction_bits}", "{run.word().length()}"] }

fn digits(error: Distance) -> Text {
  if error.correct_places() is some(places) { "{places}" } else { "all" }
}

fn outcome(study: Study, trial: Trial) -> Text {
  var events = List<Text>()
  if trial.departure is some(step) { events.push("departs {at_step(study.plan, step)}") }
  if trial.run.overflow is some(stop) { events.push(overflow(study.plan, stop)) }
  if not events.is_empty() { return events.join("; ") }
  if study.reference.overflow is none {
    "stays within tolerance"
  } else {
    "within tolerance until the reference overflows"
  }
}

fn overflow(plan: Plan, stop: Stop) -> Text {
  cause = match stop.cause {
    :position(star) => "position of star {star + 1}"
    :momentum(star) => "momentum of star {star + 1}"
    :collision(star, other) => "stars {star + 1} and {other + 1} collide"
  }

  "overflows {at_step(plan, stop.step)}: {cause}"
}

fn timeline(study: Study) -> Text {
  headings = study.trials.map(trial => trial.run.word().fraction_bits.with_noun("bit", "bits"))
  var rows: List<List<Text>> = [["step", "t"] + headings]
  for checkpoint in study.checkpoints {
    cells =
      checkpoint.worst_errors.map(worst => if worst is some(error) { digits(error) } else { "-" })
    rows.push([checkpoint.step.with_commas(), "{study.plan.time_at(checkpoint.step)}"] + cells)
  }

  "Decimal digits that survive over time:\n{right_aligned(rows)}"
}

fn right_aligned(rows: [List<Text>]) -> Text {
  unicode.format_table(rows, List.filled(rows[0].size, unicode.Align.right))
}

fn reversal(study: Study) -> Text {
  if not study.rewinds_exactly() { panic("a run didn't rewind to its start") }
  "Each run was then taken backward, which restored every starting bit.\n"
}

fn recommendation(study: Study, trim: Bool) -> Text {
  // The study's choice is the one that's named, whatever the check run finds.
  claim if study.recommended() is some(run) {
    result.starts_with("Recommended: {run.word().fraction_bits.with_commas()} ")
  }

  run = study.recommended() else {
    remedy = if study.reference.overflow?.cause is some(:collision(_, _)) {
      "some --softening, or a finer precision"
    } else {
      "more --integer-bits"
    }

    return "Nothing is recommended, because the reference overflows. Try {remedy}.\n"
  }

  "{recommended_line(run, trim)}\n{warning(study, run)}"
}

fn recommended_line(run: Run, trim: Bool) -> Text {
  word = if trim { run.trimmed_word() } else { run.word() }
  var bits = word.fraction_bits.with_noun("fractional bit", "fractional bits")
  if trim {
    bits += " and {word.integer_bits.with_noun("integer bit", "integer bits")}"
  }

  "Recommended: {bits}, with a word length of {word.length().with_commas()}."
}

fn warning(study: Study, recommended: Run) -> Text {
  if recommended.word() == study.reference.word() {
    "That's the reference itself, which nothing has checked. Add a finer precision.\n"
  } else if check_run_warning(study) is some(text) {
    text
  } else if study.plan.has_coarse_reference() {
    "The reference's own rounding might exceed the tolerance. Add a finer precision.\n"
  } else {
    ""
  }
}

fn check_run_warning(study: Study) -> Text? {
  finer = try study.check_run()
  event = if finer.departure is some(step) {
    "departs from it {at_step(study.plan, step)}"
  } else {
    overflow(study.plan, try finer.run.overflow)
  }

  bits = finer.run.word().fraction_bits.with_commas()
  "A check run at {bits} bits {event}. Add a finer precision.\n"
}

pub fn twin_section(study: Study, experiment: Experiment) -> Text {
  // The conclusion is drawn from all the rows, and never after an overflow.
  claim if experiment.twins.overflow() is some(stop) {
    result
      == "The reference against its nudged twin:\nUndecided: a run {overflow(study.plan, stop)}.\n"
  } else {
    result.ends_with(conclusion(study, experiment.rows))
  }

  findings = if experiment.twins.overflow() is some(stop) {
    "Undecided: a run {overflow(study.plan, stop)}.\n"
  } else {
    twin_table(study.plan, experiment.rows) + conclusion(study, experiment.rows)
  }

  "The reference against its nudged twin:\n{findings}"
}

fn twin_table(plan: Plan, rows: [Row]) -> Text {
  var cells: List<List<Text>> = [["step", "t", "separation", "rounding", "energy change"]]
  for row in rows {
    cells.push([
      row.step.with_commas(),
      "{plan.time_at(row.step)}",
      "{row.separation}",
      "{row.rounding}",
      row.energy_change.to_scientific(),
    ])
  }

  right_aligned(cells)
}

fn conclusion(study: Study, rows: [Row]) -> Text {
  // There's an answer only when every row can be trusted. Otherwise there's just a reason.
  claim if not has_small_rounding(rows) {
    result == "Undecided: rounding is too close to the separation. Add a finer precision.\n"
  } else if not keeps_energy(rows) {
    result == "Undecided: the energy changes too much. Try a shorter --dt.\n"
  } else if grows_late(rows) {
    result.starts_with("Unstable: ")
  } else if grows_early(rows) {
    result.starts_with("Undecided: ") and result.ends_with(" Try fewer --steps.\n")
  } else {
    result.starts_with("No sign of instability: ")
  }

  // Growth is never passed over just because it came early.
  claim if grows_early(rows) { not result.starts_with("No sign of instability") }

  match Verdict.of(rows) {
    :rounding_too_close =>
      "Undecided: rounding is too close to the separation. Add a finer precision.\n"
    :energy_changed => "Undecided: the energy changes too much. Try a shorter --dt.\n"
    :unstable(growth) => "Unstable: {doublings(study.plan, growth)}.\n{estimate(study, growth)}"
    :grew_early(growth) => {
      count = growth.doublings.with_noun("doubling", "doublings")
      time = study.plan.time_at(growth.to)
      "Undecided: {count} by t = {time}, and few after. Try fewer --steps.\n"
    }
    :no_sign(growth) => "No sign of instability: {doublings(study.plan, growth)}.\n"
  }
}

fn doublings(plan: Plan, growth: Growth) -> Text {
  count = growth.doublings.with_noun("doubling", "doublings")
  "{count} from t = {plan.time_at(growth.from)} to t = {plan.time_at(growth.to)}"
}

fn estimate(study: Study, growth: Growth) -> Text {
  bits = growth.bits_needed(study) else return ""
  "The whole run may need about {bits.with_noun("fractional bit", "fractional bits")}.\n"
}

// Lists the stars where the reference ended, to enough places to tell apart any two positions or
// momenta of a star.
pub fn final_stars(study: Study) -> Text {
  bits = study.reference.word().fraction_bits
  var rows: List<List<Text>> = [["star", "x", "y", "z", "vx", "vy", "vz"]]
  for index, star in study.reference.stars() {
    position = decimals([star.x, star.y, star.z], position_places(bits))
    velocity = decimals([star.vx, star.vy, star.vz], velocity_places(bits, star.mass))
    rows.push(["{index + 1}"] + position + velocity)
  }

  "The reference's stars {at_step(study.plan, study.reference.steps)}:\n{right_aligned(rows)}"
}

fn decimals(numbers: [Fraction], places: Size) -> List<Text> {
  numbers.map(number => number.to_decimal(places))
}

fn position_places(bits: Size) -> Size { bits.ceil_div(3) }

fn velocity_places(bits: Size, mass: Fraction) -> Size {
  // A momentum's last bit changes the velocity by 2^-bits / mass, which is more than a unit in the
  // last place. A reference always has a fractional bit.
  claim if bits > 0 {
    mass.top() * power(2, bits) < mass.bottom() * power(10, result)
  }

  (places, extra_places) = (position_places(bits), mass.ceil_log10())
  proof place_holds_three_bits(bits, places)
  proof big.exponents_add(10, places, extra_places)
  places + extra_places
}

proof fn place_holds_three_bits(bits: Int, places: Int) {
  claim if 0 < bits <= 3 * places { power(2, bits) < power(10, places) }

  if bits > 3 { place_holds_three_bits(bits - 3, places - 1) }
}

// The section that --nudge adds: the twin's table, the verdict and any estimate of bits.
import ../experiment { Experiment, TwinRow }
import ../study { Plan, Study }
import ../verdict { Growth, Verdict, grows_early, grows_late, has_small_rounding, keeps_energy }
import ./wording { overflow, right_aligned }

pub fn render(study: Study, experiment: Experiment) -> Text {
  // The conclusion is drawn from all the rows, and never after an overflow.
  claim if experiment.twins.overflow() is some(stop) {
    result
      == "The reference against its nudged twin:\nUndecided: a run {overflow(study.plan, stop)}.\n"
  } else {
    result.ends_with(conclusion(study, experiment.rows))
  }

  findings = if experiment.twins.overflow() is some(stop) {
    "Undecided: a run {overflow(study.plan, stop)}.\n"
  } else {
    twin_table(study.plan, experiment.rows) + conclusion(study, experiment.rows)
  }

  "The reference against its nudged twin:\n{findings}"
}

fn twin_table(plan: Plan, rows: [TwinRow]) -> Text {
  var cells: List<List<Text>> = [["step", "t", "separation", "rounding", "energy change"]]
  for row in rows {
    cells.push([
      row.step.with_commas(),
      "{plan.time_at(row.step)}",
      "{row.separation}",
      "{row.rounding}",
      row.energy_change.to_scientific(),
    ])
  }

  right_aligned(cells)
}

fn conclusion(study: Study, rows: [TwinRow]) -> Text {
  // There's an answer only when every row can be trusted. Otherwise there's just a reason.
  claim if not has_small_rounding(rows) {
    result == "Undecided: rounding is too close to the separation. Add a finer precision.\n"
  } else if not keeps_energy(rows) {
    result == "Undecided: the energy changes too much. Try a shorter --dt.\n"
  } else if grows_late(rows) {
    result.starts_with("Unstable: ")
  } else if grows_early(rows) {
    result.starts_with("Undecided: ") and result.ends_with(" Try fewer --steps.\n")
  } else {
    result.starts_with("No sign of instability: ")
  }

  match Verdict.of(rows) {
    :rounding_too_close =>
      "Undecided: rounding is too close to the separation. Add a finer precision.\n"
    :energy_changed => "Undecided: the energy changes too much. Try a shorter --dt.\n"
    :unstable(growth) => "Unstable: {doublings(study.plan, growth)}.\n{estimate(study, growth)}"
    :grew_early(growth) => {
      count = growth.doublings.with_noun("doubling", "doublings")
      time = study.plan.time_at(growth.to)
      "Undecided: {count} by t = {time}, and few after. Try fewer --steps.\n"
    }
    :no_sign(growth) => "No sign of instability: {doublings(study.plan, growth)}.\n"
  }
}

fn doublings(plan: Plan, growth: Growth) -> Text {
  count = growth.doublings.with_noun("doubling", "doublings")
  "{count} from t = {plan.time_at(growth.from)} to t = {plan.time_at(growth.to)}"
}

fn estimate(study: Study, growth: Growth) -> Text {
  bits = growth.bits_needed(study) else return ""
  "The whole run may need about {bits.with_noun("fractional bit", "fractional bits")}.\n"
}

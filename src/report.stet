// Puts a study into words and tables.
import ./report/tables { precision_table, timeline }
import ./report/wording { at_step, overflow }
import ./run { Run }
import ./study { Plan, Study }

pub fn render(study: Study, trim: Bool) -> Text {
  // The report says that the runs were taken backward, so they have to be.
  claim Study.rewinds_exactly(study) returned true

  // A departure from the check run is never left out, or hidden by another warning.
  claim if study.check_run() is some(finer) and finer.departure is some(step) {
    result.ends_with("departs from it {at_step(study.plan, step)}. Add a finer precision.\n")
  }

  "{measurements(study)}\n{recommendation(study, trim)}"
}

// Trimming replaces the "Recommended" line, if there is one, and changes no other byte.
pub proof fn trim_changes_one_line(study: Study) {
  claim if render(study, true) returns trimmed and render(study, false) returns plain {
    if study.recommended() is some(run) {
      (before, after) = (measurements(study), warning(study))
      trimmed == "{before}\n{recommended_line(run, true)}\n{after}"
        and plain == "{before}\n{recommended_line(run, false)}\n{after}"
    } else {
      trimmed == plain
    }
  }
}

fn measurements(study: Study) -> Text {
  [heading(study.plan), precision_table(study), timeline(study), reversal(study)].join("\n")
}

fn heading(plan: Plan) -> Text {
  stars = plan.stars.size.with_noun("star", "stars")
  steps = plan.steps.with_noun("step", "steps")
  "{stars}, {steps} of {plan.physics.dt} to t = {plan.time_at(plan.steps)}, tolerance {plan.tolerance}\n"
}

fn reversal(study: Study) -> Text {
  if not study.rewinds_exactly() { panic("a run didn't rewind to its start") }
  "Each run was then taken backward, which restored every starting bit.\n"
}

fn recommendation(study: Study, trim: Bool) -> Text {
  // The study's choice is the one that's named, whatever the check run finds.
  claim if study.recommended() is some(run) {
    result.starts_with("Recommended: {run.word().fraction_bits.with_commas()} ")
  }

  run = study.recommended() else {
    remedy = if study.reference.overflow?.cause is some(:collision(_, _)) {
      "some --softening, or a finer precision"
    } else {
      "more --integer-bits"
    }

    return "Nothing is recommended, because the reference overflows. Try {remedy}.\n"
  }

  "{recommended_line(run, trim)}\n{warning(study)}"
}

fn recommended_line(run: Run, trim: Bool) -> Text {
  word = if trim { run.trimmed_word() } else { run.word() }
  var bits = word.fraction_bits.with_noun("fractional bit", "fractional bits")
  if trim {
    bits += " and {word.integer_bits.with_noun("integer bit", "integer bits")}"
  }

  "Recommended: {bits}, with a word length of {word.length().with_commas()}."
}

fn warning(study: Study) -> Text {
  if study.recommends_reference() {
    "That's the reference itself, which nothing has checked. Add a finer precision.\n"
  } else if check_run_warning(study) is some(text) {
    text
  } else if study.plan.has_coarse_reference() {
    "The reference's own rounding might exceed the tolerance. Add a finer precision.\n"
  } else {
    ""
  }
}

fn check_run_warning(study: Study) -> Text? {
  finer = try study.check_run()
  event = if finer.departure is some(step) {
    "departs from it {at_step(study.plan, step)}"
  } else {
    overflow(study.plan, try finer.run.overflow)
  }

  bits = finer.run.word().fraction_bits.with_commas()
  "A check run at {bits} bits {event}. Add a finer precision.\n"
}

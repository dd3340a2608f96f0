// Puts a study and its recommendation into words. The tables and the optional sections are in
// report/.
import ./recommendation { Recommendation, Warning }
import ./report/tables { precision_table, timeline }
import ./report/wording { at_step, overflow }
import ./study { Plan, Study }

pub fn render(study: Study, recommendation: Recommendation?) -> Text {
  "{measurements(study)}\n{advice(study, recommendation)}"
}

fn measurements(study: Study) -> Text {
  reversal = "Each run was then taken backward, which restored every starting bit.\n"
  [heading(study.plan), precision_table(study), timeline(study), reversal].join("\n")
}

fn heading(plan: Plan) -> Text {
  stars = plan.stars.size.with_noun("star", "stars")
  steps = plan.steps.with_noun("step", "steps")
  "{stars}, {steps} of {plan.physics.dt} to t = {plan.time_at(plan.steps)}, tolerance {plan.tolerance}\n"
}

fn advice(study: Study, recommendation: Recommendation?) -> Text {
  claim if recommendation is some(found) {
    result.starts_with("Recommended: {found.word.fraction_bits.with_commas()} ")
  }

  found = recommendation else {
    remedy = if study.reference.overflow?.cause is some(:collision(_, _)) {
      "some --softening, or a finer precision"
    } else {
      "more --integer-bits"
    }

    return "Nothing is recommended, because the reference overflows. Try {remedy}.\n"
  }

  "{recommended_line(found)}\n{warning_line(study.plan, found.warning)}"
}

fn recommended_line(recommendation: Recommendation) -> Text {
  word = recommendation.word
  var bits = word.fraction_bits.with_noun("fractional bit", "fractional bits")
  if recommendation.is_trimmed {
    bits += " and {word.integer_bits.with_noun("integer bit", "integer bits")}"
  }

  "Recommended: {bits}, with a word length of {word.length().with_commas()}."
}

fn warning_line(plan: Plan, warning: Warning?) -> Text {
  claim if warning is some(:check_run_departs(_, step)) {
    result.ends_with("departs from it {at_step(plan, step)}. Add a finer precision.\n")
  }

  reason = warning else return ""
  doubt: Text = match reason {
    :unchecked_reference => "That's the reference itself, which nothing has checked"
    :check_run_departs(bits, step) =>
      "A check run at {bits.with_commas()} bits departs from it {at_step(plan, step)}"
    :check_run_overflows(bits, stop) =>
      "A check run at {bits.with_commas()} bits {overflow(plan, stop)}"
    :coarse_reference => "The reference's own rounding might exceed the tolerance"
  }

  "{doubt}. Add a finer precision.\n"
}

// A departure from the check run is never left out, or hidden by another warning.
pub proof fn prints_departure_from_check_run(study: Study, trim: Bool) {
  claim if Recommendation.of(study, trim) returns recommendation
      and render(study, recommendation) returns text
      and study.check_run() is some(finer)
      and finer.departure is some(step) {
    text.ends_with("departs from it {at_step(study.plan, step)}. Add a finer precision.\n")
  }
}

// Trimming replaces the "Recommended" line, if there is one, and changes no other byte.
pub proof fn trim_changes_one_line(study: Study) {
  claim if Recommendation.of(study, true) returns with_trim
      and Recommendation.of(study, false) returns without_trim
      and render(study, with_trim) returns trimmed
      and render(study, without_trim) returns plain {
    if with_trim is some(short) and without_trim is some(long) {
      (before, after) = (measurements(study), warning_line(study.plan, long.warning))
      trimmed == "{before}\n{recommended_line(short)}\n{after}"
        and plain == "{before}\n{recommended_line(long)}\n{after}"
    } else {
      trimmed == plain
    }
  }
}

// The phrases and the layout that several sections of the report share.
import unicode
import ../run { Stop }
import ../study { Plan }

pub fn at_step(plan: Plan, step: Size) -> Text {
  claim result.starts_with("at step {step.with_commas()} ")

  "at step {step.with_commas()} (t = {plan.time_at(step)})"
}

pub fn overflow(plan: Plan, stop: Stop) -> Text {
  cause = match stop.cause {
    :position(star) => "position of star {star + 1}"
    :momentum(star) => "momentum of star {star + 1}"
    :collision(star, other) => "stars {star + 1} and {other + 1} collide"
  }

  "overflows {at_step(plan, stop.step)}: {cause}"
}

pub fn right_aligned(rows: [List<Text>]) -> Text {
  unicode.format_table(rows, List.filled(rows[0].size, unicode.Align.right))
}

// Nudges a star, and measures how far that takes the cluster from the reference.
import ./check_run { CheckRun }
import ./distance { Distance }
import ./energy { energy_change }
import ./fraction { Fraction }
import ./stars { Star }
import ./study { Plan, Study }
import ./twins { Twins }

pub data Row { step: Size, separation: Distance, rounding: Distance, energy_change: Fraction }

pub type Experiment {
  pub readonly span: Size,  // The step at which the twin departs, or else the last.
  pub readonly twins: Twins,
  pub readonly rows: List<Row>,  // They stop short if a run overflows.
}

const row_intervals = 10

pub fn Experiment.conduct(study: Study, nudge: Fraction) -> Experiment {
  plan = study.plan
  nudged = Plan { ..copy plan, stars: nudge_first(plan.stars, nudge) }

  // The rows' steps depend on the span, and a run doesn't store its past, so a first pass finds it.
  twin = nudged.start(plan.precisions.finest())
  span = CheckRun.conduct(twin, study.reference, plan.tolerance).departure else plan.steps

  var twins = Twins(plan, nudged), rows = List<Row>()
  for step in row_steps(span) {
    twins.advance_to(step)
    if twins.overflow() is not none { break }
    rows.push(Row {
      step,
      separation: twins.separation,
      rounding: twins.rounding(),
      energy_change: energy_change(twins.reference.run, plan.physics.gravity),
    })
  }

  Experiment { span, twins, rows }
}

// Moves star 1 by the whole length of the nudge, since 2² + 3² + 6² is 7².
fn nudge_first(take stars: List<Star>, nudge: Fraction) -> List<Star> {
  seventh = nudge.over(Fraction.whole(7))
  edit first = stars[0]
  first.x = first.x.plus(seventh.times(Fraction.whole(2)))
  first.y = first.y.plus(seventh.times(Fraction.whole(3)))
  first.z = first.z.plus(seventh.times(Fraction.whole(6)))
  stars
}

fn row_steps(span: Size) -> List<Size> {
  var steps = List.filled_by(row_intervals + 1, k => Size(k * span / row_intervals))
  steps.dedup()
  steps
}

// Nudges the stars, and measures how far that takes the cluster from the reference.
import ./comparison { is_furthest }
import ./departure_search { DepartureSearch }
import ./distance { Distance }
import ./energy { energy_change, exact_change, stands_for }
import ./fraction { Fraction }
import ./stars { Star }
import ./study { Plan, Study }
import ./twins { Twins }

// A row of the table that compares the reference with its twin.
pub data TwinRow { step: Size, separation: Distance, rounding: Distance, energy_change: Fraction }

fn TwinRow.new(twins: Twins, plan: Plan) -> TwinRow {
  proved require twins.are_going()
  claim result.step == twins.step and result.is_true_of(twins, plan)

  TwinRow {
    step: twins.step,
    separation: twins.separation,
    rounding: twins.rounding(),
    energy_change: energy_change(twins.reference.run, plan.physics.gravity),
  }
}

pub type Experiment {
  pub readonly span: Size,  // The step at which the twin departs, or else the last.
  pub readonly twins: Twins,
  pub readonly rows: List<TwinRow>,  // They stop short if a run overflows.
  first_pass: ProofOnly<DepartureSearch>,
}
  claim @twins.step <= @span
  claim if @twins.are_going() {
    @twins.step == @span and @rows.map(row => row.step) == row_steps(@span)
  }

pub fn Experiment.conduct(study: Study, nudge: Fraction) -> Experiment {
  claim result.twins.reference.solves(study.plan.stars, study.plan)
  claim every row in result.rows { row.is_true_of(result.twins, study.plan) }
  claim if nudge_all(study.plan.stars, nudge) returns stars {
    result.twins.twin.solves(stars, study.plan) and result.has_span_of(stars, study)
  }

  plan = study.plan
  nudged = Plan { ..copy plan, stars: nudge_all(plan.stars, nudge) }

  // The rows' steps depend on the span, and a run doesn't store its past, so a first pass finds it.
  twin = nudged.start(plan.precisions.finest())
  first_pass = DepartureSearch.conduct(twin, study.reference, plan.tolerance)
  span = first_pass.departure else plan.steps

  var twins = Twins(plan, nudged), rows = List<TwinRow>()
  steps = row_steps(span)
  for index, step in steps {
    invariant twins.reference.solves(plan.stars, plan) and twins.twin.solves(nudged.stars, plan)
    invariant if index == 0 { twins.step == 0 } else { twins.step == steps[index - 1] }
    invariant rows.map(row => row.step) == steps[..index]
    invariant every row in rows { row.is_true_of(twins, plan) }

    spec earlier = twins
    twins.advance_to(step)
    prove every row in rows { row.is_true_of(twins, plan) } by {
      row.stays_true(earlier, twins, plan)
    }

    if twins.overflow() is not none { break }
    rows.push(TwinRow(twins, plan))
  }

  Experiment { span, twins, rows, first_pass: proof_only(first_pass) }
}

// Star k moves by the nudge over k, and the opposite way if k is even. If they all moved alike, the
// cluster would only be shifted, which gravity can't feel.
fn nudge_all(stars: [Star], nudge: Fraction) -> List<Star> {
  claim result.size == stars.size
  claim every index, star in result { is_nudged(star, stars[index], index + 1, nudge) }

  List.filled_by(stars.size, index => nudge_star(stars[index], index + 1, nudge))
}

fn nudge_star(star: Star, k: Size, nudge: Fraction) -> Star {
  require k > 0
  claim is_nudged(result, star, k, nudge)

  // These sevenths make up the whole length, since 2² + 3² + 6² is 7².
  signed = if k % 2 == 1 { nudge } else { nudge.negated() }
  seventh = signed.over(Fraction.whole(7 * k))
  Star {
    ..copy star,
    x: star.x.plus(seventh.times(Fraction.whole(2))),
    y: star.y.plus(seventh.times(Fraction.whole(3))),
    z: star.z.plus(seventh.times(Fraction.whole(6))),
  }
}

// Whether all that has changed of star k is its position, by its share of the nudge.
spec fn is_nudged(after: Star, before: Star, k: Int, nudge: Fraction) -> Bool {
  sign = if k % 2 == 1 { 1 } else { -1 }
  after == Star { ..before, x: after.x, y: after.y, z: after.z }
    and has_moved(after.x, before.x, 2 * sign * nudge.top(), 7 * k * nudge.bottom())
    and has_moved(after.y, before.y, 3 * sign * nudge.top(), 7 * k * nudge.bottom())
    and has_moved(after.z, before.z, 6 * sign * nudge.top(), 7 * k * nudge.bottom())
}

// Whether `after` is exactly `before` plus top / bottom.
spec fn has_moved(after: Fraction, before: Fraction, top: Int, bottom: Int) -> Bool {
  after.top() == before.top() * bottom + top * before.bottom()
    and after.bottom() == before.bottom() * bottom
}

// There's a row at each whole number of tenths of the span, from 0 to 10.
pub fn row_step(span: Size, tenths: Size) -> Size { tenths * span / 10 }

fn row_steps(span: Size) -> List<Size> {
  claim result.is_sorted() and result.last() == span
  claim every k in 0..11 { result.has(k * span / 10) }

  var steps = List.filled_by(11, tenths => row_step(span, tenths))
  steps.dedup()
  steps
}

// Whether the span ends at the first step where a run of these stars, in the reference's word, is
// beyond the tolerance from the reference, or else at the last step.
spec fn Experiment.has_span_of(self, stars: [Star], study: Study) -> Bool {
  @first_pass.has_followed(study.reference, study.plan.tolerance)
    and @first_pass.run.solves(stars, study.plan.physics)
    and @first_pass.run.word() == study.reference.word()
    and @span == (@first_pass.departure else study.plan.steps)
}

// Whether the row's distances are the largest of any star, at any step up to its own, and its
// energy change is the reference's at that step.
spec fn TwinRow.is_true_of(self, twins: Twins, plan: Plan) -> Bool {
  opaque
  run = twins.reference.run
  is_furthest(@separation, run, twins.twin.run, @step + 1)
    and twins.is_rounding_at(@step, @rounding)
    and stands_for(
      @energy_change,
      exact_change(run.leapfrog, plan.physics.gravity, run.start, run.history[@step]),
    )
}

// A row is about the past, so it stays true as the runs go on.
proof fn TwinRow.stays_true(self, earlier: Twins, twins: Twins, plan: Plan) {
  require @is_true_of(earlier, plan), twins.continues(earlier)
  claim @is_true_of(twins, plan)
}

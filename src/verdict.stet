// What the rows of an experiment say about the cluster.
import ./energy
import ./experiment { Row }
import ./fraction { Fraction }
import ./study { Study }

// How often the separation doubled between two steps.
pub data Growth { doublings: Size, from: Size, to: Size }

pub type Verdict = rounding_too_close | energy_changed | unstable(Growth) | no_sign(Growth)

const unstable_doublings = 10

pub fn Verdict.of(rows: [Row]) -> Verdict {
  claim (result is :rounding_too_close) == not has_small_rounding(rows)
  claim (result is :unstable(_) | :no_sign(_)) == (has_small_rounding(rows) and keeps_energy(rows))
  claim if result is :unstable(growth) { growth.is_true_of(rows) and growth.doublings >= 10 }
  claim if result is :no_sign(growth) { growth.is_true_of(rows) and growth.doublings < 10 }

  if rows.any(row => is_rounding_too_close(row)) { return :rounding_too_close }
  if rows.any(row => energy.is_too_much(row.energy_change)) { return :energy_changed }

  last = rows[rows.size - 1]
  early = rows.first_where(row => row.step == last.step / 10)
    else panic("there's a row at a tenth of the span")
  doublings = last.separation.doublings_from(early.separation)
  growth = Growth { doublings, from: early.step, to: last.step }
  if doublings >= unstable_doublings { :unstable(growth) } else { :no_sign(growth) }
}

// A tenth of a distance has a hundredth of its square.
fn is_rounding_too_close(row: Row) -> Bool {
  not row.separation.squared.exceeds(row.rounding.squared.times(Fraction.whole(100)))
}

pub spec fn has_small_rounding(rows: [Row]) -> Bool {
  every row in rows { row.separation.is_over(10, row.rounding) }
}

pub spec fn keeps_energy(rows: [Row]) -> Bool {
  every row in rows { 100 * row.energy_change.top() <= row.energy_change.bottom() }
}

// Whether the separation doubled 20 times or more from step 0 to a tenth of the last row's step.
pub spec fn grows_early(rows: [Row]) -> Bool {
  rows.last() is some(last)
    and rows.first_where(row => row.step == 0) is some(start)
    and rows.first_where(row => row.step == last.step / 10) is some(early)
    and early.separation.has_doubled(20, start.separation)
}

// Whether this counts the whole doublings from a tenth of the last row's step to that row.
spec fn Growth.is_true_of(self, rows: [Row]) -> Bool {
  rows.last() is some(last) and @to == last.step and @from == @to / 10 and any early in rows {
    early.step == @from
      and last.separation.has_doubled(@doublings, early.separation)
      and not last.separation.has_doubled(@doublings + 1, early.separation)
  }
}

// If only the reference was good enough, this estimates the fractional bits that would have kept
// the next finest precision from departing: one for each doubling that was still to come.
pub fn Growth.bits_needed(self, study: Study) -> Int? {
  if (try study.recommended()).word() != study.reference.word() { return none }
  next_finest = study.trials[study.trials.size - 1]
  steps_left = study.plan.steps - (try next_finest.departure)
  next_finest.run.word().fraction_bits + 1 + @doublings * steps_left / (@to - @from)
}

// What the rows of an experiment say about the cluster.
import ./energy
import ./experiment { Row }
import ./fraction { Fraction }
import ./study { Study }

// How often the separation doubled between two steps.
pub data Growth { doublings: Size, from: Size, to: Size }

pub type Verdict = rounding_too_close | energy_changed | unstable(Growth) | no_sign(Growth)

const unstable_doublings = 10

pub fn Verdict.of(rows: [Row]) -> Verdict {
  if rows.any(row => is_rounding_too_close(row)) { return :rounding_too_close }
  if rows.any(row => energy.is_too_much(row.energy_change)) { return :energy_changed }

  last = rows[rows.size - 1]
  early = rows.first_where(row => row.step == last.step / 10)
    else panic("there's a row at a tenth of the span")
  doublings = last.separation.doublings_from(early.separation)
  growth = Growth { doublings, from: early.step, to: last.step }
  if doublings >= unstable_doublings { :unstable(growth) } else { :no_sign(growth) }
}

// A tenth of a distance has a hundredth of its square.
fn is_rounding_too_close(row: Row) -> Bool {
  not row.separation.squared.exceeds(row.rounding.squared.times(Fraction.whole(100)))
}

// If only the reference was good enough, this estimates the fractional bits that would have kept
// the next finest precision from departing: one for each doubling that was still to come.
pub fn Growth.bits_needed(self, study: Study) -> Int? {
  if (try study.recommended()).word() != study.reference.word() { return none }
  next_finest = study.trials[study.trials.size - 1]
  steps_left = study.plan.steps - (try next_finest.departure)
  next_finest.run.word().fraction_bits + 1 + @doublings * steps_left / (@to - @from)
}

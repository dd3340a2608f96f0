// What the rows of an experiment say about the cluster.
import ./comparison { has_strayed }
import ./energy
import ./experiment { TwinRow, row_step }
import ./fraction { Fraction }
import ./study { Study }

// How often the separation doubled between two steps.
pub data Growth { doublings: Size, from: Size, to: Size }

pub type Verdict =
  | rounding_too_close
  | energy_changed
  | unstable(Growth)
  | grew_early(Growth)
  | no_sign(Growth)

const unstable_doublings = 10
const early_doublings = 20

pub fn Verdict.of(rows: [TwinRow]) -> Verdict {
  claim (result is :rounding_too_close) == not has_small_rounding(rows)
  claim (result is :unstable(_) | :grew_early(_) | :no_sign(_))
    == (has_small_rounding(rows) and keeps_energy(rows))
  claim if result is :unstable(growth) { growth.is_late_in(rows) and growth.doublings >= 10 }
  claim if result is :grew_early(growth) { growth.is_early_in(rows) and growth.doublings >= 20 }
  claim if result is :no_sign(growth) { growth.is_late_in(rows) and growth.doublings < 10 }

  // Early growth takes the place of "no sign", and of nothing else.
  claim if has_small_rounding(rows) and keeps_energy(rows) {
    (result is :unstable(_)) == grows_late(rows)
      and (result is :no_sign(_)) == not (grows_late(rows) or grows_early(rows))
  }

  if rows.any(row => is_rounding_too_close(row)) { return :rounding_too_close }
  if rows.any(row => energy.is_too_much(row.energy_change)) { return :energy_changed }

  last = rows[rows.size - 1]
  start = rows.first_where(row => row.step == 0) else panic("there's a row at step 0")
  tenth = rows.first_where(row => row.step == row_step(span: last.step, tenths: 1))
    else panic("there's a row at a tenth of the span")
  late = Growth.between(tenth, last)
  if late.doublings >= unstable_doublings { return :unstable(late) }
  early = Growth.between(start, tenth)
  if early.doublings >= early_doublings { :grew_early(early) } else { :no_sign(late) }
}

fn Growth.between(from: TwinRow, to: TwinRow) -> Growth {
  Growth { doublings: to.separation.doublings_from(from.separation), from: from.step, to: to.step }
}

// A tenth of a distance has a hundredth of its square.
fn is_rounding_too_close(row: TwinRow) -> Bool {
  not row.separation.squared.exceeds(row.rounding.squared.times(Fraction.whole(100)))
}

pub spec fn has_small_rounding(rows: [TwinRow]) -> Bool {
  every row in rows { row.separation.is_over(10, row.rounding) }
}

pub spec fn keeps_energy(rows: [TwinRow]) -> Bool {
  every row in rows { 100 * row.energy_change.top() <= row.energy_change.bottom() }
}

spec fn span(rows: [TwinRow]) -> Int { rows.last()?.step else 0 }

// Whether the separation doubled 20 times or more in the first tenth of the span.
pub spec fn grows_early(rows: [TwinRow]) -> Bool {
  rows.first_where(row => row.step == 0) is some(start)
    and rows.first_where(row => row.step == span(rows) / 10) is some(tenth)
    and tenth.separation.has_doubled(20, start.separation)
}

// Whether it doubled 10 times or more after that.
pub spec fn grows_late(rows: [TwinRow]) -> Bool {
  rows.first_where(row => row.step == span(rows) / 10) is some(tenth)
    and rows.last() is some(last)
    and last.separation.has_doubled(10, tenth.separation)
}

spec fn Growth.is_early_in(self, rows: [TwinRow]) -> Bool {
  @from == 0 and @to == span(rows) / 10 and any tenth in rows { @counts_up_to(tenth, rows) }
}

spec fn Growth.is_late_in(self, rows: [TwinRow]) -> Bool {
  @from == span(rows) / 10 and rows.last() is some(last) and @counts_up_to(last, rows)
}

// Whether this counts the whole doublings from one of the rows to `later`.
spec fn Growth.counts_up_to(self, later: TwinRow, rows: [TwinRow]) -> Bool {
  @to == later.step and any earlier in rows {
    earlier.step == @from
      and later.separation.has_doubled(@doublings, earlier.separation)
      and not later.separation.has_doubled(@doublings + 1, earlier.separation)
  }
}

// If only the reference was good enough, this estimates the fractional bits that would have kept
// the next finest precision from departing: one for each doubling that was still to come.
pub fn Growth.bits_needed(self, study: Study) -> Int? {
  // The rate is never applied to steps before those that it was measured over.
  claim (result is not none) == (needs_reference(study) and departs_no_sooner(study, @from))

  if not study.recommends_reference() { return none }
  next_finest = study.trials[study.trials.size - 1]
  departure = try next_finest.departure
  if departure < @from { return none }
  steps_left = study.plan.steps - departure
  next_finest.run.word().fraction_bits + 1 + @doublings * steps_left / (@to - @from)
}

spec fn needs_reference(study: Study) -> Bool {
  study.recommended() is some(run) and run.word() == study.reference.word()
}

// Whether the next finest precision departed, and was within the tolerance before this step.
spec fn departs_no_sooner(study: Study, first: Int) -> Bool {
  study.trials.last() is some(next) and next.departure is not none and every step in 0..first {
    not has_strayed(next.run, study.reference, step, study.plan.tolerance)
  }
}

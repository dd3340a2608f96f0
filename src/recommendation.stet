// The word that a study recommends, and any reason to doubt it.
import ./run { Stop }
import ./study { Study }
import ./word { Word }

pub data Recommendation { word: Word, is_trimmed: Bool, warning: Warning? }

pub type Warning =
  | unchecked_reference
  | check_run_departs(bits: Size, step: Size)
  | check_run_overflows(bits: Size, Stop)
  | coarse_reference

// This can be slow, since the check run and trimming each go through the steps again.
pub fn Recommendation.of(study: Study, trim: Bool) -> Recommendation? {
  claim (result is none) == (study.recommended() is none)

  // The study's choice stands, whatever the check run finds.
  claim if result is some(found) and study.recommended() is some(run) {
    found.word.fraction_bits == run.word().fraction_bits
  }

  run = try study.recommended()
  word = if trim { run.trimmed_word() } else { run.word() }
  Recommendation { word, is_trimmed: trim, warning: find_warning(study) }
}

fn find_warning(study: Study) -> Warning? {
  if study.recommends_reference() { return :unchecked_reference }
  if study.check_run() is some(finer) {
    bits = finer.run.word().fraction_bits
    if finer.departure is some(step) { return :check_run_departs(bits, step) }
    if finer.run.overflow is some(stop) { return :check_run_overflows(bits, stop) }
  }

  if study.plan.has_coarse_reference() { :coarse_reference } else { none }
}

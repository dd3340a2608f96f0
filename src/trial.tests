import ./helpers { cluster, number, physics }
import ./word { Word }

// Compares 2 fractional bits with 8, for a lone star whose half steps each take a unit of time.
fn trial_of(star: Str, steps: Size, tolerance: Str) -> Trial {
  word = Word { integer_bits: 3, fraction_bits: 2 }
  var reference = Run(cluster([star]), physics(dt: "2"), Word { ..word, fraction_bits: 8 })
  var trial = Trial(Run(cluster([star]), physics(dt: "2"), word), reference, number(tolerance))
  for _ in 0..steps {
    reference.advance()
    trial.follow(reference, number(tolerance))
  }

  trial
}

test "a trial departs at the first step that's beyond the tolerance, and not at a tie" {
  // The speed of 1/16 rounds to 0, so the star falls behind by 1/8 in each step.
  star = "1, 0,0,0, 0.0625,0,0"
  expect trial_of(star, steps: 4, tolerance: "0.5").departure is none
  expect trial_of(star, steps: 9, tolerance: "0.5").departure == 5
  expect trial_of(star, steps: 9, tolerance: "0").departure == 1
}

test "rounding the start can be a departure, and coming back doesn't undo it" {
  // The star starts 1/8 off, and after one step the two runs agree exactly.
  trial = trial_of("1, 0,-0.125,0, 0,0.0625,0", steps: 1, tolerance: "0.1")
  expect trial.departure == 0
  expect "{trial.worst_error}" == "1.2e-1"
}

test "rounding alone can make a trial overflow" {
  // The speed of 3/16 rounds to 1/4.
  trial = trial_of("1, 0,0,0, 0,0,0.1875", steps: 20, tolerance: "100")
  expect trial.run.overflow?.step == 16 and trial.departure is none
}

import ./helpers { distance, number }
import ./study { lone_star }

fn row_at(step: Size, separation: Str, rounding: Str = "0", energy: Str = "0") -> TwinRow {
  TwinRow {
    step,
    separation: distance(separation),
    rounding: distance(rounding),
    energy_change: number(energy),
  }
}

test "ten doublings after a tenth of the span are unstable, and anything less isn't" {
  rows: List<TwinRow> = [row_at(0, "1e-3"), row_at(2, "3"), row_at(5, "100")]
  expect Verdict.of(rows + [row_at(29, "3072")])
    == :unstable(Growth { doublings: 10, from: 2, to: 29 })
  expect Verdict.of(rows + [row_at(29, "3071.999")])
    == :no_sign(Growth { doublings: 9, from: 2, to: 29 })
}

test "twenty doublings in the first tenth replace no sign of instability, and no other verdict" {
  (tenth, last, expected) = each(
    ("1048575.9", row_at(29, "1e7"), Verdict.no_sign(Growth { doublings: 3, from: 2, to: 29 })),
    ("1048576", row_at(29, "1e7"), Verdict.grew_early(Growth { doublings: 20, from: 0, to: 2 })),
    ("3e9", row_at(29, "3071e9"), Verdict.grew_early(Growth { doublings: 31, from: 0, to: 2 })),
    ("3e9", row_at(29, "3072e9"), Verdict.unstable(Growth { doublings: 10, from: 2, to: 29 })),
    ("3e9", row_at(29, "3e9", rounding: "1e9"), Verdict.rounding_too_close),
    ("3e9", row_at(29, "3e9", energy: "0.02"), Verdict.energy_changed),
  )
  expect Verdict.of([row_at(0, "1"), row_at(2, tenth), last]) == expected
}

test "any row can leave it undecided, by exact values, and rounding comes before energy" {
  (rounding, energy, expected) = each(
    ("0.29999", "0.01", Verdict.no_sign(Growth { doublings: 0, from: 0, to: 2 })),
    ("0.3", "0.01", Verdict.rounding_too_close),
    ("0.29999", "0.010001", Verdict.energy_changed),
    ("0.3", "0.010001", Verdict.rounding_too_close),
  )
  step = each(0..3)
  var rows = List.filled_by(3, at => row_at(at, "3"))
  rows[step] = row_at(step, "3", rounding, energy)
  expect Verdict.of(rows) == expected
}

test "a nudge that's rounded away leaves it undecided, even with no rounding to show" {
  expect Verdict.of([row_at(0, "0")]) == :rounding_too_close
}

test "bits are only estimated if the reference is recommended, and the next finest departed" {
  // Two bits round the speed to 1/4, and so overflow at step 16.
  (steps, tolerance, bits) = each(
    (15, "0.5", some(2 + 1 + 13)),  // They depart at step 5.
    (19, "0.5", some(2 + 1 + 18)),  // They depart, and then overflow.
    (19, "100", none),              // They only overflow.
    (4, "0.5", none),               // They're recommended.
    (30, "0.5", none),              // The reference overflows too.
  )
  study = lone_star("0.1875", "0,2,8", steps, tolerance)
  expect Growth { doublings: 12, from: 1, to: 10 }.bits_needed(study) == bits
}

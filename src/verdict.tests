import ./distance { Distance }
import ./helpers { number }

fn length(text: Str) -> Distance { Distance { squared: number(text).times(number(text)) } }

fn row_at(step: Size, separation: Str, rounding: Str = "0", energy: Str = "0") -> Row {
  Row {
    step,
    separation: length(separation),
    rounding: length(rounding),
    energy_change: number(energy),
  }
}

test "ten doublings after a tenth of the span are unstable, and anything less isn't" {
  rows: List<Row> = [row_at(0, "1e-9"), row_at(2, "3"), row_at(5, "100")]
  expect Verdict.of(rows + [row_at(29, "3072")])
    == :unstable(Growth { doublings: 10, from: 2, to: 29 })
  expect Verdict.of(rows + [row_at(29, "3071.999")])
    == :no_sign(Growth { doublings: 9, from: 2, to: 29 })
}

test "any row can leave it undecided, by exact values, and rounding comes before energy" {
  (rounding, energy, expected) = each(
    ("0.29999", "0.01", Verdict.no_sign(Growth { doublings: 0, from: 0, to: 2 })),
    ("0.3", "0.01", Verdict.rounding_too_close),
    ("0.29999", "0.010001", Verdict.energy_changed),
    ("0.3", "0.010001", Verdict.rounding_too_close),
  )
  step = each(0..3)
  var rows = List.filled_by(3, at => row_at(at, "3"))
  rows[step] = row_at(step, "3", rounding, energy)
  expect Verdict.of(rows) == expected
}

test "a nudge that's rounded away leaves it undecided, even with no rounding to show" {
  expect Verdict.of([row_at(0, "0")]) == :rounding_too_close
}

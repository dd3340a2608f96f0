// The estimate of bits that can follow the verdict "Unstable".
import server/scenarios
import ./clusters { pythagorean, triangle }
import ./harness { last_line, saved_report, starbits }

with scenarios

test "an unstable cluster that only the reference follows gets an estimate of its bits" {
  options = "--bits 16,24,64 --dt 0.02 --steps 2000 --tolerance 0.01"
    + " --softening 0.1 --nudge 1e-8 --final-stars"
  ran = starbits(triangle, options)
  expect ran.stdout.contains("The whole run may need about 39 fractional bits.")
  expect ran == saved_report("estimate/triangle")
}

test "a departure at a tenth of the span still gets an estimate of the bits" {
  options = "--bits 16,128 --tolerance 0.001 --nudge 1e-20 --softening 0.3 --dt 0.01 --steps 3199"
  ran = starbits(pythagorean, options)
  expect last_line(ran) == "The whole run may need about 30 fractional bits."
  expect ran == saved_report("estimate/departs_at_a_tenth")
}

test "a departure before a tenth of the span gets no estimate" {
  options = "--bits 16,128 --tolerance 0.001 --nudge 1e-20 --softening 0.3 --dt 0.01 --steps 3200"
  ran = starbits(pythagorean, options)
  expect last_line(ran) == "Unstable: 13 doublings from t = 3.2 to t = 32."
  expect ran == saved_report("estimate/departs_before_a_tenth")
}

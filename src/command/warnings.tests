// The warnings that follow the recommendation, including the check run's.
import server/scenarios
import ./clusters { lone_star, star_between_two }
import ./harness { last_line, saved_report, starbits }

with scenarios

test "recommending the reference comes with a warning" {
  ran = starbits(lone_star, "--bits 1,2 --dt 2 --steps 1 --tolerance 0")
  expect ran.exit_code == 0
  expect ran.stdout.contains("2 fractional bits, with a word length of 18.\nThat's the reference")
}

test "runs that agree only because nothing moves come with a warning" {
  // In both precisions, the first star's momentum rounds to 0, and so does the second's drift.
  (mass, dt, tolerance) = each(("1e-9", "1", "10"), ("1", "1e-6", "1e-5"))
  options = "--bits 8,16 --dt {dt} --steps 100 --tolerance {tolerance}"
  ran = starbits(["{mass},0,0,0,1,0,0"], options)
  expect ran.stdout.contains(
    "a word length of 24.\nA check run at 80 bits departs from it at step 11 ("
  )
}

test "a star that no run moves comes with a warning, if it should pass the tolerance" {
  // Each half step, and each pull, is just under half of the reference's last bit. The lone star
  // should go 0.64, and the one that 20 others pull should go 1.8.
  (star, others, options, step) = each(
    ("1000,0,0,0,0.0037,0.0037,0.0037", 0, "--steps 100 --tolerance 0.2", 32),
    ("1,0,0,0,0,0,0", 20, "--steps 10 --tolerance 0.5 --gravity 18 --softening 1", 6),
  )
  crowd: List<Text> = List.filled(others, "1,100,0,0,0,0,0")
  ran = starbits([star] + crowd, "--bits 4,8 --dt 1 {options}")
  expect ran.stdout.contains(
    "a word length of 20.\nA check run at 72 bits departs from it at step {step} ("
  )
}

test "a check run finds an instability that the reference misses" {
  // Both precisions round the middle star's offset to 0, where the two pulls on it cancel.
  options = "--bits 24,32 --dt 0.01 --steps 2000 --tolerance 0.01 --gravity 0.65"
  ran = starbits(star_between_two("1e-12"), options)
  expect ran.stdout.contains("A check run at 96 bits departs from it at step 1,502 (")
  expect ran == saved_report("warnings/missed_instability")
}

test "a check run is compared with the recommended precision" {
  // The cheapest precision departs at once, and the recommended one only from the check run.
  ran = starbits(["1,0.25,0,0,0.001,0,0"], "--bits 0,4,8 --dt 1 --steps 100 --tolerance 0.0505")
  expect ran.stdout.contains("Recommended: 4 fractional bits")
  expect ran.stdout.contains("A check run at 72 bits departs from it at step 51 (")
  expect ran == saved_report("warnings/recommended_is_checked")
}

test "a check run that overflows says where and why" {
  stars: List<Text> = ["1,0.9375,0,0,0.001,0,0"]
  ran = starbits(stars, "--bits 4,8 --dt 1 --steps 100 --tolerance 1 --integer-bits 0")
  expect ran.stdout.contains("72 bits overflows at step 63 (t = 63): position of star 1.")
  expect ran == saved_report("warnings/check_run_overflows")
}

test "a check run adds nothing if it would only depart after the last step" {
  options = "--bits 24,32 --dt 0.01 --steps 1501 --tolerance 0.01 --gravity 0.65"
  ran = starbits(star_between_two("1e-12"), options)
  expect last_line(ran) == "Recommended: 24 fractional bits, with a word length of 40."
  expect ran == saved_report("warnings/departs_too_late")
}

test "an error from the check run that equals the tolerance is within it" {
  ran = starbits(["1,0,0,0,0.0009765625,0,0"], "--bits 4,8 --dt 1 --steps 4 --tolerance 0.00390625")
  expect not ran.stdout.contains("A check run")
  expect ran == saved_report("warnings/equals_tolerance")
}

test "a check run can depart at the start, and its bits take commas" {
  ran = starbits(["1,1e-310,0,0,0,0,0"], "--bits 8,1000 --dt 1 --steps 0 --tolerance 0")
  expect ran.stdout.contains("\nA check run at 1,064 bits departs from it at step 0 (t = 0).")
}

// The table and the verdict that --nudge adds to the report.
import server/scenarios
import ./clusters { binary, pythagorean, star_between_two, triangle }
import ./harness { last_line, saved_report, starbits, twin_rows }

with scenarios

test "a twin that keeps doubling its separation is unstable" {
  options = "--bits 16,48,64 --dt 0.02 --steps 1003 --tolerance 0.01 --softening 0.1 --nudge 1e-10"
  ran = starbits(triangle, options)
  expect last_line(ran) == "Unstable: 12 doublings from t = 2 to t = 20.06."
  expect ran == saved_report("twin/unstable")
}

test "a binary shows no sign of instability" {
  ran = starbits(binary, "--bits 16,32,64 --dt 0.01 --steps 2000 --tolerance 0.001 --nudge 1e-10")
  expect last_line(ran) == "No sign of instability: 2 doublings from t = 2 to t = 20."
  expect ran == saved_report("twin/no_sign")
}

test "a short span has a row for each step" {
  ran = starbits(["2,0.1,0,0,0,0,0"], "--bits 8,32 --dt 0.5 --steps 3 --tolerance 1 --nudge 1e-6")
  expect twin_rows(ran).map(cells => cells[0]) == ["0", "1", "2", "3"]
  expect ran == saved_report("twin/short_span")
}

test "a twin that overflows leaves the question undecided" {
  stars: List<Text> = ["1,0,0,0.2499999,0,0,0.25"]
  ran = starbits(stars, "--bits 32,64 --dt 1 --steps 3 --tolerance 1 --integer-bits 0 --nudge 1e-6")
  expect last_line(ran) == "Undecided: a run overflows at step 3 (t = 3): position of star 1."
  expect ran == saved_report("twin/overflow")
}

test "there's a verdict though the reference overflows after the span" {
  options = "--bits 24,64 --dt 0.02 --steps 3000 --tolerance 0.01 --softening 0.1"
  ran = starbits(triangle, "{options} --integer-bits 2 --nudge 1e-8")
  expect last_line(ran) == "Unstable: 19 doublings from t = 3.1 to t = 31.04."
  expect ran == saved_report("twin/overflow_after_span", exit_code: 1)
}

test "a nudge that's rounded away leaves the question undecided" {
  ran = starbits(binary, "--bits 16,32 --dt 0.05 --steps 3 --tolerance 0.001 --nudge 1e-20")
  expect ran.stdout.contains("Undecided: rounding is too close")
  expect ran == saved_report("twin/nudge_rounded_away")
}

test "rounding that's close to the separation leaves the question undecided" {
  options = "--bits 16,32 --dt 0.02 --steps 1200 --tolerance 0.01 --softening 0.1 --nudge 1e-8"
  ran = starbits(triangle, options)
  expect last_line(ran)
    == "Undecided: rounding is too close to the separation. Add a finer precision."
  expect ran == saved_report("twin/rounding_too_close")
}

test "listing a distant star first doesn't hide an instability" {
  stars: List<Text> = ["0.001,1000,0,0,0,0,0"] + pythagorean
  options = "--bits 32,128 --tolerance 0.001 --nudge 1e-20 --softening 0.3 --dt 0.01 --steps 4000"
  ran = starbits(stars, options)
  expect ran.stdout.contains("Unstable: 15 doublings")
  expect ran == saved_report("twin/distant_star_first")
}

test "running longer doesn't hide an instability" {
  set_time_limit(120s)
  options = "--bits 32,128 --tolerance 0.001 --nudge 1e-20 --gravity 0.4"
    + " --softening 0.1 --dt 0.05 --steps 20000"
  ran = starbits(star_between_two("1e-12"), options)
  expect ran.stdout.ends_with(
    "\nUndecided: 36 doublings by t = 100, and few after. Try fewer --steps.\n"
  )
}

test "20 doublings in the first tenth, and few after, leave the question undecided" {
  options = "--bits 32,128 --tolerance 0.001 --nudge 1e-20 --gravity 0.4"
    + " --softening 0.1 --dt 0.1 --steps 8000"
  ran = starbits(star_between_two("2e-7"), options)
  expect last_line(ran) == "Undecided: 20 doublings by t = 80, and few after. Try fewer --steps."
  expect ran == saved_report("twin/20_early_doublings")
}

test "19 doublings in the first tenth, and few after, are no sign of instability" {
  options = "--bits 32,128 --tolerance 0.001 --nudge 1e-20 --gravity 0.4"
    + " --softening 0.1 --dt 0.1 --steps 8000"
  ran = starbits(star_between_two("3e-7"), options)
  expect last_line(ran) == "No sign of instability: 4 doublings from t = 80 to t = 800."
  expect ran == saved_report("twin/19_early_doublings")
}

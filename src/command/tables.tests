// The two tables, the rewind and the recommendation, which every report has.
import server/scenarios
import ../helpers { star_file }
import ../main { run_main }
import ./clusters { lone_star }
import ./harness { last_line, saved_report, starbits }

with scenarios

test "a report has each precision's fate, and a recommendation" {
  command = "lone.csv --bits 8,1,2,4 --dt 2 --steps 20 --tolerance 3 --integer-bits 3"
  ran = run_main(command, files: [("lone.csv", star_file(lone_star))])
  expect ran.stdout.contains("departs at step 9") and ran.stdout.contains("overflows at step 16")
  expect last_line(ran) == "Recommended: 4 fractional bits, with a word length of 8."
  expect ran == saved_report("tables/each_fate")
}

test "a cheap precision is recommended though a finer one departs" {
  ran = starbits(["1,0.1,0,0,0.4,0,0"], "--bits 2,3,16 --dt 1 --steps 4 --tolerance 0.35")
  expect last_line(ran) == "Recommended: 2 fractional bits, with a word length of 18."
  expect ran == saved_report("tables/finer_departs")
}

test "a run can both depart and overflow at the start" {
  options = "--bits 2,8,32 --dt 1 --steps 2 --tolerance 0.1 --integer-bits 2 --gravity 0"
  ran = starbits(["1,1.125,0,0,0,0,0", "10,0,0,0,0,0.39,0"], options)
  expect ran.stdout.contains("departs at step 0 (t = 0); overflows at step 0 (t = 0): momentum")
  expect ran == saved_report("tables/bad_start")
}

test "every run is taken backward, even one that overflowed partway" {
  // The report panics unless each of the three runs has been brought back to its own start.
  stars: List<Text> = ["1,0,0,0,0.625,0,0"]
  ran = starbits(stars, "--bits 0,8,32 --dt 2 --steps 3 --tolerance 0.01 --integer-bits 2")
  expect ran.stdout.contains("overflows at step 2")
  expect ran.stdout.contains("Each run was then taken backward")
  expect ran == saved_report("tables/rewound_after_overflow")
}

test "nothing is recommended when the reference overflows" {
  ran = starbits(lone_star, "--bits 1,8 --dt 2 --steps 30 --tolerance 99 --integer-bits 3")
  expect ran.exit_code == 1
  expect ran.stdout.contains("-  within tolerance until the reference overflows\n")
  expect ran.stdout.contains("reference; overflows at step 22 (t = 44): position of star 1\n")
  expect ran.stdout.ends_with("because the reference overflows. Try more --integer-bits.\n")
}

test "stars in one place need softening" {
  stars: List<Text> = ["1,0,0,0,0,0,0", "1,0,0,0,0,0,0"]
  options = "--bits 4,8 --dt 1 --steps 5 --tolerance 1"
  ran = starbits(stars, options)
  expect ran.exit_code == 1
  expect ran.stdout.ends_with("Try some --softening, or a finer precision.\n")
  expect ran.stdout.contains("overflows at step 1 (t = 1): stars 1 and 2 collide\n")
  expect starbits(stars, "{options} --softening 0.001").exit_code == 0
}

test "a collision suggests a finer precision too" {
  // These stars only meet because both precisions round them to one place.
  stars: List<Text> = ["1,0,0,0,0,0,0", "1,0.001,0,0,0,0,0"]
  ran = starbits(stars, "--bits 4,8 --dt 0.00001 --steps 1 --tolerance 1")
  expect ran.stdout.contains("Try some --softening, or a finer precision.")
  expect ran == saved_report("tables/collision", exit_code: 1)
}

test "a collision in a coarse run only rules out that run" {
  options = "--bits 4,16,48 --dt 0.0001 --steps 3 --tolerance 0.1"
  ran = starbits(["1,0,0,0,0,0,0", "1,0.02,0,0,0,0,0"], options)
  expect ran.stdout.contains("stars 1 and 2 collide")
  expect last_line(ran) == "Recommended: 16 fractional bits, with a word length of 32."
  expect ran == saved_report("tables/coarse_collision")
}

test "with no gravity, stars may share a place" {
  // Four bits put both stars at 0, which is well within the tolerance.
  options = "--bits 4,8,32 --dt 1 --steps 2 --tolerance 0.1 --gravity 0"
  ran = starbits(["1,0,0,0,0,0,0", "1,0.01,0,0,0,0,0"], options)
  expect ran.stdout.contains("Recommended: 4 fractional bits")
}

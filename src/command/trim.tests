// What --trim does to the recommendation.
import server/scenarios
import ./clusters { binary }
import ./harness { last_line, saved_report, starbits }

with scenarios

test "trimming leaves a binary the one integer bit that it needs" {
  ran = starbits(binary, "--bits 16,24,32,64 --dt 0.01 --steps 2000 --tolerance 0.001 --trim")
  expect last_line(ran)
    == "Recommended: 24 fractional bits and 1 integer bit, with a word length of 26."
  expect ran == saved_report("trim/binary")
}

test "a position that ends at -4 needs 3 integer bits" {
  ran = starbits(["1,0,0,0,0,0,-0.5"], "--bits 8,32 --dt 1 --steps 8 --tolerance 0.01 --trim")
  expect last_line(ran)
    == "Recommended: 8 fractional bits and 3 integer bits, with a word length of 12."
  expect ran == saved_report("trim/minus_four")
}

test "a position that's only reached halfway through a step counts" {
  stars: List<Text> = ["1,-0.75,0,0,-0.5,0,0", "1,0.75,0,0,0.5,0,0"]
  ran = starbits(stars, "--bits 8,32 --dt 1 --steps 1 --tolerance 0.01 --gravity 4 --trim")
  expect ran.stdout.contains("8 fractional bits and 1 integer bit,")
  expect ran == saved_report("trim/halfway")
}

test "a momentum can need all the integer bits" {
  stars: List<Text> = ["1,0,0,0,0,0,0", "100,1,0,0,0,0.25,0"]
  options = "--bits 8,32 --dt 1 --steps 2 --tolerance 0.01 --gravity 0 --integer-bits 5 --trim"
  ran = starbits(stars, options)
  expect last_line(ran)
    == "Recommended: 8 fractional bits and 5 integer bits, with a word length of 14."
  expect ran == saved_report("trim/large_momentum")
}

test "a fast, light star can need no integer bits" {
  stars: List<Text> = ["0.001,0.7,0.9,0.9,50,0,0"]
  ran = starbits(stars, "--bits 24,64 --dt 0.001 --steps 4 --tolerance 0.001 --trim")
  expect last_line(ran)
    == "Recommended: 24 fractional bits and 0 integer bits, with a word length of 25."
  expect ran == saved_report("trim/light_star")
}

test "the reference is trimmed too, and what follows its line stays" {
  stars: List<Text> = ["1,-0.9,0,0,0,-0.02,0", "1,0.9,0,0,0,0.02,0"]
  options = "--bits 8,64 --dt 0.01 --steps 450 --tolerance 0.001"
    + " --softening 0.2 --nudge 1e-9 --final-stars --trim"
  ran = starbits(stars, options)
  expect ran.stdout.contains("2 integer bits, with a word length of 67.\nThat's the reference")
  expect ran == saved_report("trim/reference")
}

test "trimming goes by the recommended run's own rounded start" {
  ran = starbits(["1,3.99,0,0,0,0,0"], "--bits 2,32 --dt 1 --steps 0 --tolerance 0.1 --trim")
  expect last_line(ran)
    == "Recommended: 2 fractional bits and 3 integer bits, with a word length of 6."
  expect ran == saved_report("trim/rounded_start")
}

test "trimming counts the start, and the check run's warning still follows" {
  ran = starbits(["1,8,0,0,-1,0.1,0"], "--bits 1,2 --dt 1 --steps 6 --tolerance 0.45 --trim")
  expect ran.stdout.contains("4 integer bits, with a word length of 6.\nA check run")
  expect ran == saved_report("trim/check_run")
}

test "trimming changes nothing if nothing is recommended" {
  stars: List<Text> = ["1,0,0,0,0,0,-0.5"]
  ran = starbits(stars, "--bits 8,32 --dt 1 --steps 8 --tolerance 0.01 --integer-bits 2 --trim")
  expect ran.stdout.contains("Nothing is recommended")
  expect ran == saved_report("trim/nothing_recommended", exit_code: 1)
}

test "the counts in a trimmed word take commas" {
  options = "--bits 1000,2000 --dt 1 --steps 1 --tolerance 1 --integer-bits 5000 --trim"
  expect starbits(["1,1e400,0,0,0,0,0"], options).stdout.ends_with(
    "Recommended: 1,000 fractional bits and 1,329 integer bits, with a word length of 2,330.\n"
  )
}

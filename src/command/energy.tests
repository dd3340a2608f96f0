// The energy change in the twin's table, and the verdict that it can lead to.
import server/scenarios
import ./clusters { pythagorean }
import ./harness { last_line, saved_report, starbits, twin_rows }

with scenarios

test "a step that wrecks the energy leaves the question undecided" {
  options = "--bits 48,96 --dt 0.001 --steps 3000 --tolerance 0.001 --nudge 1e-12"
  ran = starbits(pythagorean, options)
  expect last_line(ran) == "Undecided: the energy changes too much. Try a shorter --dt."
  expect ran == saved_report("energy/long_step")
}

test "a binary's motion as a whole doesn't hide a step that's too long" {
  stars: List<Text> = ["1,-0.5,0,0,0,-0.3,200", "1,0.5,0,0,0,0.3,200"]
  options = "--bits 32,128 --tolerance 0.001 --nudge 1e-20 --softening 0.1 --dt 0.1 --steps 600"
  ran = starbits(stars, options)
  expect last_line(ran) == "Undecided: the energy changes too much. Try a shorter --dt."
  expect ran == saved_report("energy/moving_binary")
}

test "stars that only move as a whole have an energy change of 0" {
  stars: List<Text> = ["1,0,0,0,2,0,-1", "3,1,0,0,2,0,-1", "0.5,0,1,0,2,0,-1"]
  options = "--bits 32,128 --tolerance 0.001 --nudge 1e-20 --gravity 0 --dt 0.5 --steps 20"
  ran = starbits(stars, options)
  expect twin_rows(ran).all(cells => cells.last() == "0")
  expect ran == saved_report("energy/moving_as_a_whole")
}

test "an energy that comes back to its start has a change of 0" {
  // A star flies through a cube of others, and ends as far past it as it began before it.
  var stars: List<Text> = ["1,-5,0.5,0.5,1,0,0"]
  for n in 0..125 { stars.push("1,{n % 5 - 2},{n / 5 % 5},{n / 25},0,0,0") }
  options = "--bits 16,32 --gravity 6.674e-11 --dt 1 --steps 10 --tolerance 0.01 --nudge 1e-8"
  ran = starbits(stars, options)
  expect twin_rows(ran)[10].last() == "0"
  expect ran == saved_report("energy/back_to_start")
}

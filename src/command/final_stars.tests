// What --final-stars adds to the report.
import server/scenarios
import ./harness { saved_report, starbits }

with scenarios

test "the final stars have velocities, and not momenta" {
  expected = """
    The reference's stars at step 3 (t = 1.5):
    star      x      y  z    vx    vy  vz
       1  1.375  -2.75  3  0.25  -0.5   0

    """
  options = "--bits 4,12 --dt 0.5 --steps 3 --tolerance 1 --final-stars"
  expect starbits(["5,1,-2,3,0.25,-0.5,0"], options).stdout.ends_with(expected)
}

test "a heavy star's small velocity is shown" {
  stars: List<Text> = ["4e6,0,0,0,0,0,0", "1,1,0,0,0,1,0"]
  options = "--bits 8,16 --dt 0.01 --steps 100 --tolerance 0.1 --gravity 2.5e-7 --final-stars"
  ran = starbits(stars, options)
  expect ran.stdout.contains("0.0000002103462  0.0000001149063")
  expect ran == saved_report("final_stars/heavy_star")
}

import ./helpers { cluster, number, physics }
import ./word { Word }

fn after_a_step(rows: [Str], dt: Str, softening: Str = "0") -> Run {
  var run = Run(cluster(rows), physics(dt, softening), Word { integer_bits: 15, fraction_bits: 4 })
  run.advance()
  run
}

test "the change is worked out from the stored values" {
  // Each star gains a momentum of 1, and moves by 1/4. So K goes from 0 to 1/2, and U from 2 to
  // 8/3.
  run = after_a_step(["2, -1,0,0, 0,0,0", "2, 1,0,0, 0,0,0"], dt: "1")
  expect energy_change(run, number("1")).times(number("12")).to_decimal(20) == "1"
}

test "a pair's term has the softened root, rounded down as in a step" {
  // The root of 2 is 22 sixteenths.
  run = after_a_step(["2, 0,0,0, 0,0,0", "11, 0,1,0, 0,0,0"], dt: "1", softening: "1")
  expect term(run.leapfrog, number("3"), run.start, 1, 0).to_decimal(20) == "-48"
}

test "a zero root adds nothing, and no change in no energy is 0" {
  run = after_a_step(["1, 1,1,1, 0,0,0", "1, 1,1,1, 0,0,0"], dt: "1")
  expect term(run.leapfrog, number("1"), run.start, 1, 0).sign() == 0
  expect "{energy_change(run, number("1"))}" == "0"
}

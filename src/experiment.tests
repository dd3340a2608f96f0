import ./helpers { SmallCluster, cluster, number, physics, plan_for, small_cluster }
import ./leapfrog { Physics }
import ./run { Stop }

// Stars that don't attract each other take 20 steps of 2, in sixteenths that stay below 8.
fn drifting(rows: [Str], nudge: Str, tolerance: Str = "100") -> Experiment {
  laws = Physics { ..physics(dt: "2"), gravity: number("0") }
  plan = plan_for(cluster(rows), "0,4", laws, steps: 20, tolerance: tolerance, integer_bits: 3)
  Experiment.conduct(Study.conduct(plan), number(nudge))
}

test "star k moves by the nudge over k, and backward if k is even" {
  rows = ["2, 1,0,-1, 4,5,6", "3, 1,2,3, 0,0,0", "4, 0,0,0, 7,8,9"]
  stars = nudge_all(cluster(rows), number("4.2"))
  expect "{stars.map(star => [star.mass, star.x, star.y, star.z, star.vx, star.vy, star.vz])}"
    == "[[2, 2.2, 1.8, 2.6, 4, 5, 6], [3, 0.4, 1.1, 1.2, 0, 0, 0], [4, 0.4, 0.6, 1.2, 7, 8, 9]]"
}

// Gravity only feels offsets, so an instability could hide in a group that moved as one.
test "the twin starts with every star moved, and no two alike" (stars: SmallCluster) {
  study = Study.conduct(plan_for(small_cluster(stars), "0,64", physics(dt: "1"), tolerance: "1"))
  twins = Experiment.conduct(study, number("1e-6")).twins
  (plain, nudged) = (twins.reference.run.start.positions, twins.twin.run.start.positions)
  for star in 0..stars.size {
    expect nudged[star] != plain[star]
    for other in 0..star {
      expect nudged[star].minus(nudged[other]) != plain[star].minus(plain[other])
    }
  }
}

expect row_steps(0) == [0]
expect row_steps(3) == [0, 1, 2, 3]
expect row_steps(19) == [0, 1, 3, 5, 7, 9, 11, 13, 15, 17, 19]

test "the span ends when the twin is beyond the tolerance, and not at a tie" {
  (tolerance, span) = each(("0.4375", 20), ("0.4374", 0))
  expect drifting(["1, 0,0,0, 0,0,0"], nudge: "0.4375", tolerance: tolerance).span == span
}

test "an overflow only counts within the span" {
  star = ["1, 0,0,0, -1,0,0"]
  expect drifting(star, nudge: "0.4375").twins.overflow() == Stop { step: 4, cause: :position(0) }
  expect drifting(star, nudge: "0.4375", tolerance: "0.4").twins.overflow() is none
}

test "the earliest overflow is given, and a tie goes to the reference, the twin, then their copies" {
  // In step 1, each of these leaves the range in just the runs that it's named for.
  in_reference = "1, -7.86,0,0, -0.04,0,0"
  in_twin = "1, 7.83,0,0, 0.04,0,0"
  in_twins_copy = "1, 7.93,0,0, 0.03,0,0"
  in_both_runs = "1, 7.86,0,0, 0.04,0,0"
  in_both_copies = "1, 7.95,0,0, 0.03,0,0"
  (first, second, star) = each(
    (in_twin, in_both_runs, 1),
    (in_reference, in_both_runs, 0),
    (in_twin, in_both_copies, 0),
    (in_twins_copy, in_both_copies, 1),
    (in_twins_copy, "1, 4,0,0, 1,0,0", 0),
  )
  expect drifting([first, second], nudge: "0.06").twins.overflow()
    == Stop { step: 1, cause: :position(star) }
}

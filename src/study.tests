import ./helpers { cluster, number, physics, plan_for }

// Studies a lone star that starts at the origin, in words that hold numbers below 8.
pub fn lone_star(speed: Str, bits: Str, steps: Size, tolerance: Str) -> Study {
  stars = cluster(["1, 0,0,0, {speed},0,0"])
  Study.conduct(plan_for(stars, bits, physics(dt: "2"), steps, tolerance, integer_bits: 3))
}

fn Study.recommended_bits(self) -> Size? { (try @recommended()).word().fraction_bits }

test "a tighter tolerance needs more bits, and in the end the reference's" {
  // The speed is 21/256. In 8 steps, 2, 4 and 6 bits are off by 21/16, 5/16 and 1/16.
  (tolerance, bits) = each(("2", 2), ("1", 4), ("0.3125", 4), ("0.3124", 6), ("0.06", 8))
  expect lone_star("0.08203125", "8,2,6,4", steps: 8, tolerance: tolerance).recommended_bits()
    == bits
}

test "a precision that overflows isn't recommended, even at the last step and within tolerance" {
  expect lone_star("0.1875", "2,4,8", steps: 15, tolerance: "100").recommended_bits() == 2
  expect lone_star("0.1875", "2,4,8", steps: 16, tolerance: "100").recommended_bits() == 4
}

test "nothing is recommended if the reference overflows, though a coarse run doesn't" {
  study = lone_star("0.0625", "2,8", steps: 100, tolerance: "100")
  expect study.reference.overflow?.step == 64
  expect study.trials[0].run.overflow is none and study.trials[0].run.steps == 63
  expect study.recommended() is none
}

test "checkpoints are evenly spaced, and include the start and the last step" {
  (steps, expected) = each((0, "[0]"), (3, "[0, 1, 2, 3]"), (11, "[0, 2, 4, 6, 8, 10, 11]"))
  study = lone_star("0", "2,8", steps: steps, tolerance: "1")
  expect "{study.checkpoints.map(checkpoint => checkpoint.step)}" == expected
}

test "a checkpoint keeps the worst error so far, though the runs have come back together" {
  // The star starts 1/8 off, is 0 off after one step, and then falls behind by 1/8 in each.
  stars = cluster(["1, 0,-0.125,0, 0,0.0625,0"])
  study = Study.conduct(plan_for(stars, "2,8", physics(dt: "2"), steps: 4, tolerance: "1"))
  errors = study.checkpoints.filter_map(checkpoint => checkpoint.worst_errors[0])
  expect "{errors}" == "[1.2e-1, 1.2e-1, 1.2e-1, 2.5e-1, 3.8e-1]"
}

test "the reference is too coarse only if its rounding could pass the tolerance" {
  // Half a bit is 1/32. A position loses it 7 times, and a momentum 4 times, for 6 units of time.
  // So each limit is just above (7 + 24 / mass) / 32 × √3.
  (lightest, limit, below) = each(("100", "0.3919", "0.3918"), ("0.5", "2.977", "2.9769"))
  stars = cluster(["200, 0,0,0, 0,0,0", "{lightest}, 1,0,0, 0,0,0"])
  plan = plan_for(stars, "2,4", physics(dt: "2"), steps: 3, tolerance: limit)
  expect not plan.has_coarse_reference()
  expect Plan { ..plan, tolerance: number(below) }.has_coarse_reference()
}

test "a reference that freezes a star which should pass the tolerance is called coarse" {
  (star, others, bits, dt, steps, tolerance) = each(
    ("1e-9, 0,0,0, 1,0,0", 0, "8,16", "1", 100, "10"),
    ("1, 0,0,0, 1,0,0", 0, "8,16", "1e-6", 100, "1e-5"),
    ("1000, 0,0,0, 0.0037,0.0037,0.0037", 0, "4,8", "1", 100, "0.2"),
    ("1, 0,0,0, 0,0,0", 20, "4,8", "1", 10, "0.5"),
  )
  stars = cluster([star, "1, 100,0,0, 0,0,0\n".repeat(others)])
  laws = Physics { ..physics(dt: dt, softening: "1"), gravity: number("18") }
  expect plan_for(stars, bits, laws, steps, tolerance).has_coarse_reference()
}

type UpTo20 = Int where 0 <= it <= 20

test "a reference is called coarse whenever its rounding does pass the tolerance" (
  others: UpTo20,
  steps: UpTo20,
  offset: i8,
  speed: i8,
  pull: u8,
) {
  // A star moves toward a crowd. Its offset, its speed and each pull are in hundredths of the last
  // of 24 bits, so gravity is too weak to magnify an error, and 128 bits give the true motion.
  mass = number(each("0.25", "1", "1000"))
  unit = number("0.01").over(Fraction.whole(1).shifted(24))
  (x, v) = (unit.times(Fraction.whole(offset)), unit.times(Fraction.whole(speed)))
  (zero, one) = (Fraction.whole(0), Fraction.whole(1))
  crowd = List.filled(others, Star { mass, x: one, y: one, z: one, vx: zero, vy: zero, vz: zero })
  stars = [Star { mass, x, y: x, z: x, vx: v, vy: v, vz: v }] + crowd
  gravity = unit.times(Fraction.whole(8 * Int(pull))).over(mass.times(mass))
  plan = plan_for(stars, "24,128", Physics { gravity, softening: one, dt: one }, steps)

  error = Study.conduct(plan).trials[0].worst_error.squared
  root = error.numerator.mul(error.denominator).magnitude.sqrt().to_integer()
  just_below = Fraction { numerator: root, denominator: error.denominator }.times(number("0.999"))
  coarse = Plan { ..plan, tolerance: just_below, precisions: Precisions { bits: [0, 24] } }
  expect coarse.has_coarse_reference()
}

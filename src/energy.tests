import ./helpers { SmallCluster, cluster, number, physics, small_cluster }
import ./leapfrog { Physics }
import ./word { Word }

fn after_a_step(rows: [Str], dt: Str, softening: Str = "0") -> Run {
  var run = Run(cluster(rows), physics(dt, softening), Word { integer_bits: 15, fraction_bits: 4 })
  run.advance()
  run
}

test "the change is worked out from the stored values" {
  // Each star gains a momentum of 1, and moves by 1/4. So K goes from 0 to 1/2, and U from 2 to
  // 8/3.
  run = after_a_step(["2, -1,0,0, 0,0,0", "2, 1,0,0, 0,0,0"], dt: "1")
  expect energy_change(run, number("1")).times(number("12")).to_decimal(20) == "1"
}

test "the motion as a whole goes by the stored momenta" {
  // They're 1/8 and 3/8 along x, once they're rounded, and 1 along z.
  run = after_a_step(["0.5, 0,0,0, 0.26,0,2", "2, 1,0,0, 0.19,0,0"], dt: "1")
  expect bulk_energy(run.leapfrog, run.start).to_decimal(20) == "0.25"
}

test "a pair's term has the softened root, rounded down as in a step" {
  // The root of 2 is 22 sixteenths.
  run = after_a_step(["2, 0,0,0, 0,0,0", "11, 0,1,0, 0,0,0"], dt: "1", softening: "1")
  expect term(run.leapfrog, number("3"), run.start, 1, 0).value.to_decimal(20) == "-48"
}

test "a zero root adds nothing, and no change in no energy is 0" {
  run = after_a_step(["1, 1,1,1, 0,0,0", "1, 1,1,1, 0,0,0"], dt: "1")
  expect term(run.leapfrog, number("1"), run.start, 1, 0).value.sign() == 0
  expect "{energy_change(run, number("1"))}" == "0"
}

fn plain_totals(run: Run, constant: Fraction) -> (Fraction, Fraction) {
  var change = Fraction.whole(0), divisor = bulk_energy(run.leapfrog, run.start).negated()
  for star in 0..run.leapfrog.masses.size {
    for other in 0..=star {
      before = term(run.leapfrog, constant, run.start, star, other).value
      change = change.plus(term(run.leapfrog, constant, run.state, star, other).value).minus(before)
      divisor = divisor.plus(before.abs())
    }
  }

  (change, divisor)
}

fn plain_change(run: Run, constant: Fraction) -> Fraction {
  (change, divisor) = plain_totals(run, constant)
  if change.sign() == 0 { change } else { change.abs().over(divisor) }
}

fn is_within(exact: Fraction, found: Bounds) -> Bool {
  not found.low.exceeds(exact) and not exact.exceeds(found.high)
}

test "bounds enclose the plain sum at any bits, and meet at enough" (
  stars: SmallCluster,
  bits: u8,
) {
  laws = physics(dt: "0.3", softening: "0.1")
  var run = Run(small_cluster(stars), laws, Word { integer_bits: 15, fraction_bits: 70 })
  run.advance()
  exact = plain_change(run, laws.gravity)
  (change, divisor) = plain_totals(run, laws.gravity)
  rounded = Totals(run, laws.gravity, :rounding(Int(bits)))
  expect is_within(change, rounded.change.enclose(Int(bits)))
  expect is_within(divisor, rounded.divisor.enclose(Int(bits)))
  if rounded.enclose_change(Int(bits)) is some(loose) { expect is_within(exact, loose) }

  expect Totals(run, laws.gravity, :rounding(10_000)).enclose_change(10_000) is some(tight)
    and not tight.high.exceeds(tight.low)
  expect Totals(run, laws.gravity, :merging).enclose_change(10_000) is some(merged)
    and merged.low.minus(exact).sign() == 0
    and merged.high.minus(exact).sign() == 0
  expect energy_change(run, laws.gravity).to_scientific() == exact.to_scientific()
}

test "moving the whole cluster leaves its energy change the same" (
  stars: SmallCluster,
  tens: [i8; 3],
) {
  // Masses are in tenths, so a speed in tens adds nothing that has to be rounded.
  var moving = small_cluster(stars)
  for edit star in moving {
    star.vx = star.vx.plus(number("{tens[0]}e1"))
    star.vy = star.vy.plus(number("{tens[1]}e1"))
    star.vz = star.vz.plus(number("{tens[2]}e1"))
  }

  laws = physics(dt: "0.3", softening: "0.1")
  changes = [small_cluster(stars), moving].map(start => {
    var run = Run(start, laws, Word { integer_bits: 30, fraction_bits: 70 })
    run.advance()
    energy_change(run, laws.gravity).to_scientific()
  })

  expect changes[0] == changes[1]
}

test "energies that are too faint for the first try get more bits" {
  laws = Physics { ..physics(dt: "1"), gravity: number("1e200") }
  stars = cluster(["2e-200, -1,0,0, 0,0,0", "2e-200, 1,0,0, 0,0,0"])
  var run = Run(stars, laws, Word { integer_bits: 15, fraction_bits: 800 })
  run.advance()
  first_try = Totals(run, laws.gravity, :rounding(first_try_bits))
  expect first_try.divisor.enclose(first_try_bits).low.sign() <= 0
  expect first_try.enclose_change(first_try_bits) is none
  expect energy_change(run, laws.gravity).to_scientific() == "8.3e-2"
}

test "a faint U still counts when all of K is the motion as a whole" {
  laws = Physics { ..physics(dt: "1"), gravity: number("1e-100") }
  stars = cluster(["0.3, 0,0,0, 10,0,0", "0.3, 1,0,0, 10,0,0"])
  var run = Run(stars, laws, Word { integer_bits: 15, fraction_bits: 1000 })
  run.advance()
  first_try = Totals(run, laws.gravity, :rounding(first_try_bits))
  expect first_try.divisor.enclose(first_try_bits).low.sign() <= 0
  expect first_try.enclose_change(first_try_bits) is none
  expect energy_change(run, laws.gravity).to_scientific()
    == plain_change(run, laws.gravity).to_scientific()
}

test "bounds aren't settled if they straddle the limit, or a change of digit" {
  (low, high, expected) = each(
    ("0.00999", "0.01", true),
    ("0.01", "0.01001", false),
    ("0.1249", "0.125", true),
    ("0.125", "0.1251", false),
    ("0", "1e-99", false),
  )
  expect is_settled(Bounds { low: number(low), high: number(high) }) == expected
}

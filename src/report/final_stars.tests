import ../helpers { number, physics, plan_for }
import ../stars { Star }
import ../vector { Vector }

// Its mass is (1 + mantissa) × 10^exponent, and its momentum is in units of the last bit.
data DrawnStar { mantissa: u8, exponent: i8, momentum: [i16; 3] }
type DrawnStars = List<DrawnStar> where it.size >= 1

test "a final velocity gives back the very momentum that's stored" (drawn: DrawnStars, coarse: u8) {
  bits = Int(coarse) + 1
  (zero, one) = (Fraction.whole(0), Fraction.whole(1).shifted(bits))
  stars = drawn.map(star => {
    mass = number("{1 + Int(star.mantissa)}e{star.exponent}")
    velocity = star.momentum.map(units => Fraction.whole(units).over(mass.times(one)))
    Star { mass, x: zero, y: zero, z: zero, vx: velocity[0], vy: velocity[1], vz: velocity[2] }
  })

  study = Study.conduct(plan_for(stars, "{coarse},{bits}", physics(dt: "1")))
  text = render(study)
  for index, star in stars {
    cells = text.lines()[2 + index].words().list()
    units = cells[4..].map(cell => number(cell).times(star.mass).times(one).rounded(:half_even))
    expect Vector { x: units[0], y: units[1], z: units[2] } == study.reference.state.momenta[index]
  }
}

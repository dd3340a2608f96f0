// The section that --final-stars adds.
import big { power }
import ../fraction { Fraction }
import ../study { Study }
import ./wording { at_step, right_aligned }

// Lists the stars where the reference ended, to enough places to tell apart any two positions or
// momenta of a star.
pub fn render(study: Study) -> Text {
  bits = study.reference.word().fraction_bits
  var rows: List<List<Text>> = [["star", "x", "y", "z", "vx", "vy", "vz"]]
  for index, star in study.reference.stars() {
    position = decimals([star.x, star.y, star.z], position_places(bits))
    velocity = decimals([star.vx, star.vy, star.vz], velocity_places(bits, star.mass))
    rows.push(["{index + 1}"] + position + velocity)
  }

  "The reference's stars {at_step(study.plan, study.reference.steps)}:\n{right_aligned(rows)}"
}

fn decimals(numbers: [Fraction], places: Size) -> List<Text> {
  numbers.map(number => number.to_decimal(places))
}

fn position_places(bits: Size) -> Size { bits.ceil_div(3) }

fn velocity_places(bits: Size, mass: Fraction) -> Size {
  // A momentum's last bit changes the velocity by 2^-bits / mass, which is more than a unit in the
  // last place. A reference always has a fractional bit.
  claim if bits > 0 {
    mass.top() * power(2, bits) < mass.bottom() * power(10, result)
  }

  (places, extra_places) = (position_places(bits), mass.ceil_log10())
  proof place_holds_three_bits(bits, places)
  proof big.exponents_add(10, places, extra_places)
  places + extra_places
}

proof fn place_holds_three_bits(bits: Int, places: Int) {
  claim if 0 < bits <= 3 * places { power(2, bits) < power(10, places) }

  if bits > 3 { place_holds_three_bits(bits - 3, places - 1) }
}

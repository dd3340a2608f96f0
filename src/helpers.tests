// Helpers that the tests of several modules share.
import ./distance { Distance }
import ./fraction { Fraction }
import ./leapfrog { Physics }
import ./precisions { Precisions }
import ./stars { Star }
import ./study { Plan }
import ./word { Bits }

pub const header = "mass,x,y,z,vx,vy,vz"

pub fn number(text: Str) -> Fraction { Fraction.parse(text) else panic("not a number") }

pub fn distance(text: Str) -> Distance { Distance { squared: number(text).times(number(text)) } }

pub fn star_file(rows: [Text]) -> Text { "{header}\n{rows.join("\n")}\n" }

pub fn cluster(rows: [Str]) -> List<Star> { stars.parse("{header}\n{rows.join("\n")}") }

pub fn physics(dt: Str, softening: Str = "0") -> Physics {
  Physics { gravity: number("1"), softening: number(softening), dt: number(dt) }
}

pub fn plan_for(
  take stars: List<Star>,
  bits: Str,
  laws: Physics,
  steps: Size = 0,
  tolerance: Str = "0",
  integer_bits: Bits = 15,
) -> Plan {
  precisions = Precisions.read(bits) else panic("not precisions")
  Plan { stars, physics: laws, steps, tolerance: number(tolerance), integer_bits, precisions }
}

// A star that tests can generate. Its numbers are in tenths.
pub data SmallStar { extra_mass: u8, position: [i8; 3], velocity: [i8; 3] }
pub type SmallCluster = List<SmallStar> where 1 <= it.size <= 4

pub fn small_cluster(small: [SmallStar]) -> List<Star> {
  small.map(star => Star {
    mass: tenths(1 + Int(star.extra_mass)),
    x: tenths(star.position[0]),
    y: tenths(star.position[1]),
    z: tenths(star.position[2]),
    vx: tenths(star.velocity[0]),
    vy: tenths(star.velocity[1]),
    vz: tenths(star.velocity[2]),
  })
}

fn tenths(n: Int) -> Fraction { number("{n}e-1") }

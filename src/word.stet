// The fixed-point words that hold positions and momenta, and what it means to overflow one.
import big { power }
import ./vector { Axis, Vector }

// A number with this many bits would take half a gigabyte, so time and memory run out first.
pub type Bits = Int where 0 <= it <= 0xffff_ffff

// A word has a sign, and a magnitude with these bits before and after its point. A check run may
// have more fractional bits than the user can ask for.
pub data Word { integer_bits: Bits, fraction_bits: Size }

// Why a run can't go on. Each star is given by its index.
pub type Overflow =
  | position(star: Size)
  | momentum(star: Size)
  | collision(star: Size, other: Size)  // With no softening, their pull is infinite.

pub fn Word.length(self) -> Int { 1 + @integer_bits + @fraction_bits }

pub spec fn Word.in_range(self, vector: Vector) -> Bool {
  limit = power(2, @integer_bits + @fraction_bits)
  -limit < vector.along(:x) < limit
    and -limit < vector.along(:y) < limit
    and -limit < vector.along(:z) < limit
}

pub spec fn Word.overflows_sum(self, vector: Vector, change: Vector) -> Bool {
  limit = power(2, @integer_bits + @fraction_bits)
  any axis: Axis {
    not (-limit < vector.along(axis) + change.along(axis) < limit)
  }
}

pub fn Word.holds(self, vector: Vector) -> Bool {
  claim result == @in_range(vector)

  vector.bit_length() <= @integer_bits + @fraction_bits
}

test "a word's range ends at the same size in every direction" {
  word = Word { integer_bits: 3, fraction_bits: 4 }
  sign = each(1, -1)
  expect word.length() == 8
  expect word.holds(Vector.of(127 * sign, 127 * sign, 127 * sign))
  expect not word.holds(Vector.of(128 * sign, 0, 0))
  expect not word.holds(Vector.of(0, 128 * sign, 0))
  expect not word.holds(Vector.of(0, 0, 128 * sign))
}

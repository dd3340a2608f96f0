// Vectors of exact integers. A position or a momentum is one, counted in units of its last bit.
import big { Integer }
import ./fraction { Fraction }

pub data Vector { x: Integer, y: Integer, z: Integer }
pub type Axis = x | y | z

pub spec fn Vector.along(self, axis: Axis) -> Int {
  match axis {
    :x => @x.value()
    :y => @y.value()
    :z => @z.value()
  }
}

pub fn Vector.of(x: Int, y: Int, z: Int) -> Vector {
  Vector { x: Integer.from_int(x), y: Integer.from_int(y), z: Integer.from_int(z) }
}

pub fn Vector.plus(self, other: Vector) -> Vector {
  claim every axis: Axis { result.along(axis) == @along(axis) + other.along(axis) }

  Vector { x: @x.add(other.x), y: @y.add(other.y), z: @z.add(other.z) }
}

pub fn Vector.minus(self, other: Vector) -> Vector {
  claim every axis: Axis { result.along(axis) == @along(axis) - other.along(axis) }

  Vector { x: @x.sub(other.x), y: @y.sub(other.y), z: @z.sub(other.z) }
}

// Returns this times 2^bits.
pub fn Vector.shifted(self, bits: Size) -> Vector {
  claim every axis: Axis { result.along(axis) == @along(axis) * big.power(2, bits) }

  Vector { x: @x.shl(bits), y: @y.shl(bits), z: @z.shl(bits) }
}

// Returns how many bits the largest component takes, apart from its sign.
pub fn Vector.bit_length(self) -> Size {
  claim every bits: Int {
    if bits >= 0 {
      (result <= bits) == every axis: Axis { @along(axis).abs() < big.power(2, bits) }
    }
  } by {
    length_bounds_size(@x, bits)
    length_bounds_size(@y, bits)
    length_bounds_size(@z, bits)
  }

  max(@x.magnitude.bit_length(), max(@y.magnitude.bit_length(), @z.magnitude.bit_length()))
}

proof fn length_bounds_size(n: Integer, bits: Int) {
  require bits >= 0
  claim (n.magnitude.bit_length() <= bits) == (n.value().abs() < big.power(2, bits))

  length = n.magnitude.bit_length()
  big.power_of_two_is_monotonic(bits, max(length - 1, bits))
}

pub fn Vector.length_squared(self) -> Integer {
  claim result.value() == @dot(self)

  @x.mul(@x).add(@y.mul(@y)).add(@z.mul(@z))
}

pub spec fn Vector.dot(self, other: Vector) -> Int {
  @along(:x) * other.along(:x) + @along(:y) * other.along(:y) + @along(:z) * other.along(:z)
}

// Multiplies exactly, and then rounds each component to the nearest integer. Ties go to the even
// one, which favors no direction in space.
pub fn Vector.scaled(self, factor: Fraction) -> Vector {
  claim result.is_scaled(self, factor.top(), factor.bottom())

  Vector { x: scale(@x, factor), y: scale(@y, factor), z: scale(@z, factor) }
}

// Whether this is `vector` times top / bottom, rounded to the nearest.
pub spec fn Vector.is_scaled(self, vector: Vector, top: Int, bottom: Int) -> Bool {
  opaque
  every axis: Axis {
    big.is_rounded_quotient(@along(axis), vector.along(axis) * top, bottom, :half_even)
  }
}

fn scale(n: Integer, factor: Fraction) -> Integer {
  n.mul(factor.numerator).div_rounded(factor.denominator, :half_even)
    else panic("a denominator is positive")
}

pub spec fn total_along(vectors: [Vector], axis: Axis) -> Int {
  vectors.sum(vector => vector.along(axis))
}

pub spec fn Vector.is_zero(self) -> Bool { @along(:x) == 0 and @along(:y) == 0 and @along(:z) == 0 }

pub proof fn Vector.has_length_unless_zero(self) {
  claim @dot(self) >= 0 and (@dot(self) == 0) == @is_zero()
}

pub spec fn Vector.is_opposite(self, other: Vector) -> Bool {
  every axis: Axis { @along(axis) == -other.along(axis) }
}

pub proof fn scaling_keeps_opposites(
  scaled: Vector,
  scaled_opposite: Vector,
  vector: Vector,
  opposite: Vector,
  top: Int,
  bottom: Int,
) {
  require opposite.is_opposite(vector)
  require scaled.is_scaled(vector, top, bottom), scaled_opposite.is_scaled(opposite, top, bottom)
  claim scaled_opposite.is_opposite(scaled)

  prove every axis: Axis { scaled_opposite.along(axis) == -scaled.along(axis) } by {
    rounding_is_symmetric(
      scaled.along(axis),
      scaled_opposite.along(axis),
      vector.along(axis) * top,
      bottom,
    )
  }
}

proof fn rounding_is_symmetric(one: Int, other: Int, dividend: Int, divisor: Int) {
  require big.is_rounded_quotient(one, dividend, divisor, :half_even)
  require big.is_rounded_quotient(other, -dividend, divisor, :half_even)
  claim other == -one
}

pub proof fn Vector.equals_by_value(self, other: Vector) {
  require @along(:x) == other.along(:x),
    @along(:y) == other.along(:y),
    @along(:z) == other.along(:z)
  claim self == other

  @x.equals_by_value(other.x)
  @y.equals_by_value(other.y)
  @z.equals_by_value(other.z)
}

test "scaling rounds to the nearest, and a tie to even" {
  quarter = Fraction.whole(1).over(Fraction.whole(4))
  expect Vector.of(5, 7, -7).scaled(quarter) == Vector.of(1, 2, -2)
  expect Vector.of(2, 6, -10).scaled(quarter) == Vector.of(0, 2, -2)
}

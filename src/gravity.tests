import ./helpers { number }

fn gravity(softening: Str, bits: Size) -> Gravity {
  Gravity(constant: number("2"), softening: number(softening), dt: number("0.25"), bits: bits)
}

test "two stars attract by the inverse square" {
  // At a distance of 5, G m1 m2 dt / 25 is 0.12, which is 30.72 units, shared 3:4.
  positions = [Vector.of(0, 0, 0), Vector.of(3 * 256, 0, -4 * 256)]
  expect gravity("0", 8).impulses([number("2"), number("3")], positions)
    == [Vector.of(18, 0, -25), Vector.of(-18, 0, 25)]
}

test "softening acts like one more side of the distance" {
  expect gravity("4", 8).impulse(number("6"), Vector.of(0, 3 * 256, 0)) == Vector.of(0, 18, 0)
}

test "stars in one place collide, unless there's any softening at all" {
  masses = List.filled(3, number("1"))
  positions = [Vector.of(5, 5, 5), Vector.of(900, 0, 0), Vector.of(5, 5, 5)]
  expect gravity("0", 2).impulses(masses, positions) fails :collision(0, 2)
  expect gravity("1e-30", 2).impulses(masses, positions) == List.filled(3, Vector.of(0, 0, 0))
}

test "it doesn't matter which star of a pair comes first" (x: i16, y: i16, z: i16, bits: u8) {
  field = gravity("0.1", Int(bits))
  masses = [number("0.3"), number("7")]
  positions = [Vector.of(1, 2, 3), Vector.of(x, y, z)]
  expect field.impulses(masses, positions).reversed()
    == field.impulses(masses.reversed(), positions.reversed())
}

test "in a crowd, a star gets what each of the others would give it alone" (places: List<[i8; 3]>) {
  field = gravity("0.1", 6)
  masses = List.filled_by(places.size, star => number("{star}.3"))
  positions = places.map(place => Vector.of(place[0], place[1], place[2]))
  for star, total in field.impulses(masses, positions) {
    var expected = Vector.of(0, 0, 0)
    for other in 0..places.size {
      if other == star { continue }
      pair = field.impulses([masses[star], masses[other]], [positions[star], positions[other]])
      expected = expected.plus(pair[0])
    }

    expect total == expected
  }
}

test "a root is exact at a square and on both sides of it" (high: u32, shift: u8, low: i8) {
  (one, limbs) = (Integer.from_int(1), each(0, 1, 40))
  root = Integer.from_int(Int(high) + 129).shl(64 * limbs + Int(shift)).add(Integer.from_int(low))
  square = root.mul(root)
  expect square_root(square) == root and square_root(square.add(one)) == root
  expect square_root(square.sub(one)) == root.sub(one)
}

import ./helpers { number, physics }

fn leapfrog(word: Word, masses: [Str], dt: Str) -> Leapfrog {
  Leapfrog(word, physics(dt), masses.map(mass => number(mass)))
}

test "a step that's worked out by hand" {
  stepper = leapfrog(Word { integer_bits: 4, fraction_bits: 4 }, ["1", "4"], dt: "1")
  rest = Vector.of(0, 0, 0)
  start = State {
    positions: [Vector.of(0, -8, 0), Vector.of(32, 0, 0)],
    momenta: [Vector.of(0, 16, 0), rest],
  }

  // Half a step on, the stars are 2 apart along x, so the impulse is 1, which is 16 units.
  expect stepper.step(start, :forward) == State {
    positions: [Vector.of(8, 8, 0), Vector.of(30, 0, 0)],
    momenta: [Vector.of(16, 16, 0), Vector.of(-16, 0, 0)],
  }
}

test "a star that leaves the word's range overflows" {
  stepper = leapfrog(Word { integer_bits: 3, fraction_bits: 4 }, ["1"], dt: "1")
  start = State { positions: [Vector.of(0, 0, -125)], momenta: [Vector.of(0, 0, -2)] }
  edge = stepper.step(start, :forward)
  expect edge.positions == [Vector.of(0, 0, -127)]
  expect stepper.step(edge, :forward) fails :position(0)
}

test "a star that's out of range only halfway through a step overflows" {
  start = State {
    positions: [Vector.of(98, 0, 0), Vector.of(126, 0, 0)],
    momenta: [Vector.of(0, 0, 0), Vector.of(8, 0, 0)],
  }

  narrow = Word { integer_bits: 3, fraction_bits: 4 }
  wide = Word { ..narrow, integer_bits: 4 }
  leapfrog(wide, ["4", "1"], dt: "1").step(start, :forward).check_range(narrow)
  expect leapfrog(narrow, ["4", "1"], dt: "1").step(start, :forward) fails :position(1)
}

test "a close encounter overflows a momentum" {
  stepper = leapfrog(Word { integer_bits: 3, fraction_bits: 4 }, ["1", "1"], dt: "1")
  rest = Vector.of(0, 0, 0)
  start = State { positions: [rest, Vector.of(1, 0, 0)], momenta: [rest, rest] }
  expect stepper.step(start, :forward) fails :momentum(0)
}

test "a step in either direction is undone by the other" (stars: List<[i8; 6]>) {
  masses = List.filled_by(stars.size, star => ["0.7", "13"][star % 2])
  stepper = leapfrog(Word { integer_bits: 4, fraction_bits: 4 }, masses, dt: "0.3")
  start = State {
    positions: stars.map(star => Vector.of(star[0], star[1], star[2])),
    momenta: stars.map(star => Vector.of(star[3], star[4], star[5])),
  }

  (there, back) =
    each((Direction.forward, Direction.backward), (Direction.backward, Direction.forward))
  next = stepper.step(start, there) catch _ { return }
  expect stepper.step(next, back) == start
}

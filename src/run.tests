import big { Integer }
import ./helpers { SmallCluster, cluster, physics, small_cluster }

fn run_for(steps: Size, stars: [Star], laws: Physics, word: Word) -> Run {
  var run = Run(stars, laws, word)
  for _ in 0..steps { run.advance() }
  run
}

fn total(vectors: [Vector]) -> Vector {
  var sum = Vector.of(0, 0, 0)
  for vector in vectors { sum = sum.plus(vector) }
  sum
}

const eight_bits = Word { integer_bits: 3, fraction_bits: 4 }

test "the start is rounded once, after a velocity becomes a momentum" {
  run = Run(cluster(["100, 0.1,-0.1,2, 0.01,0,-0.05"]), physics(dt: "1"), eight_bits)
  expect run.start == State { positions: [Vector.of(2, -2, 32)], momenta: [Vector.of(16, 0, -80)] }
}

test "a start that doesn't fit overflows at step 0, even if only rounding put it outside" {
  run = run_for(3, cluster(["1, 7.99,0,0, -1,0,0"]), physics(dt: "1"), eight_bits)
  expect run.overflow == Stop { step: 0, cause: :position(0) } and run.steps == 0
}

test "a run that overflows stops before that step, and can still be rewound" {
  run = run_for(20, cluster(["1, 0,0,0, 0,1,0"]), physics(dt: "1"), eight_bits)
  expect run.overflow == Stop { step: 8, cause: :position(0) } and run.steps == 7
  expect run.state.positions == [Vector.of(0, 7 * 16, 0)]
  expect run.rewound() == run.start
}

test "a binary follows Kepler's orbit" {
  // Masses of 3 and 1 that are 1 apart circle at 2 radians in a unit of time.
  binary = cluster(["3, -0.25,0,0, 0,0,-0.5", "1, 0.75,0,0, 0,0,1.5"])
  word = Word { integer_bits: 2, fraction_bits: each(32, 64, 200) }
  light = run_for(1000, binary, physics(dt: "0.001"), word).state.positions[1]
  one = Integer.from_int(1).shl(word.fraction_bits)
  expect light.x.divide_to_float(one) is some(x) and (x - 0.75 * F64(2).cos()).abs() < 1e-5
  expect light.z.divide_to_float(one) is some(z) and (z - 0.75 * F64(2).sin()).abs() < 1e-5
  expect light.y.is_zero()
}

test "any run keeps its momentum, and rewinds to its start" (
  stars: SmallCluster,
  bits: u8,
  is_narrow: Bool,
) {
  word = Word { integer_bits: if is_narrow { 5 } else { 16 }, fraction_bits: Int(bits) }
  run = run_for(12, small_cluster(stars), physics(dt: "0.3"), word)
  expect total(run.state.momenta) == total(run.start.momenta)
  expect run.rewound() == run.start
}

test "a trimmed word holds sizes under a power of two, in any component and either direction" {
  (size, integer_bits) =
    each(("0", 0), ("0.25", 0), ("0.9375", 0), ("1", 1), ("3.9375", 2), ("3.99", 3), ("4", 3))
  var cells: List<Text> = List.filled(6, "0")
  cells[each(0..6)] = "{each("", "-")}{size}"
  run = Run(cluster(["1, 0,0,0, 0,0,0", "1,{cells.join(",")}"]), physics(dt: "1"), eight_bits)
  expect run.trimmed_word() == Word { ..eight_bits, integer_bits }
}

test "a trimmed word holds a position that's only reached halfway through a step" {
  pair = cluster(["1, -0.75,0,0, -0.5,0,0", "1, 0.75,0,0, 0.5,0,0"])
  laws = Physics { ..physics(dt: "1"), gravity: Fraction.whole(4) }
  run = run_for(1, pair, laws, eight_bits)
  expect run.state.positions == run.start.positions
  expect run_for(1, pair, laws, Word { ..eight_bits, integer_bits: 0 }).overflow?.step == 1
  expect run.trimmed_word().integer_bits == 1
}

test "any run ends the same in its trimmed word, and overflows in a shorter one" (
  small: SmallCluster,
  bits: u8,
) {
  (stars, laws) = (small_cluster(small), physics(dt: "0.3", softening: "0.1"))
  run = run_for(12, stars, laws, Word { integer_bits: 32, fraction_bits: Int(bits) })
  word = run.trimmed_word()
  again = run_for(12, stars, laws, word)
  expect again.overflow is none and again.state == run.state
  if word.integer_bits > 0 {
    shorter = Word { ..word, integer_bits: word.integer_bits - 1 }
    expect run_for(12, stars, laws, shorter).overflow is not none
  }
}

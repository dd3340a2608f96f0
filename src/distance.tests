import ./helpers { distance, number }

fn at_rest(take positions: List<Vector>) -> State {
  State { momenta: List.filled(positions.size, Vector.of(0, 0, 0)), positions }
}

test "the distance is that of the star that's furthest off, and a tie doesn't exceed a limit" {
  coarse = at_rest([Vector.of(1, 0, 0), Vector.of(0, 1, -1), Vector.of(7, 7, 7)])
  fine = at_rest([Vector.of(5, 0, 0), Vector.of(0, 7, -8), Vector.of(28, 28, 28)])
  gap = Distance.between(coarse, 1, fine, 3)
  expect not gap.exceeds(number("0.625"))
  expect gap.exceeds(number("0.62499999999999999999999999"))
}

expect distance("0").correct_places() is none
expect distance("0.0005").correct_places() == 3
expect distance("0.00050000000000000000001").correct_places() == 2
expect distance("0.06").correct_places() == 0
expect distance("70").correct_places() == 0
expect distance("1e-400").correct_places() == 399

expect "{distance("0")}" == "0"
expect "{distance("3.14e-400")}" == "3.1e-400"
expect "{Distance { squared: number("2") }}" == "1.4e0"

import ./helpers { header }

test "columns are found by name, and others are ignored" {
  stars = parse("name, vx, vy, vz, x, y, z, mass\r\nVega, 4, 5, 6e-2, -1, 2, 3, 0.5\r\n")
  expect "{stars}" == "[Star \{ mass: 0.5, x: -1, y: 2, z: 3, vx: 4, vy: 5, vz: 0.06 }]"
}

test "a cell can have a large exponent" {
  (mass, digits) = each(("1.989E+30", 31), ("2e30", 31), ("1e5000", 5001))
  expect "{parse("{header}\n{mass},0,0,0,0,0,0")[0].mass}".size == digits
}

fn problem(text: Str) -> Text? {
  _ = parse(text) catch e { return "{e}" }
  none
}

expect problem("mass,x,y,Z,vx,vy,vz")
  == "z: there's no column with this name (no field matches 'Z'), on line 1"

expect problem("{header}\n0,0,0,0,0,0,0") == "mass: must be more than 0, on line 2"
expect problem("{header}\n-1,0,0,0,0,0,0") == "mass: must be more than 0, on line 2"
expect problem("{header}\n1,0,,0,0,0,0") == "y: must be a number, such as 0.25 or 1e-6, on line 2"

expect problem("{header}\n1,0")
  == "a row has a different number of cells than the header, on line 2"

test "columns that are ignored may share a name" {
  stars = parse("mass,x,err,y,err,z,err,vx,vy,vz\n1,2,0.1,3,0.1,4,0.1,5,6,7")
  expect "{stars}" == "[Star \{ mass: 1, x: 2, y: 3, z: 4, vx: 5, vy: 6, vz: 7 }]"
}

type Heading = err | padded_err | blank | x | padded_x | mass

test "extra columns change nothing, unless one repeats a star's" (extras: List<(Heading, u8)>) {
  var names: List<Text> = ["mass", "x", "y", "z", "vx", "vy", "vz"]
  var cells: List<Text> = ["1", "2", "3", "4", "5", "6", "7"]
  for (heading, place) in extras {
    at = Int(place) % (names.size + 1)
    names.insert(at, ["err", " err", "", "x", "x\t", "mass"][Int(heading)])
    cells.insert(at, "9")
  }

  text = "{names.join(",")}\n{cells.join(",")}"
  if extras.any(((heading, _)) => heading is :x | :padded_x | :mass) {
    expect problem(text) is not none
  } else {
    expect parse(text) == parse("{header}\n1,2,3,4,5,6,7")
  }
}

expect problem("{header},spectrum\n1,0,0,0,0,0,0,{"9".repeat(1_100_000)}") is none

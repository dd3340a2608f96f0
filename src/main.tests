// These tests run the real main on a simulated machine.
import server/scenarios { CommandResult, run_command }

const header = "mass,x,y,z,vx,vy,vz\n"

// A lone star's errors can be worked out by hand. This one's speed is 3/16, which is 0 with one
// fractional bit, 1/4 with two, and exact with four.
const lone_star = "mass,x,y,z,vx,vy,vz\n1,0,0,0,0.1875,0,0\n"

// Runs the real main on a simulated machine that has these files.
pub fn run_main(arguments: Str, input: Str = "", files: [(Str, [u8])] = []) -> CommandResult {
  var ran: CommandResult? = none
  scenarios.run(main, autostart: false, files: files, () => { ran = run_command(arguments, input) })
  ran else panic("the command wasn't run")
}

fn with_tool(scene: fn()) {
  scenarios.run(main, autostart: false, files: [("lone.csv", lone_star)], scene)
}

test "a nudge has to be positive, and at most a millionth of the tolerance" with scenarios {
  input = "{header}3,-0.25,0,0,0,-0.5,0\n1,0.75,0,0,0,1.5,0\n"
  too_large = "--nudge must be at most a millionth of --tolerance"
  (options, message) = each(
    ("--tolerance 0.001 --nudge 1.1e-9", too_large),
    ("--tolerance 0.001 --nudge 1.00000000000000000000001e-9", too_large),
    ("--tolerance 0 --nudge 1e-5000", too_large),
    ("--tolerance 0.001 --nudge 0", "--nudge: must be more than 0"),
    ("--tolerance 0.001 --nudge -1e-10", "--nudge: must be more than 0"),
    ("--tolerance 0.001 --nudge tiny", "--nudge must be a number"),
  )
  with_tool(() => {
    ran = run_command("- --bits 16,64 --dt 0.01 --steps 10 {options}", input: input)
    expect ran.exit_code == 2 and ran.stdout == "" and ran.stderr.contains(message)
  })
}

test "the help says that a nudge moves every star" with scenarios {
  with_tool(() => {
    expect run_command("--help").stdout.contains("every star moves")
  })
}

test "trimming leaves a binary the one integer bit that it needs" with scenarios {
  input = "{header}3,-0.25,0,0,0,-0.5,0\n1,0.75,0,0,0,1.5,0\n"
  command = "- --bits 16,24,32,64 --dt 0.01 --steps 2000 --tolerance 0.001 --trim"
  expected = """
    2 stars, 2,000 steps of 0.01 to t = 20, tolerance 0.001

    bits  word  worst error  digits  result
      16    32       2.0e-2       1  departs at step 169 (t = 1.69)
      24    40       9.6e-5       3  stays within tolerance
      32    48       7.7e-8       6  stays within tolerance
      64    80            -       -  reference

    Decimal digits that survive over time:
     step   t  16 bits  24 bits  32 bits
        0   0      all      all      all
      200   2        2        5        7
      400   4        2        4        7
      600   6        2        4        7
      800   8        1        4        7
    1,000  10        1        4        7
    1,200  12        1        4        7
    1,400  14        1        3        7
    1,600  16        1        3        6
    1,800  18        1        3        6
    2,000  20        1        3        6

    Each run was then taken backward, which restored every starting bit.

    Recommended: 24 fractional bits and 1 integer bit, with a word length of 26.

    """
  with_tool(() => {
    expect run_command(command, input: input) == CommandResult { stdout: expected }
  })
}

test "a position that ends at -4 needs 3 integer bits" with scenarios {
  input = "{header}1,0,0,0,0,0,-0.5\n"
  command = "- --bits 8,32 --dt 1 --steps 8 --tolerance 0.01 --trim"
  expected = """
    1 star, 8 steps of 1 to t = 8, tolerance 0.01

    bits  word  worst error  digits  result
       8    24            0     all  stays within tolerance
      32    48            -       -  reference

    Decimal digits that survive over time:
    step  t  8 bits
       0  0     all
       1  1     all
       2  2     all
       3  3     all
       4  4     all
       5  5     all
       6  6     all
       7  7     all
       8  8     all

    Each run was then taken backward, which restored every starting bit.

    Recommended: 8 fractional bits and 3 integer bits, with a word length of 12.

    """
  with_tool(() => {
    expect run_command(command, input: input) == CommandResult { stdout: expected }
  })
}

test "a momentum can need all the integer bits" with scenarios {
  input = "{header}1,0,0,0,0,0,0\n100,1,0,0,0,0.25,0\n"
  command = "- --bits 8,32 --dt 1 --steps 2 --tolerance 0.01 --gravity 0 --integer-bits 5 --trim"
  expected = """
    2 stars, 2 steps of 1 to t = 2, tolerance 0.01

    bits  word  worst error  digits  result
       8    14            0     all  stays within tolerance
      32    38            -       -  reference

    Decimal digits that survive over time:
    step  t  8 bits
       0  0     all
       1  1     all
       2  2     all

    Each run was then taken backward, which restored every starting bit.

    Recommended: 8 fractional bits and 5 integer bits, with a word length of 14.

    """
  with_tool(() => {
    expect run_command(command, input: input) == CommandResult { stdout: expected }
  })
}

test "a fast, light star can need no integer bits" with scenarios {
  input = "{header}0.001,0.7,0.9,0.9,50,0,0\n"
  command = "- --bits 24,64 --dt 0.001 --steps 4 --tolerance 0.001 --trim"
  expected = """
    1 star, 4 steps of 0.001 to t = 0.004, tolerance 0.001

    bits  word  worst error  digits  result
      24    40       2.1e-7       6  stays within tolerance
      64    80            -       -  reference

    Decimal digits that survive over time:
    step      t  24 bits
       0      0        7
       1  0.001        6
       2  0.002        6
       3  0.003        6
       4  0.004        6

    Each run was then taken backward, which restored every starting bit.

    Recommended: 24 fractional bits and 0 integer bits, with a word length of 25.

    """
  with_tool(() => {
    expect run_command(command, input: input) == CommandResult { stdout: expected }
  })
}

test "the reference is trimmed too, and what follows its line stays" with scenarios {
  input = "{header}1,-0.9,0,0,0,-0.02,0\n1,0.9,0,0,0,0.02,0\n"
  command = "- --bits 8,64 --dt 0.01 --steps 450 --tolerance 0.001 --softening 0.2 --nudge 1e-9 --final-stars --trim"
  expected = """
    2 stars, 450 steps of 0.01 to t = 4.5, tolerance 0.001

    bits  word  worst error  digits  result
       8    24       1.9e-1       0  departs at step 0 (t = 0)
      64    80            -       -  reference

    Decimal digits that survive over time:
    step     t  8 bits
       0     0       2
      45  0.45       1
      90   0.9       0
     135  1.35       0
     180   1.8       0
     225  2.25       0
     270   2.7       0
     315  3.15       0
     360   3.6       0
     405  4.05       0
     450   4.5       0

    Each run was then taken backward, which restored every starting bit.

    Recommended: 64 fractional bits and 2 integer bits, with a word length of 67.
    That's the reference itself, which nothing has checked. Add a finer precision.

    The reference against its nudged twin:
    step     t  separation  rounding  energy change
       0     0      1.0e-9   2.8e-20              0
      45  0.45      1.0e-9   3.8e-19         6.2e-7
      90   0.9      1.0e-9   4.8e-19         3.7e-6
     135  1.35      1.0e-9   7.0e-19         2.1e-5
     180   1.8      1.0e-9   8.4e-19         7.7e-4
     225  2.25      1.6e-9   1.4e-18         1.5e-4
     270   2.7      1.6e-9   1.4e-18         1.2e-5
     315  3.15      1.6e-9   1.4e-18         2.2e-6
     360   3.6      1.6e-9   2.0e-18         2.7e-7
     405  4.05      1.6e-9   2.8e-18         5.7e-8
     450   4.5      1.6e-9   3.9e-18         1.2e-6
    No sign of instability: 0 doublings from t = 0.45 to t = 4.5.

    The reference's stars at step 450 (t = 4.5):
    star                          x                          y  z                         vx                         vy  vz
       1   0.8271190438026708592178   0.1765364819167876251791  0  -0.1871196161051899951736  -0.0181756650840900053326   0
       2  -0.8271190438026708592178  -0.1765364819167876251791  0   0.1871196161051899951736   0.0181756650840900053326   0

    """
  with_tool(() => {
    expect run_command(command, input: input) == CommandResult { stdout: expected }
  })
}

test "trimming goes by the recommended run's own rounded start" with scenarios {
  input = "{header}1,3.99,0,0,0,0,0\n"
  command = "- --bits 2,32 --dt 1 --steps 0 --tolerance 0.1 --trim"
  expected = """
    1 star, 0 steps of 1 to t = 0, tolerance 0.1

    bits  word  worst error  digits  result
       2    18       1.0e-2       1  stays within tolerance
      32    48            -       -  reference

    Decimal digits that survive over time:
    step  t  2 bits
       0  0       1

    Each run was then taken backward, which restored every starting bit.

    Recommended: 2 fractional bits and 3 integer bits, with a word length of 6.

    """
  with_tool(() => {
    expect run_command(command, input: input) == CommandResult { stdout: expected }
  })
}

test "trimming counts the start, and the check run's warning still follows" with scenarios {
  input = "{header}1,8,0,0,-1,0.1,0\n"
  command = "- --bits 1,2 --dt 1 --steps 6 --tolerance 0.45 --trim"
  expected = """
    1 star, 6 steps of 1 to t = 6, tolerance 0.45

    bits  word  worst error  digits  result
       1    17            0     all  stays within tolerance
       2    18            -       -  reference

    Decimal digits that survive over time:
    step  t  1 bit
       0  0    all
       1  1    all
       2  2    all
       3  3    all
       4  4    all
       5  5    all
       6  6    all

    Each run was then taken backward, which restored every starting bit.

    Recommended: 1 fractional bit and 4 integer bits, with a word length of 6.
    A check run at 66 bits departs from it at step 5 (t = 5). Add a finer precision.

    """
  with_tool(() => {
    expect run_command(command, input: input) == CommandResult { stdout: expected }
  })
}

test "trimming changes nothing if nothing is recommended" with scenarios {
  input = "{header}1,0,0,0,0,0,-0.5\n"
  command = "- --bits 8,32 --dt 1 --steps 8 --tolerance 0.01 --integer-bits 2 --trim"
  expected = """
    1 star, 8 steps of 1 to t = 8, tolerance 0.01

    bits  word  worst error  digits  result
       8    11            0       -  within tolerance until the reference overflows
      32    35            -       -  reference; overflows at step 8 (t = 8): position of star 1

    Decimal digits that survive over time:
    step  t  8 bits
       0  0     all
       1  1     all
       2  2     all
       3  3     all
       4  4     all
       5  5     all
       6  6     all
       7  7     all

    Each run was then taken backward, which restored every starting bit.

    Nothing is recommended, because the reference overflows. Try more --integer-bits.

    """
  with_tool(() => {
    expect run_command(command, input: input) == CommandResult { exit_code: 1, stdout: expected }
  })
}

test "the counts in a trimmed word take commas" with scenarios {
  command = "- --bits 1000,2000 --dt 1 --steps 1 --tolerance 1 --integer-bits 5000 --trim"
  with_tool(() => {
    expect run_command(command, input: "{header}1,1e400,0,0,0,0,0\n").stdout.ends_with(
      "Recommended: 1,000 fractional bits and 1,329 integer bits, with a word length of 2,330.\n"
    )
  })
}

test "bad stars are refused" with scenarios {
  (file, input, message) = each(
    ("x", "", `"x": no such file or folder`),
    ("-", header, "there are no stars"),
    ("-", "mass,x,y,z,vx,vy,vz\n0,0,0,0,0,0,0", "mass: must be more than 0, on line 2"),
  )
  with_tool(() => {
    expect run_command("{file} --bits 4,8 --dt 1 --steps 1 --tolerance 1", input: input)
      == CommandResult { exit_code: 2, stderr: "starbits: {message}\n" }
  })
}

test "bad options are refused" with scenarios {
  (options, message) = each(
    ("--bits 8,8 --dt 1 --steps 1 --tolerance 1", "--bits must be two or more"),
    ("--bits 4,8 --dt 0 --steps 1 --tolerance 1", "--dt: must be more than 0"),
    ("--bits 4,8 --dt 1 --steps -1 --tolerance 1", "--steps must be at least 0"),
    ("--bits 4,8 --dt 1 --steps 1 --tolerance -1", "--tolerance: can't be negative"),
    ("--bits 4,8 --dt 1 --steps 1", "--tolerance is needed"),
    ("--bits 4,8 --dt 1 --steps 1 --tolerance 1 --gravity -1", "--gravity: can't be negative"),
    ("--bits 4,8 --dt 1 --steps 1 --tolerance 1 --softening -1", "--softening: can't be negative"),
    ("--bits 4,8 --dt 1 --steps 1 --tolerance 1 --bits 16,32", "--bits was given twice"),
  )
  with_tool(() => {
    ran = run_command("lone.csv {options}")
    expect ran.exit_code == 2 and ran.stdout == "" and ran.stderr.contains(message)
  })
}

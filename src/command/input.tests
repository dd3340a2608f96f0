// Reading the stars and the options, and refusing bad ones.
import server/scenarios { CommandResult }
import ../helpers { header }
import ../main { run_main }
import ./clusters { binary, lone_star }
import ./harness { saved_report, starbits }

with scenarios

test "a file may have other columns, quotes, spaces and Windows line endings" {
  file = "name,vx,vy,vz,err,x,y,z,err,mass\r\n"
    + "\"A, primary\",0,-5e-1,0,0.1,-.25,0,0,0.1,3\r\n"
    + "B, 0, 1.5, 0, 0.1, 0.75, 0, 0, 0.1, 1E+0\r\n"
  command = "stars.csv --bits 32,8,16,8 --dt 0.05 --steps 4 --tolerance 0.001 --final-stars"
  expect run_main(command, files: [("stars.csv", file)]) == saved_report("input/loose_file")
}

test "bad stars are refused" {
  (file, input, message) = each(
    ("x", "", `"x": no such file or folder`),
    ("-", "{header}\n", "there are no stars"),
    ("-", "{header}\n0,0,0,0,0,0,0", "mass: must be more than 0, on line 2"),
    ("-", "{header}\n1,0,0,0,0,0,0\n0,1,0,0,0,0,0\n", "mass: must be more than 0, on line 3"),
  )
  expect run_main("{file} --bits 4,8 --dt 1 --steps 1 --tolerance 1", input: input)
    == CommandResult { exit_code: 2, stderr: "starbits: {message}\n" }
}

test "bad options are refused" {
  (options, message) = each(
    ("--bits 8,8 --dt 1 --steps 1 --tolerance 1", "--bits must be two or more"),
    ("--bits 4,8 --dt 0 --steps 1 --tolerance 1", "--dt: must be more than 0"),
    ("--bits 4,8 --dt 1 --steps -1 --tolerance 1", "--steps must be at least 0"),
    ("--bits 4,8 --dt 1 --steps 1 --tolerance -1", "--tolerance: can't be negative"),
    ("--bits 4,8 --dt 1 --steps 1", "--tolerance is needed"),
    ("--bits 4,8 --dt 1 --steps 1 --tolerance 1 --gravity -1", "--gravity: can't be negative"),
    ("--bits 4,8 --dt 1 --steps 1 --tolerance 1 --softening -1", "--softening: can't be negative"),
    ("--bits 4,8 --dt 1 --steps 1 --tolerance 1 --bits 16,32", "--bits was given twice"),
  )
  ran = starbits(lone_star, options)
  expect ran.exit_code == 2 and ran.stdout == "" and ran.stderr.contains(message)
}

test "a nudge has to be positive, and at most a millionth of the tolerance" {
  too_large = "--nudge must be at most a millionth of --tolerance"
  (options, message) = each(
    ("--tolerance 0.001 --nudge 1.1e-9", too_large),
    ("--tolerance 0.001 --nudge 1.00000000000000000000001e-9", too_large),
    ("--tolerance 0 --nudge 1e-5000", too_large),
    ("--tolerance 0.001 --nudge 0", "--nudge: must be more than 0"),
    ("--tolerance 0.001 --nudge -1e-10", "--nudge: must be more than 0"),
    ("--tolerance 0.001 --nudge tiny", "--nudge must be a number"),
  )
  ran = starbits(binary, "--bits 16,64 --dt 0.01 --steps 10 {options}")
  expect ran.exit_code == 2 and ran.stdout == "" and ran.stderr.contains(message)
}

test "the help says that a nudge moves every star" {
  expect run_main("--help").stdout.contains("every star moves")
}

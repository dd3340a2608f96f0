// These tests run the real main on a simulated machine.
import server/scenarios { CommandResult, run_command }

const header = "mass,x,y,z,vx,vy,vz\n"

// A lone star's errors can be worked out by hand. This one's speed is 3/16, which is 0 with one
// fractional bit, 1/4 with two, and exact with four.
const lone_star = "mass,x,y,z,vx,vy,vz\n1,0,0,0,0.1875,0,0\n"

// Runs the real main on a simulated machine that has these files.
pub fn run_main(arguments: Str, input: Str = "", files: [(Str, [u8])] = []) -> CommandResult {
  var ran: CommandResult? = none
  scenarios.run(main, autostart: false, files: files, () => { ran = run_command(arguments, input) })
  ran else panic("the command wasn't run")
}

fn with_tool(scene: fn()) {
  scenarios.run(main, autostart: false, files: [("lone.csv", lone_star)], scene)
}

test "a nudge has to be positive, and at most a millionth of the tolerance" with scenarios {
  input = "{header}3,-0.25,0,0,0,-0.5,0\n1,0.75,0,0,0,1.5,0\n"
  too_large = "--nudge must be at most a millionth of --tolerance"
  (options, message) = each(
    ("--tolerance 0.001 --nudge 1.1e-9", too_large),
    ("--tolerance 0.001 --nudge 1.00000000000000000000001e-9", too_large),
    ("--tolerance 0 --nudge 1e-5000", too_large),
    ("--tolerance 0.001 --nudge 0", "--nudge: must be more than 0"),
    ("--tolerance 0.001 --nudge -1e-10", "--nudge: must be more than 0"),
    ("--tolerance 0.001 --nudge tiny", "--nudge must be a number"),
  )
  with_tool(() => {
    ran = run_command("- --bits 16,64 --dt 0.01 --steps 10 {options}", input: input)
    expect ran.exit_code == 2 and ran.stdout == "" and ran.stderr.contains(message)
  })
}

test "the help says that a nudge moves every star" with scenarios {
  with_tool(() => {
    expect run_command("--help").stdout.contains("every star moves")
  })
}

test "bad stars are refused" with scenarios {
  (file, input, message) = each(
    ("x", "", `"x": no such file or folder`),
    ("-", header, "there are no stars"),
    ("-", "mass,x,y,z,vx,vy,vz\n0,0,0,0,0,0,0", "mass: must be more than 0, on line 2"),
  )
  with_tool(() => {
    expect run_command("{file} --bits 4,8 --dt 1 --steps 1 --tolerance 1", input: input)
      == CommandResult { exit_code: 2, stderr: "starbits: {message}\n" }
  })
}

test "bad options are refused" with scenarios {
  (options, message) = each(
    ("--bits 8,8 --dt 1 --steps 1 --tolerance 1", "--bits must be two or more"),
    ("--bits 4,8 --dt 0 --steps 1 --tolerance 1", "--dt: must be more than 0"),
    ("--bits 4,8 --dt 1 --steps -1 --tolerance 1", "--steps must be at least 0"),
    ("--bits 4,8 --dt 1 --steps 1 --tolerance -1", "--tolerance: can't be negative"),
    ("--bits 4,8 --dt 1 --steps 1", "--tolerance is needed"),
    ("--bits 4,8 --dt 1 --steps 1 --tolerance 1 --gravity -1", "--gravity: can't be negative"),
    ("--bits 4,8 --dt 1 --steps 1 --tolerance 1 --softening -1", "--softening: can't be negative"),
    ("--bits 4,8 --dt 1 --steps 1 --tolerance 1 --bits 16,32", "--bits was given twice"),
  )
  with_tool(() => {
    ran = run_command("lone.csv {options}")
    expect ran.exit_code == 2 and ran.stdout == "" and ran.stderr.contains(message)
  })
}

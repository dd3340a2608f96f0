// The tests of the whole command are in command/. They reach main through this helper.
import server/scenarios { CommandResult, run_command }

// Runs the real main on a simulated machine that has these files.
pub fn run_main(arguments: Str, input: Str = "", files: [(Str, [u8])] = []) -> CommandResult {
  var ran: CommandResult? = none
  scenarios.run(main, autostart: false, files: files, () => { ran = run_command(arguments, input) })
  ran else panic("the command wasn't run")
}

// The tests in this folder run the whole command, with a file for each feature. Most look for the
// line that they're named for, and then compare the whole report with one that's saved in reports/.
import server/scenarios { CommandResult }
import ../helpers { star_file }
import ../main { run_main }

const reports: [(Str, Str)] = embed "reports/"

// Runs the command with these rows of stars on its standard input.
pub fn starbits(stars: [Text], options: Str) -> CommandResult {
  run_main("- {options}", input: star_file(stars))
}

// Returns the result of a command that prints reports/NAME.txt, and nothing on standard error.
pub fn saved_report(name: Str, exit_code: Int = 0) -> CommandResult {
  (_, report) = reports.first_where(((path, _)) => path == "{name}.txt")
    else panic("there's no saved report with this name")
  CommandResult { exit_code, stdout: report }
}

pub fn last_line(ran: CommandResult) -> Str? { ran.stdout.lines().last() }

// Returns the cells of each row of the twin's table, in a report that ends with its verdict.
pub fn twin_rows(ran: CommandResult) -> List<List<Str>> {
  (_, some(rest)) = ran.stdout.cut_text("energy change\n") else panic("there's no twin's table")
  lines = rest.lines()
  lines[..lines.size - 1].map(line => line.words().list())
}

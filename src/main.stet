// The command: it reads the options and the stars, conducts the study and prints the report.
import cli
import io
import system
import ./experiment { Experiment }
import ./fraction { Fraction, NonNegative, Positive }
import ./leapfrog { Physics }
import ./precisions { Precisions }
import ./recommendation { Recommendation }
import ./report
import ./report/final_stars
import ./report/twin_section
import ./stars { Star }
import ./study { Plan, Study }
import ./word { Bits }

// Simulates a star cluster at several fixed-point precisions, and recommends the cheapest that
// stays close to the finest.
data Options {
  // a CSV file with the columns mass,x,y,z,vx,vy,vz, or - for standard input
  stars: cli.FileOrDash,
  bits: Precisions,  // the numbers of fractional bits to compare, such as 16,32,64
  dt: Positive,  // the time that one step takes
  steps: Size,  // how many steps to take
  tolerance: NonNegative,  // how far a star may be from its place in the finest run
  integer_bits: Bits = 15,  // a position or a momentum overflows at 2^N
  softening: NonNegative = Fraction.whole(0),  // the Plummer softening length
  gravity: NonNegative = Fraction.whole(1),  // the gravitational constant
  nudge: Positive?,  // test for instability, in a twin where every star moves: star k by LENGTH / k
  trim: Bool,  // recommend only the integer bits that are needed
  final_stars: Bool,  // also print the stars at the end of the finest run
} where leaves_room_to_grow(nudge, tolerance), "--nudge must be at most a millionth of --tolerance"

fn leaves_room_to_grow(nudge: Positive?, tolerance: Fraction) -> Bool {
  length = nudge else return true
  not length.times(Fraction.whole(1_000_000)).exceeds(tolerance)
}

Options is cli.Cli {
  stars as "STARS",
  bits as "--bits LIST",
  dt as "--dt TIME",
  tolerance as "--tolerance LENGTH",
  softening as "--softening LENGTH",
  gravity as "--gravity G",
  nudge as "--nudge LENGTH"
}

table Exit            | code: u8 {
  recommended         | 0
  nothing_recommended | 1
  bad_input           | 2
  output_lost         | 3
}

fn Options.plan(self, take cluster: List<Star>) -> Plan {
  Plan {
    stars: cluster,
    physics: Physics { gravity: @gravity, softening: @softening, dt: @dt },
    steps: @steps,
    tolerance: @tolerance,
    integer_bits: @integer_bits,
    precisions: @bits,
  }
}

// The report says that the runs were taken backward, so they have to be.
claim before report.render(study, _) { Study.rewinds_exactly(study) returned true }

fn Options.answer(self, take cluster: List<Star>) -> (Text, Exit) {
  study = Study.conduct(@plan(cluster))
  if not study.rewinds_exactly() { panic("a run didn't rewind to its start") }

  var text = report.render(study, Recommendation.of(study, @trim))
  if @nudge is some(nudge) {
    text += "\n{twin_section.render(study, Experiment.conduct(study, nudge))}"
  }

  if @final_stars { text += "\n{final_stars.render(study)}" }
  (text, if study.recommended() is none { :nothing_recommended } else { :recommended })
}

// A nudge adds its section after the recommendation, and changes no other byte, or the exit code.
pub proof fn nudge_changes_nothing_else(options: Options, cluster: List<Star>) {
  spec plain = Options { ..options, nudge: none }
  claim if options.nudge is some(nudge)
      and options.answer(cluster) returns (text, exit)
      and plain.answer(cluster) returns (plain_text, plain_exit)
      and Study.conduct(plain.plan(cluster)) returns study
      and Recommendation.of(study, options.trim) returns recommendation
      and report.render(study, recommendation) returns before
      and Experiment.conduct(study, nudge) returns experiment
      and twin_section.render(study, experiment) returns section {
    exit == plain_exit
      and plain_text.starts_with(before)
      and text.bytes == before.bytes + ['\n'] + section.bytes + plain_text.bytes[before.size..]
  }
}

// Trimming changes no section that follows the recommendation, or the exit code.
pub proof fn trim_changes_nothing_else(options: Options, cluster: List<Star>) {
  claim if Options { ..options, trim: true }.answer(cluster) returns (text, exit)
      and Options { ..options, trim: false }.answer(cluster) returns (plain_text, plain_exit)
      and Study.conduct(options.plan(cluster)) returns study
      and Recommendation.of(study, true) returns with_trim
      and report.render(study, with_trim) returns trimmed
      and Recommendation.of(study, false) returns without_trim
      and report.render(study, without_trim) returns plain {
    exit == plain_exit
      and plain_text.starts_with(plain)
      and text.bytes == trimmed.bytes + plain_text.bytes[plain.size..]
  }
}

fn complain(exit: Exit, message: Str) -> u8 {
  io.report(exit.code, "starbits: {system.unquoted_line(message)}")
}

fn main() -> u8 {
  options = cli.read<Options>("starbits", reject_repeats: true) catch e { return cli.report(e) }
  input = io.reader_or_stdin(options.stars.path()).read_all() catch e {
    return complain(:bad_input, "{e}")
  }

  cluster = stars.parse(input.utf8_lossy()) catch e { return complain(:bad_input, "{e}") }
  if cluster.is_empty() { return complain(:bad_input, "there are no stars") }

  (text, exit) = options.answer(cluster)
  io.with_stdout(add => add(text)) catch e {
    return complain(:output_lost, "the output is incomplete: {e}")
  }

  exit.code
}

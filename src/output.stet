// Prints what a run has to say, and returns its exit code.
import io
import ./problem { Problem }

// What the run has to say on standard output, and on standard error.
pub data Outcome { report: Text = "", problems: List<Problem> = [] }

// `name` is what the run was on, which is FILE or else FOLDER.
pub fn print_outcome(outcome: Outcome, name: Str, is_dry_run: Bool) -> u8 {
  claim (result == 0 or result == 3) == outcome.problems.is_empty()
  claim if result == 0 { io.printed() == outcome.report.bytes }
  claim (result == 1)
    == (not outcome.problems.is_empty()
      and every problem in outcome.problems { problem.is_refusal() })

  if not outcome.problems.is_empty() { return print_failure(outcome, name) }

  io.write_stdout(outcome.report) catch e {
    return print_problem(Problem { name, cause: :report_lost(e) })
  }

  // This goes to standard error, so that the report itself is the same as a real run's.
  if is_dry_run { Log.line("stamp: dry run, so nothing was written") }
  0
}

fn print_failure(outcome: Outcome, name: Str) -> u8 {
  if not outcome.report.is_empty() {
    io.write_stdout(outcome.report) catch e {
      _ = print_problem(Problem { name, cause: :partial_report_lost(e) })
    }
  }

  for problem in outcome.problems { _ = print_problem(problem) }
  if outcome.problems.all(problem => problem.exit_code() == 1) { 1 } else { 2 }
}

fn print_problem(problem: Problem) -> u8 {
  io.report(problem.exit_code(), "stamp: {problem.message()}")
}

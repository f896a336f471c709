// Why a file can't be stamped, in words for the person who runs the command.
import io
import system
import ./origin { Switched }
import ./report
import ./scanner { Range, ScanError }
import ./stamping { Values }

pub data Problem { name: Text, reason: Text, is_refusal: Bool = false }

fn Problem.refusal(name: Str, reason: Str) -> Problem {
  Problem { name, reason: "refused: {reason}", is_refusal: true }
}

pub fn Problem.too_long(name: Str, range: Range, values: Values) -> Problem {
  Problem.refusal(name, report.too_long(range, values))
}

pub fn Problem.uneven_gap(name: Str, range: Range, values: Values) -> Problem {
  Problem.refusal(name, report.uneven_gap(range, values))
}

pub fn Problem.of_scan(name: Str, error: ScanError) -> Problem {
  match error {
    :bad_range =>
      Problem.refusal(name, "the scanner's ranges overlap, overrun the file or are out of order")
    :failed(reason) => Problem { name, reason: "the scan failed: {reason}" }
  }
}

pub fn Problem.of_io(name: Str, error: io.Error) -> Problem {
  Problem { name, reason: "{error.reason}" }
}

pub fn Problem.of_switch(switched: Switched) -> Problem {
  when = match switched.saving {
    none => "during the run"
    some(name) => "while {name} was being saved, so that may be stamped in either folder"
  }

  Problem { name: switched.folder, reason: "FOLDER changed {when}" }
}

// Prints it to standard error, and returns its exit code.
pub fn Problem.log(self) -> u8 {
  report_error(if @is_refusal { 1 } else { 2 }, @name, @reason)
}

pub fn report_error(exit_code: u8, name: Str, message: Str) -> u8 {
  io.report(exit_code, "stamp: {system.unquoted_line(name)}: {system.unquoted_line(message)}")
}

// The command's options, and what makes them wrong. The comments on Options are its --help.
import cli
import printf
import system
import time
import ./stamping { Values }

// An empty value or a stray line ending is nearly always a slip in the build script.
pub type Value = Text
  where not it.is_empty(), "can't be empty",
    printf.replace_control_chars(it) == it, "has to be UTF-8 with no control characters"

pub type PadOption = Text
  where it == "nul" or is_pad_character(it),
    "has to be nul, or one UTF-8 character that isn't a control character"

// An argument's text has escapes in it, so this looks at the bytes that were typed.
fn is_pad_character(argument: Str) -> Bool {
  bytes = system.raw_name_bytes(argument)
  bytes.utf8() is some(text) and text.char_count() == 1 and not text.has_controls()
}

// Fills in a generated file's [@VERSION__@], [@DATE__@] and [@COMMIT__@] placeholders.
pub data Options {
  folder: cli.File,  // the generated output folder, which is all that the scanner may read
  file: Text?,       // the file to stamp, relative to FOLDER
  version: Value,    // the release's version
  date: time.Date,   // the build date, as in 2027-01-07
  commit: Value,     // the commit that was built
  // pad with this character instead of spaces, or nul for zero bytes
  pad: PadOption?,
  dry_run: Bool,     // print the report, but don't write the file
  all: Bool,         // stamp every file below FOLDER, or none if any has a problem
  skip: List<Text>,  // with --all, leave out this file or folder, relative to FOLDER
}

pub Options is cli.Cli {
  folder as "FOLDER",
  file as "FILE",
  version as "--version VERSION",
  date as "--date DATE",
  commit as "--commit COMMIT",
  pad as "--pad CHAR",
  skip as "--skip PATH"
}

// As a `where` on Options, this would widen the scanner's grant from FOLDER to every argument.
pub fn Options.mistake(self) -> LogLine? {
  if @all != (@file is none) { return "give either FILE or --all" }
  if not @all and not @skip.is_empty() { return "--skip needs --all" }
  none
}

pub fn Options.values(self) -> Values {
  choice = @pad else " "
  pad: stamping.Pad = if choice == "nul" { [0] } else { system.raw_name_bytes(choice) }
  Values { version: @version, date: "{@date}", commit: @commit, pad }
}

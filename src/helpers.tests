// What the tests share. Most of them run the real main on the folder gen/ of a simulated machine.
import glue
import grants
import io
import sha256
import sim
import server/scenarios { CommandResult, read_file, run_command, write_file }
import ./main
import ./scanner { Digest, Kind, Range, Scanner }

// Stands in for the real Python, which can't see the simulated machine's disk.
pub data DiskScanner { folder: Path = "gen" }

pub DiskScanner is Scanner {
  fn scan(self, _folder: grants.Readable, name: Str, size: Size, digest: Digest) -> List<Range>
      fails glue.LibraryError {
    path = @folder.inside(name.trim_prefix("./")) else panic("the command has read this file")
    found = io.open(path).read_exact(0, size) catch e { fail glue.LibraryError { message: "{e}" } }

    contents = found else fail glue.LibraryError { message: "the file changed" }
    if sha256.sha256(contents) != digest { fail glue.LibraryError { message: "the file changed" } }

    var ranges = List<Range>()
    for start in 0..size {
      for kind in Kind.all {
        rest = contents[start..].strip_prefix("[@{kind.name.upper_ascii()}") else continue
        if rest[rest.skip(0, "_")..].strip_prefix("@]") is some(after) {
          ranges.push(Range { start, length: size - start - after.size, kind })
        }
      }
    }

    ranges
  }
}

// Always reports these ranges, whatever the file holds.
pub data FakeScanner { ranges: List<Range> }

pub FakeScanner is Scanner {
  fn scan(self, _folder: grants.Readable, _name: Str, _size: Size, _digest: Digest) -> List<Range>
      fails glue.LibraryError {
    @ranges
  }
}

pub const stamp_all = "--all --version 1.4.0 --date 2027-01-07 --commit 9fceb02d0ae5 gen"
pub const stamp_one = "--version 1.4.0 --date 2027-01-07 --commit 9fceb02d0ae5 gen"
pub const dry_run_note = "stamp: dry run, so nothing was written\n"

// Each file's name in gen/, and its text.
pub type Files = List<(Text, Text)>

pub fn with_files(files: Files, scene: fn()) {
  scenarios.run(main.main, autostart: false, scene: () => {
    io.make_folders("gen")
    write_files(files)
    scene()
  })
}

pub fn write_files(files: Files) {
  for (name, text) in files { write_file("gen/{name}", text) }
}

pub fn start_afresh(files: Files) {
  io.remove_tree("gen")
  write_files(files)
}

pub fn are_on_disk(files: Files) -> Bool {
  files.all(((name, text)) => read_file("gen/{name}") == text)
}

pub const placeholder: Text = "[@VERSION@]"
pub const stamp: Text = "1.4.0      "

pub fn is_stamped(name: Str) -> Bool { read_file("gen/{name}") == stamp }

pub fn lines_of(name: Str) -> Text {
  "{name}: version at byte 0, length 11: 1.4.0\n{name}: 1 stamp\n"
}

// Runs `command`, and calls `meddle` just before one of its file operations. Returns the run and
// what `meddle` returned, or none if the run didn't have that many.
fn run_with_pause<T: Owned>(
  command: Str,
  operation: Int,
  meddle: concurrent fn() -> T,
) -> (CommandResult, T)? {
  (run, meddled) =
    sim.pause_at_file_operation(operation, 1m, () => run_command(command), _ => meddle())
  (run, try meddled)
}

// Runs `command` once for each of its file operations, and calls `meddle` just before that one.
// `prepare` comes before each run, and `check` after it, with what `meddle` returned.
pub fn meddle_at_each_step<T: Owned>(
  command: Str,
  prepare: fn(),
  meddle: concurrent fn() -> T,
  check: fn(CommandResult, T),
) {
  var operation = 1
  loop {
    prepare()
    (run, meddled) = run_with_pause(command, operation, meddle) else return
    check(run, meddled)
    operation += 1
  }
}

// Returns a run of `command` on `files`, in which `meddle` came just before the first file
// operation at which `is_time` was true. The test fails if there's no such moment.
pub fn meddle_when(
  command: Str,
  files: Files,
  is_time: concurrent fn() -> Bool fails io.Error,
  meddle: concurrent fn(),
) -> CommandResult {
  var operation = 1
  loop {
    start_afresh(files)
    (run, was_time) = run_with_pause(command, operation, () => {
      if not is_time() { return false }
      meddle()
      true
    }) else panic("the run ended before it was time to meddle")

    if was_time { return run }
    operation += 1
  }
}

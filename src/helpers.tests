// What the tests share. Most of them run the real main on the folder gen/ of a simulated machine.
import glue
import grants
import io
import sha256
import server/scenarios { read_file, write_file }
import ./main
import ./scanner { Digest, Kind, Range, Scanner }

// Stands in for the real Python, which can't see the simulated machine's disk.
pub data DiskScanner { folder: Path = "gen" }

pub DiskScanner is Scanner {
  fn scan(self, _folder: grants.Readable, name: Str, size: Size, digest: Digest) -> List<Range>
      fails glue.LibraryError {
    path = @folder.inside(name) else panic("the command has read this file")
    found = io.open(path).read_exact(0, size) catch e { fail glue.LibraryError { message: "{e}" } }

    contents = found else fail glue.LibraryError { message: "the file changed" }
    if sha256.sha256(contents) != digest { fail glue.LibraryError { message: "the file changed" } }

    var ranges = List<Range>()
    for start in 0..size {
      for kind in Kind.all {
        rest = contents[start..].strip_prefix("[@{kind.name.upper_ascii()}") else continue
        if rest[rest.skip(0, "_")..].strip_prefix("@]") is some(after) {
          ranges.push(Range { start, length: size - start - after.size, kind })
        }
      }
    }

    ranges
  }
}

// Always reports these ranges, whatever the file holds.
pub data FakeScanner { ranges: List<Range> }

pub FakeScanner is Scanner {
  fn scan(self, _folder: grants.Readable, _name: Str, _size: Size, _digest: Digest) -> List<Range>
      fails glue.LibraryError {
    @ranges
  }
}

pub const stamp_all = "--all --version 1.4.0 --date 2027-01-07 --commit 9fceb02d0ae5 gen"
pub const stamp_one = "--version 1.4.0 --date 2027-01-07 --commit 9fceb02d0ae5 gen"
pub const dry_run_note = "stamp: dry run, so nothing was written\n"

// Each file's name in gen/, and its text.
pub type Files = List<(Text, Text)>

pub fn with_files(files: Files, scene: fn()) {
  scenarios.run(main.main, autostart: false, scene: () => {
    io.make_folders("gen")
    write_files(files)
    scene()
  })
}

pub fn write_files(files: Files) {
  for (name, text) in files { write_file("gen/{name}", text) }
}

pub fn are_on_disk(files: Files) -> Bool {
  files.all(((name, text)) => read_file("gen/{name}") == text)
}

pub const placeholder: Text = "[@VERSION@]"
pub const stamp: Text = "1.4.0      "

pub fn is_stamped(name: Str) -> Bool { read_file("gen/{name}") == stamp }

pub fn lines_of(name: Str) -> Text {
  "{name}: version at byte 0, length 11: 1.4.0\n{name}: 1 stamp\n"
}

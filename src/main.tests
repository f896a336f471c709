// These tests run the real main on a simulated machine. The real Python can't see that machine's
// disk, and reads a copy of testdata/out instead, so the disk starts with the same files.
import crc
import file_details
import glue
import sim
import server/scenarios { CommandResult, read_file, run_command, start_command, write_file }
import ./helpers { DiskScanner, FakeScanner, meddle_at_each_step }
import ./scanner { Range, Scanner }

const build_file: [u8] = embed "../testdata/out/build.toml"
const plain_file: [u8] = embed "../testdata/out/plain.txt"
const image_file: [u8] = embed "../testdata/out/image.bin"
const build_path = "testdata/out/build.toml"

// A command line that only lacks its FILE.
const arguments = "--version 1.2.3 --date 2027-01-07 --commit 0123456789ab testdata/out"

const stamped_file = """
  version = "1.2.3       "
  date = "2027-01-07"
  commit = "0123456789ab"

  """

const build_report = """
  build.toml: version at byte 11, length 12: 1.2.3
  build.toml: date at byte 33, length 10: 2027-01-07
  build.toml: commit at byte 55, length 12: 0123456789ab
  build.toml: 3 stamps

  """

fn with_tool(scene: fn()) {
  files = [(build_path, build_file), ("testdata/out/plain.txt", plain_file)]
  scenarios.run(main, autostart: false, files: files, scene)
}

fn is_untouched() -> Bool { scenarios.read_file_bytes(build_path) == build_file }

test "a file is stamped, and each change is reported" with scenarios {
  with_tool(() => {
    expect run_command("{arguments} build.toml") == CommandResult { stdout: build_report }
    expect read_file(build_path) == stamped_file
  })
}

test "a dry run shows the same report, and writes nothing" with scenarios {
  with_tool(() => {
    expect run_command("--dry-run {arguments} build.toml")
      == CommandResult { stdout: build_report, stderr: "stamp: dry run, so nothing was written\n" }
    expect is_untouched()
  })
}

test "a file with no placeholders isn't an error" with scenarios {
  with_tool(() => {
    expect run_command("{arguments} plain.txt")
      == CommandResult { stdout: "plain.txt: no placeholders\n" }
  })
}

test "a value that's too long refuses the whole file, even in a dry run" with scenarios {
  with_tool(() => {
    refused = run_command("{arguments.replace("9ab", "9abc")} build.toml{each("", " --dry-run")}")
    reason = "the commit has 13 bytes, but its placeholder at byte 55 has 12"
    expect refused
      == CommandResult { exit_code: 1, stderr: "stamp: build.toml: refused: {reason}\n" }
    expect is_untouched()
  })
}

test "a file that's missing or outside the folder is an error" with scenarios {
  with_tool(() => {
    expect run_command("{arguments} x")
      == CommandResult { exit_code: 2, stderr: "stamp: testdata/out/x: no such file or folder\n" }
    outside = "stamp: ../out/build.toml: it's outside testdata/out, or access is denied\n"
    expect run_command("{arguments} ../out/build.toml")
      == CommandResult { exit_code: 2, stderr: outside }
    expect is_untouched()
  })
}

test "a mistake in FILE is reported with FILE as it was typed" with scenarios {
  with_tool(() => {
    (name, reason) = each(
      ("build.toml/", "it isn't a folder"),
      ("build.toml/x", "it isn't a folder"),
      ("nosub/../build.toml", "no such file or folder"),
    )
    expect run_command("{arguments} {name}")
      == CommandResult { exit_code: 2, stderr: "stamp: {name}: {reason}\n" }
    expect is_untouched()
  })
}

test "however a wrong FILE is spelled, its message has that spelling and doesn't blame FOLDER"
    with scenarios {
  with_tool(() => {
    io.make_folders("testdata/out/sub")
    file_details.make_symlink("nosuch", "testdata/out/dangling")
    file_details.make_symlink("circle", "testdata/out/circle")
    parts = ["plain.txt", "sub", "nosuch", "dangling", "circle", ".", "..", ""]
    first = parts[each(0..parts.size)]
    names = [copy first] + parts.flat_map(second => ["{first}/{second}", "{first}/{second}/nosuch"])
    for name in names {
      run = run_command("{arguments} '{name}'")
      if run.stdout == "{name}: no placeholders\n" { continue }

      expect run.exit_code == 2
      expect run.stderr.starts_with("stamp: {name}: ")
        or run.stderr.starts_with("stamp: testdata/out/{name}: ")
    }
  })
}

test "a FOLDER that's missing or isn't a folder is named itself" with scenarios {
  with_tool(() => {
    (folder, reason) = each(("nosuch", "no such file or folder"), (build_path, "it isn't a folder"))
    which = each("build.toml", "build.toml/x", "nosub/../build.toml", "--all")
    expect run_command("{arguments.replace("testdata/out", folder)} {which}")
      == CommandResult { exit_code: 2, stderr: "stamp: {folder}: {reason}\n" }
  })
}

test "a value that's missing or malformed is an error" with scenarios {
  with_tool(() => {
    (good, bad) = each(
      ("--version 1.2.3 ", ""),
      ("--version 1.2.3", "--version="),
      ("1.2.3", "1.2.3\x1b"),
      ("2027-01-07", "2027-02-30"),
    )
    expect run_command("{arguments.replace(good, bad)} build.toml").exit_code == 2
    expect is_untouched()
  })
}

test "an absolute FILE is refused, even if it's in the folder" with scenarios {
  with_tool(() => {
    // The simulated machine's working folder is /here.
    name = each("/here/{build_path}", "/build.toml")
    outside = "stamp: {name}: it's outside testdata/out, or access is denied\n"
    expect run_command("{arguments} {name}") == CommandResult { exit_code: 2, stderr: outside }
    expect is_untouched()
  })
}

test "neither a version nor a commit can be empty or have a control character" with scenarios {
  with_tool(() => {
    (option, good) = each(("--version", "1.2.3"), ("--commit", "0123456789ab"))
    bad = each("", "a\x1b", "\x01a", "a\x7fb", "a\u{85}")
    reason = if bad == "" { "can't be empty" } else { "has to be UTF-8 with no control characters" }
    expect run_command("{arguments.replace("{option} {good}", "{option}={bad}")} build.toml")
      == CommandResult { exit_code: 2, stderr: "stamp: {option}: {reason} (see --help)\n" }
    expect is_untouched()
  })
}

test "all three values are required, even if the file uses none" with scenarios {
  with_tool(() => {
    (option, value) =
      each(("--version", "1.2.3"), ("--date", "2027-01-07"), ("--commit", "0123456789ab"))
    expect run_command("{arguments.replace("{option} {value} ", "")} plain.txt")
      == CommandResult { exit_code: 2, stderr: "stamp: {option} is needed (see --help)\n" }
  })
}

test "the padding is the character that's chosen, and the report doesn't show it" with scenarios {
  with_tool(() => {
    (choice, pad) = each((".", "."), ("0", "0"), ("nul", "\0"), ("-", "-"), ("' '", " "))
    command = "--pad {choice} {arguments} build.toml"
    expect run_command("--dry-run {command}").stdout == build_report
    expect is_untouched()
    expect run_command(command) == CommandResult { stdout: build_report }
    expect read_file(build_path) == stamped_file.replace("1.2.3       ", "1.2.3{pad.repeat(7)}")
  })
}

test "a gap that the pad can't fill refuses the whole file, even in a dry run" with scenarios {
  with_tool(() => {
    reason = "the version leaves 7 bytes of its placeholder at byte 11, "
      + "which isn't a multiple of the 3 in the --pad character"
    expect run_command("--pad \u{200b} {arguments} build.toml{each("", " --dry-run")}")
      == CommandResult { exit_code: 1, stderr: "stamp: build.toml: refused: {reason}\n" }
    expect is_untouched()
  })
}

test "a pad has to be nul, or one character that isn't a control character" with scenarios {
  with_tool(() => {
    bad = each("", "..", "NUL", "null", "nul ", "e\u{301}", "\t", "\n", "\x7f", "\u{85}")
    reason = "has to be nul, or one UTF-8 character that isn't a control character"
    expect run_command("--pad '{bad}' {arguments} {each("build.toml", "plain.txt", "--all")}")
      == CommandResult { exit_code: 2, stderr: "stamp: --pad: {reason} (see --help)\n" }
    expect is_untouched()
  })
}

// Only the command sees this write, so it's as if the file changed between the two reads, and then
// changed back before the save could notice.
test "ranges from other contents of the same size aren't used" with scenarios {
  with_tool(() => {
    (name, contents) = each(
      ("build.toml", concat(["\n", build_file[..build_file.size - 1]])),
      ("build.toml", List.filled(build_file.size, u8('x'))),
      ("plain.txt", concat(["[@VERSION@]".pad_end(plain_file.size)])),
    )
    write_file("testdata/out/{name}", contents)
    reason = "RuntimeError: the file changed while it was being read"
    expect run_command("{arguments} {name}{each("", " --dry-run")}")
      == CommandResult { exit_code: 2, stderr: "stamp: {name}: the scan failed: {reason}\n" }
    expect scenarios.read_file_bytes("testdata/out/{name}") == contents
  })
}

// Firmware images often end like this, and then they all have the same CRC-32.
fn with_own_crc(body: [u8]) -> List<u8> { concat([body, crc.crc32(0, body).le_bytes()]) }

test "ranges from other contents of the same size and CRC-32 aren't used" with scenarios {
  expect image_file == with_own_crc("[@VERSION@] boot code")
  with_tool(() => {
    contents = with_own_crc("boot code [@VERSION@]")
    write_file("testdata/out/image.bin", contents)
    reason = "RuntimeError: the file changed while it was being read"
    expect run_command("{arguments} image.bin{each("", " --dry-run")}")
      == CommandResult { exit_code: 2, stderr: "stamp: image.bin: the scan failed: {reason}\n" }
    expect scenarios.read_file_bytes("testdata/out/image.bin") == contents
  })
}

test "a file or a folder that can't be written is an error, but not in a dry run" with scenarios {
  with_tool(() => {
    if each(true, false) {
      file_details.chmod("testdata/out/build.toml", 0o444)
    } else {
      file_details.chmod("testdata/out", 0o555)
    }

    expect run_command("--dry-run {arguments} build.toml").stdout == build_report
    expect run_command("{arguments} build.toml")
      == CommandResult { exit_code: 2, stderr: "stamp: {build_path}: access is denied\n" }
    expect is_untouched()
  })
}

test "a disk that has no extended attributes doesn't stop a run" with scenarios {
  FileInfo.read_attributes.answer_next(:failed(:unsupported))
  with_tool(() => {
    expect run_command("{arguments} build.toml") == CommandResult { stdout: build_report }
    expect read_file(build_path) == stamped_file
  })
}

test "a lost report has its own exit code, since the file was stamped" with scenarios {
  with_tool(() => {
    process = start_command("{arguments} build.toml")
    process.close_output()
    expect process.wait_for_exit(1m) == 3
    expect read_file(build_path) == stamped_file
  })
}

test "a range that overlaps or overruns refuses the whole file" with scenarios {
  sim.allow_panics(1)
  ranges: List<Range> = [
    Range { start: 11, length: 12, kind: :version },
    Range { start: each(22, build_file.size - 11), length: 12, kind: :commit },
  ]
  with Scanner = FakeScanner { ranges } {
    with_tool(() => {
      refused = run_command("{arguments} build.toml")
      expect refused.exit_code == 1 and refused.stdout == ""
      expect refused.stderr.contains("build.toml: refused: the scanner's ranges overlap, overrun")
      expect is_untouched()
    })
  }
}

// The file changes during the next tests, so their scanner has to read the simulated disk.
fn disk_scanner() -> DiskScanner { DiskScanner { folder: "testdata/out" } }

test "whatever fails, the file is stamped whole or not at all"
    with scenarios, Scanner = disk_scanner() {
  with_tool(() => scenarios.check_all_or_nothing("{arguments} build.toml"))
}

table Concurrent | options: Str {
  this_release   | "--version 1.2.3"
  next_release   | "--version 2.0"
  dry_run        | "--version 1.2.3 --dry-run"
}

fn Concurrent.command(self) -> Text {
  "{arguments.replace("--version 1.2.3", @options)} build.toml"
}

test "two runs at once act as if one ran after the other" with scenarios, Scanner = disk_scanner() {
  first = each(Concurrent.all)
  second = each(Concurrent.all)
  with_tool(() => scenarios.check_concurrent(first.command(), second.command(), busy: ["changed"]))
}

// How a file that's generated again differs. Putting its line ending first moves every placeholder,
// and keeps the file's size.
type Revision = extra_line | line_ending_first

fn Revision.applied_to(self, file: Str) -> Text {
  match self {
    :extra_line => "{file}debug = false\n"
    :line_ending_first => "\n{file.trim_suffix("\n")}"
  }
}

fn Revision.outcome(self, run: CommandResult) -> Str {
  regenerated = @applied_to(build_file.utf8_lossy())
  contents = read_file(build_path) else panic("the file is gone")
  match run.exit_code {
    0 if contents == @applied_to(stamped_file) => "stamped"
    2 if contents == regenerated => "noticed"
    0 if contents == stamped_file => "lost"
    0 if contents == regenerated => "came after"
    else => "damaged"
  }
}

test "a file that's generated again during a run is noticed, up to the save"
    with scenarios, Scanner = disk_scanner() {
  with_tool(() => {
    revision = each(Revision.all)
    var outcomes = List<Text>()
    meddle_at_each_step(
      "{arguments} build.toml",
      prepare: () => write_file(build_path, build_file),
      meddle: () => write_file(build_path, revision.applied_to(build_file.utf8_lossy())),
      check: (run, _) => outcomes.push(revision.outcome(run)),
    )

    // No check can see a write that comes between the save's last look and its rename.
    outcomes.dedup()
    expect outcomes == ["stamped", "noticed", "lost", "came after"]
  })
}

test "wherever a generator has got to, a run loses none of its output"
    with scenarios, Scanner = disk_scanner() {
  with_tool(() => {
    keeps_file_open = each(false, true)
    for written in 0..=build_file.size {
      write_file(build_path, build_file[..written])
      generator = if keeps_file_open {
        some(io.open_to_write("testdata/out/build.toml"))
      } else {
        none
      }

      _ = run_command("{arguments} build.toml")
      file = take generator else io.open_to_write("testdata/out/build.toml")
      file.add(build_file[written..])
      file.close()

      // This stamps whatever the first run didn't.
      expect run_command("{arguments} build.toml").exit_code == 0
      expect read_file(build_path) == stamped_file
    }
  })
}

test "a scanner that fails leaves the file untouched" with scenarios {
  Scanner.scan.answer_next(glue.LibraryError { message: "MemoryError" })
  with_tool(() => {
    expect run_command("{arguments} build.toml")
      == CommandResult { exit_code: 2, stderr: "stamp: build.toml: the scan failed: MemoryError\n" }
    expect is_untouched()
  })
}

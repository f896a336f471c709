// These tests run the real main on files that it has to leave alone.
import file_details
import server/scenarios { CommandResult, run_command }
import ./helpers {
  DiskScanner, Files, are_on_disk, is_stamped, meddle_at_each_step, placeholder, stamp, stamp_all,
  stamp_one, with_files, write_files,
}
import ./scanner { Scanner }

with Scanner = DiskScanner {}

const zip_reason = "it's a zip archive, which a stamp would corrupt"
const sqlite_reason = "it's an SQLite database, which a stamp would corrupt"

test "an archive or a database is left alone, unless it's skipped or has no placeholders"
    with scenarios {
  kept: Files = [
    ("app.jar", "PK\x03\x04about.txt v[@VERSION@]\n"),
    ("data/cache", "SQLite format 3\0row [@COMMIT__@] row\n"),
    ("fonts.zip", "PK\x03\x04no stamps here\n"),
  ]
  files = kept + [("about.txt", "v[@VERSION@]\n")]
  with_files(files, () => {
    zip = "stamp: app.jar: {zip_reason}\n"
    sqlite = "stamp: data/cache: {sqlite_reason}\n"
    for (command, stderr) in [
      ("{stamp_one} app.jar", zip),
      ("{stamp_one} data/cache", sqlite),
      ("--skip app.jar {stamp_all}", sqlite),
      ("{stamp_all}", zip + sqlite),
    ] {
      expect run_command(command) == CommandResult { exit_code: 2, stderr }
      expect run_command("--dry-run {command}") == CommandResult { exit_code: 2, stderr }
      expect are_on_disk(files)
    }

    stdout = """
      about.txt: version at byte 1, length 11: 1.4.0
      about.txt: 1 stamp
      total: 1 stamp in 1 of 2 files

      """
    expect run_command("--skip app.jar --skip data {stamp_all}") == CommandResult { stdout }
    expect are_on_disk(kept)
  })
}

test "a file that only resembles an archive or a database is stamped" with scenarios {
  files: Files = [("notes.db", "SQLite format 3 [@VERSION@]\n"), ("notes.zip", "PK [@DATE__@]\n")]
  with_files(files, () => {
    stdout = """
      notes.db: version at byte 16, length 11: 1.4.0
      notes.db: 1 stamp
      notes.zip: date at byte 3, length 10: 2027-01-07
      notes.zip: 1 stamp
      total: 2 stamps in 2 of 2 files

      """
    expect run_command(stamp_all) == CommandResult { stdout }
  })
}

test "a value that doesn't fit is refused first, even in an archive" with scenarios {
  files: Files = [("old.jar", "PK\x03\x04built [@DATE@]\n")]
  with_files(files, () => {
    reason = "the date has 10 bytes, but its placeholder at byte 10 has 8"
    expect run_command(each("{stamp_one} old.jar", stamp_all))
      == CommandResult { exit_code: 1, stderr: "stamp: old.jar: refused: {reason}\n" }
    expect are_on_disk(files)
  })
}

test "a file is stamped unless it has the whole of a signature, at its very start" with scenarios {
  with_files([], () => {
    signature = each("PK\x03\x04", "SQLite format 3\0")
    var starts: List<Text> = ["x{signature}"]
    for at in 0..signature.size {
      starts.push(signature[..at])
      starts.push("{signature[..at]}x{signature[at + 1..]}")
    }

    for start in starts {
      write_files([("file", start + placeholder)])
      expect run_command("{stamp_one} file").exit_code == 0
      expect are_on_disk([("file", start + stamp)])
    }
  })
}

fn still_open(name: Str) -> CommandResult {
  CommandResult { exit_code: 2, stderr: "stamp: {name}: a program still has it open for writing\n" }
}

test "a half-written file doesn't pass, though it has no placeholder yet" with scenarios {
  files: Files = [("about.txt", "v[@VERS"), ("done", placeholder)]
  with_files(files, () => {
    _generator = io.open_to_write("gen/about.txt")
    command = each("{stamp_one} about.txt", stamp_all)
    expect run_command("{command}{each("", " --dry-run")}") == still_open("about.txt")
    expect are_on_disk(files)

    expect run_command("--skip about.txt {stamp_all}").exit_code == 0
    expect are_on_disk([("about.txt", "v[@VERS"), ("done", stamp)])
  })
}

test "a log that's kept open gets one line, even if its folder can't be written" with scenarios {
  with_files([("log", "")], () => {
    _logger = io.open_to_write("gen/log")
    file_details.chmod("gen", 0o555)
    expect run_command(stamp_all) == still_open("log")
  })
}

test "where the system can't tell that a file is open for writing, it passes" with scenarios {
  with_files([("plain", "v[@VERS"), ("whole", placeholder)], () => {
    _generators = [io.open_to_write("gen/plain"), io.open_to_write("gen/whole")]
    scenarios.main_host().edit_disk(disk => { disk.file_system = 0x6969 })  // NFS
    expect run_command(stamp_all).exit_code == 0
    expect are_on_disk([("plain", "v[@VERS"), ("whole", stamp)])
  })
}

test "wherever a generator has got to, and whatever it has written, that's the problem"
    with scenarios {
  with_files([("done", placeholder)], () => {
    command = each("{stamp_one} file", stamp_all)
    generator = io.open_to_write("gen/file")
    for byte in each("v[@VERSION@] [@DATE@]", "PK\x03\x04[@VERSION@]").bytes {
      expect run_command(command) == still_open("file")
      generator.add([byte])
    }

    expect run_command(command) == still_open("file")
    expect are_on_disk([("done", placeholder)])
  })
}

// A program that has written half of a placeholder, and keeps its file open until it finishes.
shared port Generator = HalfWritten { start, finish }

type HalfWritten { file: io.File? = none }

fn HalfWritten.start(edit self, take file: io.File) { @file = file }
fn HalfWritten.finish(edit self) -> io.File { @file.take() else panic("it has started") }

test "whenever a generator finishes, a run stamps its whole file or stops"
    with scenarios, Generator = HalfWritten {} {
  with_files([], () => {
    command = each("{stamp_one} file", stamp_all)
    var outcomes = List<CommandResult>()
    meddle_at_each_step(
      command,
      prepare: () => {
        write_files([("file", "[@VERS")])
        Generator.start(io.open_to_write("gen/file"))
      },
      meddle: () => Generator.finish().add("ION@]"),
      check: (run, _) => {
        expect is_stamped("file") == (run.exit_code == 0)
        outcomes.push(run)
      },
    )

    // The last generator that was started hasn't finished, so it outlasts this whole run.
    outcomes.push(run_command(command))
    expect not is_stamped("file")

    outcomes.dedup()
    expect outcomes.size == 2 and outcomes[0].exit_code == 0 and outcomes[1] == still_open("file")
  })
}

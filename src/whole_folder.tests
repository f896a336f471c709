// These tests run the real main with --all, on a simulated machine. The real Python can't see that
// machine's disk, so a stand-in scans it. test/whole_folder.py uses the real one.
import file_details
import glue
import grants
import sha256
import sim
import server/scenarios { CommandResult, read_file, run_command, start_command, write_file }
import ./main
import ./scanner { Digest, Kind, Range, Scanner }

type DiskScanner {}

DiskScanner is Scanner {
  fn scan(self, _folder: grants.Readable, name: Str, size: Size, digest: Digest) -> List<Range>
      fails glue.LibraryError {
    found = io.open(path_of("gen", name)).read_exact(0, size) catch e {
      fail glue.LibraryError { message: "{e}" }
    }

    contents = found else fail glue.LibraryError { message: "the file changed" }
    if sha256.sha256(contents) != digest { fail glue.LibraryError { message: "the file changed" } }

    var ranges = List<Range>()
    for start in 0..size {
      for kind in Kind.all {
        rest = contents[start..].strip_prefix("[@{kind.name.upper_ascii()}") else continue
        if rest[rest.skip(0, "_")..].strip_prefix("@]") is some(after) {
          ranges.push(Range { start, length: size - start - after.size, kind })
        }
      }
    }

    ranges
  }
}

with Scanner = DiskScanner {}

const stamp_all = "--all --version 1.4.0 --date 2027-01-07 --commit 9fceb02d0ae5 gen"
const dry_run_note = "stamp: dry run, so nothing was written\n"

// Each file's name in gen/, and its text.
type Files = List<(Text, Text)>

fn with_files(files: Files, scene: fn()) {
  scenarios.run(main.main, autostart: false, scene: () => {
    io.make_folders("gen")
    write_files(files)
    scene()
  })
}

fn write_files(files: Files) {
  for (name, text) in files { write_file("gen/{name}", text) }
}

fn are_on_disk(files: Files) -> Bool {
  files.all(((name, text)) => read_file("gen/{name}") == text)
}

const release: Files = [
  ("a/b.txt", "built [@DATE__@]\n"),
  ("a.txt", "app [@VERSION@] from [@COMMIT__@]\n"),
  ("a0.txt", "[@VERSION___@]"),
  ("Z.h", "é [@COMMIT____@]\n"),
  (".meta/deep/id", "[@VERSION@]\n"),
  ("LICENSE", "no stamps here\n"),
  ("empty", ""),
]

const stamped_release: Files = [
  ("a/b.txt", "built 2027-01-07\n"),
  ("a.txt", "app 1.4.0       from 9fceb02d0ae5\n"),
  ("a0.txt", "1.4.0         "),
  ("Z.h", "é 9fceb02d0ae5  \n"),
  (".meta/deep/id", "1.4.0      \n"),
  ("LICENSE", "no stamps here\n"),
  ("empty", ""),
]

const release_report = """
  .meta/deep/id: version at byte 0, length 11: 1.4.0
  .meta/deep/id: 1 stamp
  Z.h: commit at byte 3, length 14: 9fceb02d0ae5
  Z.h: 1 stamp
  a.txt: version at byte 4, length 11: 1.4.0
  a.txt: commit at byte 21, length 12: 9fceb02d0ae5
  a.txt: 2 stamps
  a/b.txt: date at byte 6, length 10: 2027-01-07
  a/b.txt: 1 stamp
  a0.txt: version at byte 0, length 14: 1.4.0
  a0.txt: 1 stamp
  total: 6 stamps in 5 of 7 files

  """

test "a folder is stamped, after a dry run that shows the same report" with scenarios {
  with_files(release, () => {
    expect run_command("--dry-run {stamp_all}")
      == CommandResult { stdout: release_report, stderr: dry_run_note }
    expect are_on_disk(release)
    expect run_command(stamp_all) == CommandResult { stdout: release_report }
    expect are_on_disk(stamped_release)
    expect run_command(stamp_all) == CommandResult { stdout: "total: 0 stamps in 0 of 7 files\n" }
  })
}

test "a folder with no files isn't an error" with scenarios {
  with_files([], () => {
    expect run_command(stamp_all) == CommandResult { stdout: "total: 0 stamps in 0 of 0 files\n" }
  })
}

test "it takes either FILE or --all" with scenarios {
  with_files(release, () => {
    expect run_command(each("{stamp_all} a.txt", stamp_all.replace("--all ", "")))
      == CommandResult { exit_code: 2, stderr: "stamp: give either FILE or --all (see --help)\n" }
    expect are_on_disk(release)
  })
}

const short_date = "refused: the date has 10 bytes, but its placeholder at byte 0 has 8"

test "every refusal is named, and then nothing is written" with scenarios {
  files = release + [("z/last", "[@DATE@]"), ("b", "[@DATE@]")]
  with_files(files, () => {
    stderr = "stamp: b: {short_date}\nstamp: z/last: {short_date}\n"
    expect run_command("{stamp_all}{each("", " --dry-run")}")
      == CommandResult { exit_code: 1, stderr }
    expect are_on_disk(files)
  })
}

test "problems of every kind are named in the report's order" with scenarios {
  files: Files = [
    ("a.txt", "[@DATE@]"),
    ("a/hidden", "[@VERSION@]"),
    ("good", "[@VERSION@]"),
    ("locked/file", "[@VERSION@]"),
    ("open", "[@VERSION@]"),
    ("private", "plain"),
    ("read_only", "[@VERSION@]"),
    ("setuid", "[@VERSION@]"),
    ("z", "[@DATE@]"),
  ]
  with_files(files, () => {
    _writer = io.open_to_write("gen/open")
    file_details.chmod("gen/a", 0o000)
    file_details.chmod("gen/locked", 0o555)
    file_details.chmod("gen/private", 0o200)
    file_details.chmod("gen/read_only", 0o444)
    file_details.chmod("gen/setuid", 0o4755)
    stderr = """
      stamp: a: access is denied
      stamp: a.txt: {short_date}
      stamp: locked/file: its folder can't be written: access is denied
      stamp: open: a program still has it open for writing
      stamp: private: access is denied
      stamp: read_only: it can't be written: access is denied
      stamp: setuid: saving it would drop its setuid, setgid or sticky bit
      stamp: z: {short_date}

      """
    expect run_command("{stamp_all}{each("", " --dry-run")}")
      == CommandResult { exit_code: 2, stderr }
    expect are_on_disk(files)
  })
}

test "a refused file that can't be written has all its problems named at once" with scenarios {
  with_files([("file", "[@DATE@]")], () => {
    file_details.chmod("gen/file", 0o444)
    file_details.chmod("gen", 0o555)
    stderr = """
      stamp: file: {short_date}
      stamp: file: it can't be written: access is denied
      stamp: file: its folder can't be written: access is denied

      """
    expect run_command(stamp_all) == CommandResult { exit_code: 2, stderr }
  })
}

test "a file with no placeholders needn't be writable, and nor need its folder" with scenarios {
  with_files([("open/file", "[@VERSION@]"), ("plain", "x")], () => {
    file_details.chmod("gen/plain", 0o4444)
    file_details.chmod("gen", 0o555)
    expect run_command(stamp_all).exit_code == 0
    expect are_on_disk([("open/file", "1.4.0      "), ("plain", "x")])
  })
}

test "a FOLDER that can't be listed is an error" with scenarios {
  with_files(release, () => {
    file_details.chmod("gen", 0o300)
    expect run_command(stamp_all)
      == CommandResult { exit_code: 2, stderr: "stamp: gen: access is denied\n" }
    expect are_on_disk(release)
  })
}

test "skipping the files that quote a placeholder lets the rest be stamped" with scenarios {
  kept: Files = [
    ("doc/guide.md", "Write [@DATE@] for the date.\n"),
    ("doc/more/faq.md", "[@VERSION@]\n"),
    ("plain.txt", "x\n"),
    ("zlib.h", "[@COMMIT@]\n"),
  ]
  files = kept + [("app.txt", "v[@VERSION@]\n"), ("docs/index.html", "<p>[@DATE__@]</p>\n")]
  with_files(files, () => {
    stderr = """
      stamp: doc/guide.md: refused: the date has 10 bytes, but its placeholder at byte 6 has 8
      stamp: zlib.h: refused: the commit has 12 bytes, but its placeholder at byte 0 has 10

      """
    expect run_command(stamp_all) == CommandResult { exit_code: 1, stderr }
    expect are_on_disk(files)

    stdout = """
      app.txt: version at byte 1, length 11: 1.4.0
      app.txt: 1 stamp
      docs/index.html: date at byte 3, length 10: 2027-01-07
      docs/index.html: 1 stamp
      total: 2 stamps in 2 of 3 files

      """
    expect run_command("--skip ./doc/ --skip zlib.h --skip doc/more {stamp_all}")
      == CommandResult { stdout }
    expect are_on_disk(kept)
    expect are_on_disk([("app.txt", "v1.4.0      \n"), ("docs/index.html", "<p>2027-01-07</p>\n")])
  })
}

test "a mistyped skip stamps nothing" with scenarios {
  files: Files = [("app.txt", "[@VERSION@]\n"), ("vendor/lib.js", "[@VERSION@]\n")]
  with_files(files, () => {
    stderr = "stamp: --skip vendr: it names nothing below FOLDER\n"
    expect run_command("--skip vendr {stamp_all}") == CommandResult { exit_code: 2, stderr }
    expect are_on_disk(files)

    stdout = """
      app.txt: version at byte 0, length 11: 1.4.0
      app.txt: 1 stamp
      total: 1 stamp in 1 of 1 file

      """
    expect run_command("--skip vendor {stamp_all}") == CommandResult { stdout }
    expect are_on_disk([("app.txt", "1.4.0      \n"), ("vendor/lib.js", "[@VERSION@]\n")])
  })
}

test "--skip needs --all" with scenarios {
  with_files(release, () => {
    expect run_command("{stamp_all.replace("--all", "--skip Z.h")} a.txt")
      == CommandResult { exit_code: 2, stderr: "stamp: --skip needs --all (see --help)\n" }
    expect are_on_disk(release)
  })
}

test "a lost report has its own exit code, and every file is still stamped" with scenarios {
  with_files(release, () => {
    process = start_command(stamp_all)
    process.close_output()
    expect process.wait_for_exit(1m) == 3
    expect are_on_disk(stamped_release)
  })
}

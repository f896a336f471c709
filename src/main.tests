// These tests run the real main on a simulated machine. The real Python can't see that machine's
// disk, and reads a copy of testdata/out instead, so the disk starts with the same files.
import server/scenarios { CommandResult, read_file, run_command, start_command }

const build_file: [u8] = embed "../testdata/out/build.toml"
const plain_file: [u8] = embed "../testdata/out/plain.txt"
const build_path = "testdata/out/build.toml"

const release = "--version 1.2.3 --date 2027-01-07 --commit 0123456789ab testdata/out"

const stamped_file = """
  version = "1.2.3       "
  date = "2027-01-07"
  commit = "0123456789ab"

  """

const build_report = """
  build.toml: version at byte 11, length 12: 1.2.3
  build.toml: date at byte 33, length 10: 2027-01-07
  build.toml: commit at byte 55, length 12: 0123456789ab
  build.toml: 3 stamps

  """

fn with_tool(scene: fn()) {
  files = [(build_path, build_file), ("testdata/out/plain.txt", plain_file)]
  scenarios.run(main, autostart: false, files: files, scene)
}

fn is_untouched() -> Bool { scenarios.read_file_bytes(build_path) == build_file }

test "a file is stamped, and each change is reported" with scenarios {
  with_tool(() => {
    expect run_command("{release} build.toml") == CommandResult { stdout: build_report }
    expect read_file(build_path) == stamped_file
  })
}

test "a dry run shows the same report, and writes nothing" with scenarios {
  with_tool(() => {
    expect run_command("--dry-run {release} build.toml")
      == CommandResult { stdout: build_report, stderr: "stamp: dry run, so nothing was written\n" }
    expect is_untouched()
  })
}

test "a file with no placeholders isn't an error" with scenarios {
  with_tool(() => {
    expect run_command("{release} plain.txt")
      == CommandResult { stdout: "plain.txt: no placeholders\n" }
  })
}

test "a value that's too long refuses the whole file, even in a dry run" with scenarios {
  with_tool(() => {
    refused = run_command("{release.replace("9ab", "9abc")} build.toml{each("", " --dry-run")}")
    reason = "the commit has 13 bytes, but its placeholder at byte 55 has 12"
    expect refused
      == CommandResult { exit_code: 1, stderr: "stamp: build.toml: refused: {reason}\n" }
    expect is_untouched()
  })
}

test "a file that's missing or outside the folder is an error" with scenarios {
  with_tool(() => {
    expect run_command("{release} x")
      == CommandResult { exit_code: 2, stderr: "stamp: testdata/out/x: no such file or folder\n" }
    outside = "stamp: ../out/build.toml: it's outside testdata/out, or access is denied\n"
    expect run_command("{release} ../out/build.toml")
      == CommandResult { exit_code: 2, stderr: outside }
    expect is_untouched()
  })
}

test "a value that's missing or malformed is an error" with scenarios {
  with_tool(() => {
    (good, bad) = each(
      ("--version 1.2.3 ", ""),
      ("--version 1.2.3", "--version="),
      ("1.2.3", "1.2.3\x1b"),
      ("2027-01-07", "2027-02-30"),
    )
    expect run_command("{release.replace(good, bad)} build.toml").exit_code == 2
    expect is_untouched()
  })
}

test "a lost report has its own exit code, since the file was stamped" with scenarios {
  with_tool(() => {
    process = start_command("{release} build.toml")
    process.close_output()
    expect process.wait_for_exit(1m) == 3
    expect read_file(build_path) == stamped_file
  })
}

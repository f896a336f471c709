// These tests run the real main with --pad, on one FILE and with --all.
import server/scenarios { CommandResult, read_file, run_command }
import ./helpers { DiskScanner, Files, are_on_disk, dry_run_note, stamp_all, stamp_one, with_files }
import ./scanner { Scanner }

with Scanner = DiskScanner {}

test "a program's strings can end with zero bytes, which a second run leaves" with scenarios {
  files: Files = [("app.bin", "app [@VERSION_______@]|[@DATE__@]|[@COMMIT______@]|end")]
  with_files(files, () => {
    stdout = """
      app.bin: version at byte 4, length 18: 1.4.0
      app.bin: date at byte 23, length 10: 2027-01-07
      app.bin: commit at byte 34, length 16: 9fceb02d0ae5
      app.bin: 3 stamps

      """
    expect run_command("--pad nul --dry-run {stamp_one} app.bin")
      == CommandResult { stdout, stderr: dry_run_note }
    expect are_on_disk(files)
    expect run_command("--pad nul {stamp_one} app.bin") == CommandResult { stdout }
    expect run_command("--pad . {stamp_one} app.bin")
      == CommandResult { stdout: "app.bin: no placeholders\n" }
    expect read_file("gen/app.bin")
      == "app 1.4.0{"\0".repeat(13)}|2027-01-07|9fceb02d0ae5\0\0\0\0|end"
  })
}

test "the pad applies to every kind of stamp, in every file that isn't skipped" with scenarios {
  kept: Files = [("doc/guide.md", "Write [@DATE@].\n"), ("LICENSE", "none\n")]
  files =
    kept + [("banner.txt", "| [@VERSION@] | [@COMMIT_____@] |\n"), ("etc/built", "[@DATE_____@]\n")]
  with_files(files, () => {
    for bad in ["..", "'\t'"] {
      run = run_command("--pad {bad} --skip doc {stamp_all}")
      expect run.exit_code == 2 and run.stdout == "" and run.stderr.contains("--pad")
      expect are_on_disk(files)
    }

    stdout = """
      banner.txt: version at byte 2, length 11: 1.4.0
      banner.txt: commit at byte 16, length 15: 9fceb02d0ae5
      banner.txt: 2 stamps
      etc/built: date at byte 0, length 13: 2027-01-07
      etc/built: 1 stamp
      total: 3 stamps in 2 of 3 files

      """
    expect run_command("--pad . --skip doc {stamp_all}") == CommandResult { stdout }
    expect are_on_disk(kept)
    expect read_file("gen/banner.txt") == "| 1.4.0...... | 9fceb02d0ae5... |\n"
    expect read_file("gen/etc/built") == "2027-01-07...\n"
  })
}

test "a gap that the pad can't fill stops --all, but not a run on another file" with scenarios {
  files: Files = [
    ("about.html", "<p>Version [@VERSION@], built [@DATE__@].</p>\n"),
    ("uneven", "[@DATE___@]"),
  ]
  with_files(files, () => {
    stderr = "stamp: uneven: refused: the date leaves 1 byte of its placeholder at byte 0, "
      + "which isn't a multiple of the 3 in the --pad character\n"
    expect run_command("--pad \u{200b} {stamp_all}{each("", " --dry-run")}")
      == CommandResult { exit_code: 1, stderr }
    expect are_on_disk(files)

    stdout = """
      about.html: version at byte 11, length 11: 1.4.0
      about.html: date at byte 30, length 10: 2027-01-07
      about.html: 2 stamps

      """
    expect run_command("--pad \u{200b} {stamp_one} about.html") == CommandResult { stdout }
    expect read_file("gen/about.html")
      == "<p>Version 1.4.0\u{200b}\u{200b}, built 2027-01-07.</p>\n"
  })
}

test "a value that's too long is refused in the same way, whatever the pad" with scenarios {
  files: Files = [("id.txt", "[@VERSION@] [@COMMIT_@]\n")]
  with_files(files, () => {
    command = each(stamp_all, "{stamp_one} id.txt")
    reason = "the commit has 12 bytes, but its placeholder at byte 12 has 11"
    expect run_command("--pad {each("0", "nul", "🙂")} {command}")
      == CommandResult { exit_code: 1, stderr: "stamp: id.txt: refused: {reason}\n" }
    expect are_on_disk(files)
  })
}

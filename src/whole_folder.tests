// These tests run the real main with --all, on a simulated machine. test/whole_folder.py runs it
// with the real Python.
import file_details
import glue
import sim
import server/scenarios { CommandResult, read_file, run_command, start_command, write_file }
import ./helpers {
  DiskScanner, Files, are_on_disk, dry_run_note, is_stamped, lines_of, meddle_at_each_step,
  meddle_when, placeholder, stamp, stamp_all, stamp_one, start_afresh, with_files,
}
import ./scanner { Range, Scanner }

with Scanner = DiskScanner {}

const tree: Files = [
  ("a/b.txt", "built [@DATE__@]\n"),
  ("a.txt", "app [@VERSION@] from [@COMMIT__@]\n"),
  ("a0.txt", "[@VERSION___@]"),
  ("Z.h", "é [@COMMIT____@]\n"),
  (".meta/deep/id", "[@VERSION@]\n"),
  ("LICENSE", "no stamps here\n"),
  ("empty", ""),
]

const stamped_tree: Files = [
  ("a/b.txt", "built 2027-01-07\n"),
  ("a.txt", "app 1.4.0       from 9fceb02d0ae5\n"),
  ("a0.txt", "1.4.0         "),
  ("Z.h", "é 9fceb02d0ae5  \n"),
  (".meta/deep/id", "1.4.0      \n"),
  ("LICENSE", "no stamps here\n"),
  ("empty", ""),
]

const tree_report = """
  .meta/deep/id: version at byte 0, length 11: 1.4.0
  .meta/deep/id: 1 stamp
  Z.h: commit at byte 3, length 14: 9fceb02d0ae5
  Z.h: 1 stamp
  a.txt: version at byte 4, length 11: 1.4.0
  a.txt: commit at byte 21, length 12: 9fceb02d0ae5
  a.txt: 2 stamps
  a/b.txt: date at byte 6, length 10: 2027-01-07
  a/b.txt: 1 stamp
  a0.txt: version at byte 0, length 14: 1.4.0
  a0.txt: 1 stamp
  total: 6 stamps in 5 of 7 files

  """

test "a folder is stamped, after a dry run that shows the same report" with scenarios {
  with_files(tree, () => {
    expect run_command("--dry-run {stamp_all}")
      == CommandResult { stdout: tree_report, stderr: dry_run_note }
    expect are_on_disk(tree)
    expect run_command(stamp_all) == CommandResult { stdout: tree_report }
    expect are_on_disk(stamped_tree)
    expect run_command(stamp_all) == CommandResult { stdout: "total: 0 stamps in 0 of 7 files\n" }
  })
}

test "a folder with no files isn't an error" with scenarios {
  with_files([], () => {
    expect run_command(stamp_all) == CommandResult { stdout: "total: 0 stamps in 0 of 0 files\n" }
  })
}

test "it takes either FILE or --all" with scenarios {
  with_files(tree, () => {
    expect run_command(each("{stamp_all} a.txt", stamp_one))
      == CommandResult { exit_code: 2, stderr: "stamp: give either FILE or --all (see --help)\n" }
    expect are_on_disk(tree)
  })
}

const short_date = "refused: the date has 10 bytes, but its placeholder at byte 0 has 8"

test "every refusal is named, and then nothing is written" with scenarios {
  files = tree + [("z/last", "[@DATE@]"), ("b", "[@DATE@]")]
  with_files(files, () => {
    stderr = "stamp: b: {short_date}\nstamp: z/last: {short_date}\n"
    expect run_command("{stamp_all}{each("", " --dry-run")}")
      == CommandResult { exit_code: 1, stderr }
    expect are_on_disk(files)
  })
}

test "problems of every kind are named in the report's order" with scenarios {
  files: Files = [
    ("a.txt", "[@DATE@]"),
    ("a/hidden", "[@VERSION@]"),
    ("good", "[@VERSION@]"),
    ("locked/file", "[@VERSION@]"),
    ("open", "[@VERSION@]"),
    ("private", "plain"),
    ("read_only", "[@VERSION@]"),
    ("setuid", "[@VERSION@]"),
    ("z", "[@DATE@]"),
  ]
  with_files(files, () => {
    _writer = io.open_to_write("gen/open")
    file_details.chmod("gen/a", 0o000)
    file_details.chmod("gen/locked", 0o555)
    file_details.chmod("gen/private", 0o200)
    file_details.chmod("gen/read_only", 0o444)
    file_details.chmod("gen/setuid", 0o4755)
    stderr = """
      stamp: a: access is denied
      stamp: a.txt: {short_date}
      stamp: locked/file: its folder can't be written: access is denied
      stamp: open: a program still has it open for writing
      stamp: private: access is denied
      stamp: read_only: it can't be written: access is denied
      stamp: setuid: saving it would drop its setuid, setgid or sticky bit
      stamp: z: {short_date}

      """
    expect run_command("{stamp_all}{each("", " --dry-run")}")
      == CommandResult { exit_code: 2, stderr }
    expect are_on_disk(files)
  })
}

test "a refusal beside another problem is exit code 2, and skipping both lets the rest be stamped"
    with scenarios {
  kept: Files = [
    (".z.af63f74c86021a6d.saving~", "[@DATE@]"),
    ("lib.jar", "PK\x03\x04[@VERSION@]\n"),
    ("old.h", "[@DATE_@]\n"),
  ]
  files = kept + [("app.txt", "v[@VERSION@]\n")]
  with_files(files, () => {
    stderr = """
      stamp: lib.jar: it's a zip archive, which a stamp would corrupt
      stamp: old.h: refused: the date has 10 bytes, but its placeholder at byte 0 has 9

      """
    expect run_command(stamp_all) == CommandResult { exit_code: 2, stderr }
    expect are_on_disk(files)

    stdout = """
      app.txt: version at byte 1, length 11: 1.4.0
      app.txt: 1 stamp
      total: 1 stamp in 1 of 1 file

      """
    expect run_command("--skip lib.jar --skip old.h {stamp_all}") == CommandResult { stdout }
    expect are_on_disk(kept + [("app.txt", "v1.4.0      \n")])
  })
}

test "a file that a stamp or a save would harm has to be writable too" with scenarios {
  with_files([("app.jar", "PK\x03\x04[@VERSION@]"), ("setuid", placeholder)], () => {
    file_details.chmod("gen/app.jar", 0o444)
    file_details.chmod("gen/setuid", 0o4555)
    stderr = """
      stamp: app.jar: it's a zip archive, which a stamp would corrupt
      stamp: app.jar: it can't be written: access is denied
      stamp: setuid: saving it would drop its setuid, setgid or sticky bit
      stamp: setuid: it can't be written: access is denied

      """
    expect run_command(stamp_all) == CommandResult { exit_code: 2, stderr }
  })
}

test "a refused file that can't be written has all its problems named at once" with scenarios {
  with_files([("file", "[@DATE@]")], () => {
    file_details.chmod("gen/file", 0o444)
    file_details.chmod("gen", 0o555)
    stderr = """
      stamp: file: {short_date}
      stamp: file: it can't be written: access is denied
      stamp: file: its folder can't be written: access is denied

      """
    expect run_command(stamp_all) == CommandResult { exit_code: 2, stderr }
  })
}

test "a file with no placeholders needn't be writable, and nor need its folder" with scenarios {
  with_files([("open/file", "[@VERSION@]"), ("plain", "x")], () => {
    file_details.chmod("gen/plain", 0o4444)
    file_details.chmod("gen", 0o555)
    expect run_command(stamp_all).exit_code == 0
    expect are_on_disk([("open/file", "1.4.0      "), ("plain", "x")])
  })
}

test "a FOLDER that can't be listed is an error" with scenarios {
  with_files(tree, () => {
    file_details.chmod("gen", 0o300)
    expect run_command(stamp_all)
      == CommandResult { exit_code: 2, stderr: "stamp: gen: access is denied\n" }
    expect are_on_disk(tree)
  })
}

test "skipping the files that quote a placeholder lets the rest be stamped" with scenarios {
  kept: Files = [
    ("doc/guide.md", "Write [@DATE@] for the date.\n"),
    ("doc/more/faq.md", "[@VERSION@]\n"),
    ("plain.txt", "x\n"),
    ("zlib.h", "[@COMMIT@]\n"),
  ]
  files = kept + [("app.txt", "v[@VERSION@]\n"), ("docs/index.html", "<p>[@DATE__@]</p>\n")]
  with_files(files, () => {
    stderr = """
      stamp: doc/guide.md: refused: the date has 10 bytes, but its placeholder at byte 6 has 8
      stamp: zlib.h: refused: the commit has 12 bytes, but its placeholder at byte 0 has 10

      """
    expect run_command(stamp_all) == CommandResult { exit_code: 1, stderr }
    expect are_on_disk(files)

    stdout = """
      app.txt: version at byte 1, length 11: 1.4.0
      app.txt: 1 stamp
      docs/index.html: date at byte 3, length 10: 2027-01-07
      docs/index.html: 1 stamp
      total: 2 stamps in 2 of 3 files

      """
    expect run_command("--skip ./doc/ --skip zlib.h --skip doc/more {stamp_all}")
      == CommandResult { stdout }
    expect are_on_disk(kept)
    expect are_on_disk([("app.txt", "v1.4.0      \n"), ("docs/index.html", "<p>2027-01-07</p>\n")])
  })
}

test "a mistyped skip stamps nothing" with scenarios {
  files: Files = [("app.txt", "[@VERSION@]\n"), ("vendor/lib.js", "[@VERSION@]\n")]
  with_files(files, () => {
    stderr = "stamp: --skip vendr: it names nothing below FOLDER\n"
    expect run_command("--skip vendr {stamp_all}") == CommandResult { exit_code: 2, stderr }
    expect are_on_disk(files)

    stdout = """
      app.txt: version at byte 0, length 11: 1.4.0
      app.txt: 1 stamp
      total: 1 stamp in 1 of 1 file

      """
    expect run_command("--skip vendor {stamp_all}") == CommandResult { stdout }
    expect are_on_disk([("app.txt", "1.4.0      \n"), ("vendor/lib.js", "[@VERSION@]\n")])
  })
}

test "--skip needs --all" with scenarios {
  with_files(tree, () => {
    expect run_command("{stamp_all.replace("--all", "--skip Z.h")} a.txt")
      == CommandResult { exit_code: 2, stderr: "stamp: --skip needs --all (see --help)\n" }
    expect are_on_disk(tree)
  })
}

test "a lost report has its own exit code, and every file is still stamped" with scenarios {
  with_files(tree, () => {
    process = start_command(stamp_all)
    process.close_output()
    expect process.wait_for_exit(1m) == 3
    expect are_on_disk(stamped_tree)
  })
}

const stamp_most = "--skip keep --all --version 1.4.0 --date 2027-01-07 --commit 9fceb02d0ae5 gen"

// Three files to stamp, in this order, and two just like them that no run may change.
const to_stamp: Files = [("a/file", placeholder), ("b/file", placeholder), ("c/file", placeholder)]
const to_keep: Files = [("keep/file", placeholder), ("../outside/file", placeholder)]

// What someone else may do to b/file during a run, and what the run says if that follows its check.
table Meddling           | reason: Str {
  rewrite                | "it has changed since it was read"
  remove                 | "no such file or folder"
  set_setuid             | "saving it would drop its setuid, setgid or sticky bit"
  swap_for_pipe          | "it has changed since it was read"
  swap_for_link          | "it has changed since it was read"
  link_folder_to_skipped | "it's a symbolic link, which isn't followed"
  link_folder_to_outside | "it's a symbolic link, which isn't followed"
}

fn Meddling.apply(self) {
  match self {
    :rewrite => write_file("gen/b/file", "other bytes")
    :remove => io.remove("gen/b/file")
    :set_setuid => file_details.chmod("gen/b/file", 0o4755)
    :swap_for_pipe => {
      io.remove("gen/b/file")
      file_details.make_pipe("gen/b/file", 0o644)
    }
    :swap_for_link => {
      io.remove("gen/b/file")
      file_details.make_symlink("../keep/file", "gen/b/file")
    }
    :link_folder_to_skipped => {
      io.remove_tree("gen/b")
      file_details.make_symlink("keep", "gen/b")
    }
    :link_folder_to_outside => {
      io.remove_tree("gen/b")
      file_details.make_symlink("../outside", "gen/b")
    }
  }
}

fn is_first_saved() -> Bool { is_stamped("a/file") }

test "a file that's no longer what was checked stops the run there" with scenarios {
  with_files([], () => {
    meddling = each(Meddling.all)
    stderr = "stamp: b/file: {meddling.reason}\n"
    run = meddle_when(stamp_most, to_stamp + to_keep, is_first_saved, () => meddling.apply())
    expect run == CommandResult { exit_code: 2, stdout: lines_of("a/file"), stderr }
    expect are_on_disk(to_keep + [("a/file", stamp), ("c/file", placeholder)])
  })
}

test "a save that fails stops the run there, and running it again finishes the job" with scenarios {
  with_files([], () => {
    stderr = "stamp: b/file: access is denied\n"
    run = meddle_when(stamp_most, to_stamp + to_keep, is_first_saved, () => {
      file_details.chmod("gen/b", 0o555)
    })

    expect run == CommandResult { exit_code: 2, stdout: lines_of("a/file"), stderr }
    expect are_on_disk([("a/file", stamp), ("b/file", placeholder), ("c/file", placeholder)])

    file_details.chmod("gen/b", 0o755)
    stdout = lines_of("b/file") + lines_of("c/file") + "total: 2 stamps in 2 of 3 files\n"
    expect run_command(stamp_most) == CommandResult { stdout }
    expect to_stamp.all(((name, _)) => is_stamped(name))
  })
}

test "a failed save is exit code 2, even if the report is lost too" with scenarios {
  with_files([("a", placeholder), ("b", placeholder.repeat(1000))], () => {
    scenarios.main_host().edit_disk(disk => { disk.free_bytes = 5000 })
    process = start_command(stamp_all)
    process.close_output()
    expect process.wait_for_exit(1m) == 2
    expect are_on_disk([("a", stamp), ("b", placeholder.repeat(1000))])
  })
}

fn outcome_of_meddling(run: CommandResult) -> Str {
  names_it = run.stderr != "" and run.stderr.lines().all(line => line.starts_with("stamp: b"))
  stamped = ["a/file", "c/file"].filter(name => is_stamped(name))
  match run.exit_code {
    _ if not are_on_disk(to_keep) => "wrong file"
    0 if stamped.size == 2 => "finished"
    2 if names_it and stamped.is_empty() and run.stdout == "" => "nothing written"
    2 if names_it and stamped == ["a/file"] and run.stdout == lines_of("a/file") => "stopped there"
    else => "something else"
  }
}

test "whenever someone meddles, a run finishes, writes nothing or stops there" with scenarios {
  with_files([], () => {
    meddling = each(Meddling.all)
    var outcomes = Set<Text>()
    meddle_at_each_step(
      stamp_most,
      prepare: () => start_afresh(to_stamp + to_keep),
      meddle: () => meddling.apply(),
      check: (run, _) => outcomes.add(outcome_of_meddling(run)),
    )

    expect outcomes.keys().sorted() == match meddling {
      // A save follows a link to a folder that appears during that save, within FOLDER.
      :link_folder_to_skipped => ["finished", "nothing written", "stopped there", "wrong file"]
      else => ["finished", "nothing written", "stopped there"]
    }
  })
}

test "two runs at once leave each file as one of them reported it" with scenarios {
  set_time_limit(120s)
  with_files([], () => {
    other_run = each(stamp_most, "{stamp_most.replace("--skip keep --all ", "")} b/file")
    meddle_at_each_step(
      stamp_most,
      prepare: () => start_afresh(to_stamp + to_keep),
      meddle: () => run_command(other_run.replace("1.4.0", "2.0.0")).stdout,
      check: (run, other_report) => {
        reports = run.stdout + other_report
        for (name, _) in to_stamp {
          lines = reports.lines().filter(line => line.starts_with("{name}: version"))
          text = read_file("gen/{name}") else panic("the file is gone")
          if text == placeholder {
            expect lines.is_empty() and run.exit_code == 2
          } else {
            expect lines == ["{name}: version at byte 0, length 11: {text.trim()}"]
          }
        }

        expect are_on_disk(to_keep)
      },
    )
  })
}

test "whatever fails, each file is whole, and running it again finishes the job for good"
    with scenarios {
  with_files(to_stamp + to_keep + [("plain", "x")], () => {
    io.sync_tree(".")
    simulate(() => {
      run = run_command(stamp_most)
      for (name, _) in to_stamp {
        if run.exit_code == 0 or run.stdout.contains(lines_of(name)) { expect is_stamped(name) }
      }
    })

    // The files that were saved come before the rest.
    saved = to_stamp.count(((name, _)) => is_stamped(name))
    expect are_on_disk(to_stamp[..saved].map(((name, _)) => (name, stamp)) + to_stamp[saved..])

    again = run_command(stamp_most)
    expect again.exit_code == 0 and again.stdout.ends_with(" in {3 - saved} of 4 files\n")
    scenarios.main_host().edit_disk(disk => disk.restart(0))
    expect are_on_disk(to_stamp.map(((name, _)) => (name, stamp)) + to_keep)
  })
}

test "a scan that fails or has a bad range doesn't hide the next file's problem" with scenarios {
  sim.allow_panics(1)
  Scanner.scan.answer_next([Range { start: 1, length: 11, kind: :version }])
  is_broken = each(false, true)
  if is_broken {
    Scanner.scan.answer_next(glue.LibraryError { message: "MemoryError" })
  }

  files = to_stamp + [("d", "[@DATE@]")]
  with_files(files, () => {
    stderr = [
      "stamp: a/file: refused: the scanner's ranges overlap, overrun the file or are out of order\n",
      if is_broken { "stamp: b/file: the scan failed: MemoryError\n" } else { "" },
      "stamp: d: {short_date}\n",
    ].join("")
    run = run_command(stamp_all)
    expect run.exit_code == if is_broken { 2 } else { 1 }
    expect run.stdout == "" and run.stderr.ends_with(stderr)
    expect are_on_disk(files)
  })
}

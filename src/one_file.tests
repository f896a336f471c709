// These tests run the real main on one FILE in gen/. main.tests runs it with the real Python.
import server/scenarios { CommandResult, run_command }
import ./helpers { DiskScanner, Files, are_on_disk, stamp_one, with_files }
import ./scanner { Scanner }

with Scanner = DiskScanner {}

test "a report has FILE as it was typed, and a name in lower case isn't a placeholder"
    with scenarios {
  header = "// [@date__@]\n#define V \"[@VERSION@]\"\n#define C \"[@COMMIT___@]\"\n"
  with_files([("include/version.h", header)], () => {
    stdout = """
      ./include/version.h: version at byte 25, length 11: 2.0-béta.1
      ./include/version.h: commit at byte 49, length 13: 9fceb02d0ae5
      ./include/version.h: 2 stamps

      """
    expect run_command("{stamp_one.replace("1.4.0", "2.0-béta.1")} ./include/version.h")
      == CommandResult { stdout }
    stamped = "// [@date__@]\n#define V \"2.0-béta.1\"\n#define C \"9fceb02d0ae5 \"\n"
    expect are_on_disk([("include/version.h", stamped)])
  })
}

test "each kind of failure has its own words and exit code, and changes nothing" with scenarios {
  files: Files = [
    ("a.html", "[@VERSION_@]\n"),
    ("b.html", "[@VERSION_@] [@DATE@]\n"),
    ("../secret.txt", "[@VERSION@]\n"),
  ]
  with_files(files, () => {
    uneven = "a.html: refused: the version leaves 7 bytes of its placeholder at byte 0, "
      + "which isn't a multiple of the 3 in the --pad character"
    short = "b.html: refused: the date has 10 bytes, but its placeholder at byte 13 has 8"
    cases: List<(Text, u8, Text)> = [
      ("--pad \u{200b} {stamp_one} a.html", 1, uneven),
      ("--pad \u{200b} {stamp_one} b.html", 1, short),
      ("{stamp_one} ../secret.txt", 2, "../secret.txt: it's outside gen, or access is denied"),
      (
        "{stamp_one}/./ ../secret.txt",
        2,
        "../secret.txt: it's outside gen/./, or access is denied",
      ),
      ("{stamp_one.replace("gen", "nosuch")} a.html/x", 2, "nosuch: no such file or folder"),
      ("--skip b.html {stamp_one} a.html", 2, "--skip needs --all (see --help)"),
    ]
    for (command, exit_code, message) in cases {
      expect run_command(command) == CommandResult { exit_code, stderr: "stamp: {message}\n" }
      expect are_on_disk(files)
    }
  })
}

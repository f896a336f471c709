// These tests run the real main while FOLDER is switched from one release to its twin.
import file_details
import io
import server/scenarios { CommandResult }
import ./helpers {
  DiskScanner, lines_of, meddle_at_each_step, placeholder, stamp, stamp_all, stamp_one, with_files,
}
import ./scanner { Scanner }

with Scanner = DiskScanner {}

const names: List<Text> = ["a", "b", "c"]

fn create_release(folder: Str) {
  for name in names { scenarios.write_file("{folder}/{name}", placeholder) }
}

fn stamped_in(folder: Path) -> Text {
  names.filter(name => io.read_text("{folder}/{name}") == stamp).join("")
}

const switched = "stamp: gen: FOLDER changed during the run\n"

// How gen/ comes to be another folder. Afterward the first release is r1 and the second is r2.
type Switch = link | rename

fn Switch.prepare(self) {
  for folder in ["gen", "r1", "r2"] { io.remove_tree("./{folder}") }
  create_release("r2")
  match self {
    :link => {
      create_release("r1")
      file_details.make_symlink("r1", "gen")
    }
    :rename => create_release("gen")
  }
}

fn Switch.apply(self) {
  match self {
    :link => {
      io.remove("gen")
      file_details.make_symlink("r2", "gen")
    }
    :rename => {
      io.rename("gen", "r1")
      io.rename("r2", "gen")
    }
  }
}

// A run that FOLDER was switched under, and the files that were stamped then and at its end.
data Switching { run: CommandResult, before: Text, in_first: Text, in_second: Text }

// Returns a run for each file operation that the switch can come just before.
fn Switch.try_everywhere(self, command: Str) -> List<Switching> {
  var runs = List<Switching>()
  meddle_at_each_step(
    command,
    prepare: () => @prepare(),
    meddle: () => {
      so_far = stamped_in("gen")
      @apply()
      so_far
    },
    check: (run, before) => {
      runs.push(Switching { run, before, in_first: stamped_in("r1"), in_second: stamped_in("gen") })
    },
  )

  runs
}

test "a link that's switched after the first save stops the run there" with scenarios {
  with_files([], () => {
    run = CommandResult { exit_code: 2, stdout: lines_of("a"), stderr: switched }
    expect Switch.link.try_everywhere(stamp_all).first_where(each => each.before == "a")
      == Switching { run, before: "a", in_first: "a", in_second: "" }
  })
}

fn Switching.outcome(self, wanted: Str) -> Text {
  if @run.exit_code == 0 and @in_first == "" and @in_second == wanted { return "came before" }
  if @run.exit_code == 0 and @in_first == wanted and @in_second == "" { return "came after" }

  says_so = @run.exit_code == 2 and @run.stderr.starts_with("stamp: gen: FOLDER changed")

  // A run on one FILE prints no report if it fails.
  reported = if wanted.size == 1 { "" } else { @in_first }
  reports_first = @run.stdout == reported.char_list().map(name => lines_of("{name}")).join("")
  is_prompt = wanted.starts_with(@in_first + @in_second)
    and @in_first.size + @in_second.size <= @before.size + 1
  names_twin = @in_second == "" or @run.stderr.contains("while {@in_second} was being saved")
  if says_so and reports_first and is_prompt and names_twin {
    "stopped"
  } else {
    "exit code {@run.exit_code}, with {@in_first} and {@in_second}: {@run.stderr}"
  }
}

test "whenever FOLDER is switched, a run stamps all of one release, or stops and says why"
    with scenarios {
  with_files([], () => {
    (command, wanted) = each(("{stamp_all}", "abc"), ("{stamp_one} b", "b"))
    var outcomes = each(Switch.all).try_everywhere(command).map(run => run.outcome(wanted))
    outcomes.dedup()
    expect outcomes == ["came before", "stopped", "came after"]
  })
}

test "a switch to a release with other contents is named, and not its files" with scenarios {
  with_files([], () => {
    other = each("[@DATE@]", "plain")
    var errors = List<Text>()
    meddle_at_each_step(
      stamp_all,
      prepare: () => {
        Switch.link.prepare()
        io.remove("r2/a")
        scenarios.write_file("r2/b", other)
      },
      meddle: () => Switch.link.apply(),
      check: (run, _) => errors.push(run.stderr.cut_text(" changed").0),
    )

    // The first runs began after the switch, and the last had finished.
    errors.dedup()
    expect errors[1..] == ["stamp: gen: FOLDER", ""]
  })
}

test "on one FILE, a scan that fails after a switch is reported as the switch" with scenarios {
  with_files([], () => {
    var errors = List<Text>()
    meddle_at_each_step(
      "--dry-run {stamp_one} b",
      prepare: () => {
        Switch.link.prepare()
        scenarios.write_file("r2/b", "other bytes")
      },
      meddle: () => Switch.link.apply(),
      check: (run, _) => if run.exit_code != 0 { errors.push(run.stderr) },
    )

    errors.dedup()
    expect errors == [switched]
  })
}

// These tests run the real main while FOLDER is switched from one release to its twin.
import file_details
import io
import sim
import server/scenarios { CommandResult, run_command }
import ./helpers {
  DiskScanner, Files, lines_of, placeholder, stamp, stamp_all, stamp_one, with_files,
}
import ./scanner { Scanner }

with Scanner = DiskScanner {}

const names: List<Text> = ["a", "b", "c"]

fn create_release(folder: Str) {
  for name in names { scenarios.write_file("{folder}/{name}", placeholder) }
}

fn stamped_in(folder: Str) -> Text {
  names.filter(name => scenarios.read_file("{folder}/{name}") == stamp).join("")
}

const switched = "stamp: gen: FOLDER changed during the run\n"

test "a link that's switched after the first save stops the run there" with scenarios {
  with_files([], () => {
    var operation = 0, was_switched = false, run = CommandResult {}
    while not was_switched {
      operation += 1
      io.remove("gen")
      create_release("r1")
      create_release("r2")
      file_details.make_symlink("r1", "gen")
      (result, acted) = sim.pause_at_file_operation(
        operation,
        1m,
        () => run_command(stamp_all),
        _ => {
          if stamped_in("r1") != "a" { return false }
          io.remove("gen")
          file_details.make_symlink("r2", "gen")
          true
        },
      )

      run = result
      was_switched = acted else panic("the run never saved a")
    }

    expect (stamped_in("r1"), stamped_in("r2")) == ("a", "")
    expect run == CommandResult { exit_code: 2, stdout: lines_of("a"), stderr: switched }
  })
}

// These tests run the real main while someone changes the file or the folder that it's saving.
import file_details
import io
import sim
import server/scenarios { CommandResult, run_command }
import ./helpers {
  DiskScanner, Files, are_on_disk, lines_of, placeholder, stamp, stamp_all, stamp_one, with_files,
  write_files,
}
import ./scanner { Scanner }

with Scanner = DiskScanner {}

const three_files: Files = [("a", placeholder), ("b", placeholder), ("c", placeholder)]

// Starts afresh, and calls `f` just before one of a run's file operations. Returns none if the run
// didn't have that many, or if `f` returned false.
fn run_with_pause(command: Str, operation: Int, f: concurrent fn() -> Bool) -> CommandResult? {
  io.remove_tree("gen")
  write_files(three_files)
  (run, acted) = sim.pause_at_file_operation(operation, 1m, () => run_command(command), _ => f())
  if acted == true { run } else { none }
}

fn is_saving_b() -> Bool {
  io.list("gen").any(entry => entry.name.starts_with(".b.") and entry.stat.size > 0)
}

const permissions_error =
  "stamp: b: its permissions changed during the run, so set them again on the stamped file\n"

test "a chmod or a chown during a save stops the run there" with scenarios {
  with_files([], () => {
    (command, stdout) = each(("{stamp_one} b", ""), ("{stamp_all}", lines_of("a")))
    is_chmod = each(true, false)
    var operation = 0, run: CommandResult? = none
    while run is none {
      operation += 1
      run = run_with_pause(command, operation, () => {
        if not is_saving_b() { return false }
        if is_chmod {
          file_details.chmod("gen/b", 0o600)
        } else {
          file_details.chown("gen/b", 7, 7)
        }

        true
      })
    }

    expect run == CommandResult { exit_code: 2, stdout, stderr: permissions_error }
    expect are_on_disk([("b", stamp), ("c", placeholder)])
  })
}

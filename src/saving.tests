// These tests run the real main while someone changes the file or the folder that it's saving.
import file_details
import io
import sim
import server/scenarios { CommandResult, run_command }
import ./helpers {
  DiskScanner, Files, are_on_disk, is_stamped, lines_of, placeholder, stamp, stamp_all, stamp_one,
  with_files, write_files,
}
import ./scanner { Scanner }

with Scanner = DiskScanner {}

const three_files: Files = [("a", placeholder), ("b", placeholder), ("c", placeholder)]

// Starts afresh, and calls `f` just before one of a run's file operations. Returns none if the run
// didn't have that many, or if `f` returned false.
fn run_with_pause(command: Str, operation: Int, f: concurrent fn() -> Bool) -> CommandResult? {
  io.remove_tree("gen")
  write_files(three_files)
  (run, acted) = sim.pause_at_file_operation(operation, 1m, () => run_command(command), _ => f())
  if acted == true { run } else { none }
}

// Calls `f` at the first of a run's file operations at which `is_time` is true.
fn run_with_pause_once(
  command: Str,
  is_time: concurrent fn() -> Bool fails io.Error,
  f: concurrent fn(),
) -> CommandResult {
  var operation = 1
  loop {
    paused = run_with_pause(command, operation, () => {
      if not is_time() { return false }
      f()
      true
    })

    if paused is some(run) { return run }
    operation += 1
  }
}

fn is_saving_b() -> Bool {
  io.list("gen").any(entry => entry.name.starts_with(".b.") and entry.stat.size > 0)
}

const permissions_error =
  "stamp: b: its permissions changed during the run, so set them again on the stamped file\n"

test "a chmod or a chown during a save stops the run there" with scenarios {
  with_files([], () => {
    (command, stdout) = each(("{stamp_one} b", ""), ("{stamp_all}", lines_of("a")))
    is_chmod = each(true, false)
    run = run_with_pause_once(command, is_saving_b, () => if is_chmod {
      file_details.chmod("gen/b", 0o600)
    } else {
      file_details.chown("gen/b", 7, 7)
    })

    expect run == CommandResult { exit_code: 2, stdout, stderr: permissions_error }
    expect are_on_disk([("b", stamp), ("c", placeholder)])
  })
}

table Change | mode: Int | user: Int? | group: Int? {
  private    | 0o600     | none       | none
  executable | 0o755     | none       | none
  setuid     | 0o4644    | none       | none
  new_owner  | 0o644     | 7          | none
  new_group  | 0o644     | none       | 7
}

fn become(user: Int) {
  scenarios.main_host().edit_disk(disk => { disk.user = user })
}

// Root changes gen/b, while `stamper` runs the command.
fn Change.apply(self, stamper: Int) -> Bool {
  become(0)
  file_details.chown("gen/b", @user, @group)
  file_details.chmod("gen/b", @mode)
  become(stamper)
  true
}

fn Change.was_kept(self, stamper: Int) -> Bool {
  file = file_details.metadata("gen/b", follow: false) else panic("the file is gone")
  (file.mode, file.user, file.group) == (@mode, @user else stamper, @group else 0)
}

test "whenever a file's permissions change, it keeps them or the run says that they changed"
    with scenarios {
  with_files([], () => {
    command = each("{stamp_one} b", "{stamp_all}")
    change = each(Change.all)
    stamper = each(0, 5)
    become(stamper)
    var outcomes = List<Str>(), operation = 1
    while run_with_pause(command, operation, () => change.apply(stamper)) is some(run) {
      is_reported = run.exit_code == 2 and run.stderr == permissions_error and not is_stamped("c")
      outcomes.push(
        if change.was_kept(stamper) { "kept" } else if is_reported { "reported" } else { "undone" }
      )
      operation += 1
    }

    // A save gives the file to a user who isn't root, as it does if a chown precedes the run.
    outcomes.dedup()
    expect outcomes
      == if stamper != 0 and change is :new_owner | :new_group {
        ["undone", "reported", "kept"]
      } else {
        ["kept", "reported", "kept"]
      }
  })
}

test "a chown after a file's check is reported, if the user's save can't keep it" with scenarios {
  with_files([], () => {
    become(5)
    run = run_with_pause_once(
      stamp_all,
      () => is_stamped("a"),
      () => { _ = Change.new_owner.apply(5) },
    )
    expect run == CommandResult { exit_code: 2, stdout: lines_of("a"), stderr: permissions_error }
  })
}

test "a save that gives a colleague's file to the user has undone no change" with scenarios {
  with_files(three_files, () => {
    _ = each(Change.new_owner, Change.new_group).apply(5)
    expect run_command(each("{stamp_one} b", "{stamp_all}")).exit_code == 0
    expect is_stamped("b")
  })
}

// The save copied a passing change, so the old file is as it was and only the new one shows it.
test "a change that's reversed during a save is lost too" with scenarios {
  with_files(three_files, () => {
    file = checks.metadata_at("gen/b")
    owners = Owners.of(file)
    expect not loses_a_change([owners, owners], file, file)
    expect loses_a_change([owners, owners], file, Metadata { ..file, mode: 0o666 })

    passing = Metadata { ..file, user: 7 }
    expect loses_a_change([owners, Owners.of(passing)], file, passing)
  })
}

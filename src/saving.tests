// These tests run the real main while someone changes the file or the folder that it's saving.
import file_details
import io
import server/scenarios { CommandResult, run_command }
import ./helpers {
  DiskScanner, Files, are_on_disk, is_stamped, lines_of, meddle_at_each_step, meddle_when,
  placeholder, stamp, stamp_all, stamp_one, start_afresh, with_files,
}
import ./scanner { Scanner }

with Scanner = DiskScanner {}

const three_files: Files = [("a", placeholder), ("b", placeholder), ("c", placeholder)]

fn is_saving_b() -> Bool {
  io.list("gen").any(entry => entry.name.starts_with(".b.") and entry.stat.size > 0)
}

const permissions_error =
  "stamp: b: its permissions changed during the run, so set them again on the stamped file\n"

test "a chmod or a chown during a save stops the run there" with scenarios {
  with_files([], () => {
    (command, stdout) = each(("{stamp_one} b", ""), ("{stamp_all}", lines_of("a")))
    is_chmod = each(true, false)
    run = meddle_when(command, three_files, is_saving_b, () => if is_chmod {
      file_details.chmod("gen/b", 0o600)
    } else {
      file_details.chown("gen/b", 7, 7)
    })

    expect run == CommandResult { exit_code: 2, stdout, stderr: permissions_error }
    expect are_on_disk([("b", stamp), ("c", placeholder)])
  })
}

table Change | mode: Int | user: Int? | group: Int? {
  private    | 0o600     | none       | none
  executable | 0o755     | none       | none
  setuid     | 0o4644    | none       | none
  new_owner  | 0o644     | 7          | none
  new_group  | 0o644     | none       | 7
}

fn become(user: Int) {
  scenarios.main_host().edit_disk(disk => { disk.user = user })
}

// Root changes gen/b, while `stamper` runs the command.
fn Change.apply(self, stamper: Int) {
  become(0)
  file_details.chown("gen/b", @user, @group)
  file_details.chmod("gen/b", @mode)
  become(stamper)
}

fn Change.was_kept(self, stamper: Int) -> Bool {
  file = file_details.metadata("gen/b", follow: false) else panic("the file is gone")
  (file.mode, file.user, file.group) == (@mode, @user else stamper, @group else 0)
}

fn Change.outcome(self, run: CommandResult, stamper: Int) -> Str {
  is_reported = run.exit_code == 2 and run.stderr == permissions_error and not is_stamped("c")
  if @was_kept(stamper) { "kept" } else if is_reported { "reported" } else { "undone" }
}

test "whenever a file's permissions change, it keeps them or the run says that they changed"
    with scenarios {
  with_files([], () => {
    command = each("{stamp_one} b", "{stamp_all}")
    change = each(Change.all)
    stamper = each(0, 5)
    become(stamper)
    var outcomes = List<Text>()
    meddle_at_each_step(
      command,
      prepare: () => start_afresh(three_files),
      meddle: () => change.apply(stamper),
      check: (run, _) => outcomes.push(change.outcome(run, stamper)),
    )

    // A save gives the file to a user who isn't root, as it does if a chown precedes the run.
    outcomes.dedup()
    expect outcomes
      == if stamper != 0 and change is :new_owner | :new_group {
        ["undone", "reported", "kept"]
      } else {
        ["kept", "reported", "kept"]
      }
  })
}

test "a chown after a file's check is reported, if the user's save can't keep it" with scenarios {
  with_files([], () => {
    become(5)
    run = meddle_when(
      stamp_all,
      three_files,
      () => is_stamped("a"),
      () => Change.new_owner.apply(5),
    )
    expect run == CommandResult { exit_code: 2, stdout: lines_of("a"), stderr: permissions_error }
  })
}

test "a save that gives a colleague's file to the user has undone no change" with scenarios {
  with_files(three_files, () => {
    each(Change.new_owner, Change.new_group).apply(5)
    expect run_command(each("{stamp_one} b", "{stamp_all}")).exit_code == 0
    expect is_stamped("b")
  })
}

// The save copied a passing change, so the old file is as it was and only the new one shows it.
test "a change that's reversed during a save is lost too" with scenarios {
  with_files(three_files, () => {
    file = metadata.metadata_at("gen/b")
    owners = Owners.of(file)
    expect not loses_a_change([owners, owners], file, file)
    expect loses_a_change([owners, owners], file, Metadata { ..file, mode: 0o666 })

    passing = Metadata { ..file, user: 7 }
    expect loses_a_change([owners, Owners.of(passing)], file, passing)
  })
}

// Stamps every file below a folder. It checks them all, and only then saves any.
import file_changes
import file_details
import io
import system
import unix { FileInfo }
import ./checks { Checked, Rewrite, was_scanned }
import ./listing
import ./metadata { Owners }
import ./origin { Origin }
import ./output { Outcome }
import ./problem { Cause, Problem }
import ./report
import ./saving { Save }
import ./scanner { Layout }
import ./skips
import ./stamping { Values }

// A file that has placeholders, and passed its checks. Its contents aren't kept, so that memory
// doesn't grow with the folder's size.
data Pending { name: Text, owners: Owners, layout: Layout }

spec fn no_check_failed() -> Bool {
  checks.check_file never failed and FileInfo.check_access never returned :failed(_)
}

spec fn was_saved(folder: Path, name: Str) -> Bool {
  any file_changes.Snapshot.replace_if_unchanged(_, path, _, _) returned _ {
    folder.inside(name) == path
  }
}

pub fn stamp_folder(folder: Path, skip_paths: [Text], values: Values, is_dry_run: Bool) -> Outcome {
  // Nothing is saved until every file that was listed has passed its checks, and none has failed.
  claim before file_changes.Snapshot.replace_if_unchanged(_, _, _, _) {
    last listing.list_files returned found
      and found.problems.is_empty()
      and (every name in found.files { checks.check_file(name: name) returned _ })
      and no_check_failed()
  }

  // A run that meets no problem has checked every file. A real one has saved each that has stamps.
  claim if succeeds and result.problems.is_empty() {
    last listing.list_files returned found
      and found.problems.is_empty()
      and every name in found.files {
        any checks.check_file(_, checked_name, _, _) returned checked {
          checked_name == name
            and (is_dry_run or checked.layout.ranges.is_empty() or was_saved(folder, name))
        }
      }
  }

  // Once a save has been tried, no problem is a refusal.
  claim if file_changes.Snapshot.replace_if_unchanged called {
    succeeds and every problem in result.problems { not problem.is_refusal() }
  }

  // While the folder is open, a new one can't be given its inode.
  top = io.Folder.open_to_read(folder)
  origin = Origin { folder, first: file_details.metadata_of(top) }

  // A switch could make the listing fail, or be of the other folder.
  found = listing.list_files(folder, skip_paths) catch e {
    fail origin.unless_switched(:outside_a_save, e)
  }

  origin.fail_if_switched(:outside_a_save)

  var pending = List<Pending>(), problems = copy found.problems
  for at, name in found.files {
    invariant every file in pending {
      was_scanned(file.name, file.layout)
        and not file.layout.ranges.is_empty()
        and not skips.covers(skip_paths, file.name)
    }

    invariant if problems.is_empty() { found.problems.is_empty() and no_check_failed() }
    invariant if problems.is_empty() {
      every done in found.files[..at] {
        any checks.check_file(_, checked_name, _, _) returned checked {
          checked_name == done
            and (checked.layout.ranges.is_empty() or any file in pending { file.name == done })
        }
      }
    }

    match check(folder, name, values) {
      :passed(owners, layout) => if not layout.ranges.is_empty() {
        pending.push(Pending { name, owners, layout })
      }
      :failed(reasons) => problems.extend(reasons)
    }
  }

  // This covers the files' checks. After a switch, any problems are only its effects.
  origin.fail_if_switched(:outside_a_save)
  if not problems.is_empty() {
    return Outcome { problems: problems.sorted_by(each => system.raw_name_bytes(each.name)) }
  }

  if not is_dry_run {
    sync_folders(folder, found.files) catch e { fail origin.unless_switched(:outside_a_save, e) }
  }

  var lines = ""
  for at, file in pending {
    invariant is_dry_run or every done in pending[..at] { was_saved(folder, done.name) }

    if not is_dry_run and save(origin, top, file, values) is some(failure) {
      return Outcome { report: lines, problems: [failure] }
    }

    lines.add(report.of_stamps(file.name, file.layout.ranges, values))
  }

  stamp_count = pending.sum(file => file.layout.ranges.size)
  Outcome { report: lines + report.total(stamp_count, pending.size, found.files.size) }
}

fn path_of(folder: Path, name: Str) -> Path {
  folder.inside(name) else panic("a name from a listing is valid")
}

// A link that has taken the place of the file, or of a folder above it, could lead to another file.
fn fail_unless_regular(folder: Path, name: Str) {
  top = io.Folder.open_to_read(folder)
  stat = top.stat(name) else fail top.error(name, :missing)
  if stat.kind is not :file { fail top.error(name, :changed) }
}

type Verdict = passed(Owners, Layout) | failed(List<Problem>)

fn check(folder: Path, name: Str, values: Values) -> Verdict {
  claim match result {
    :passed(_, layout) => was_scanned(name, layout)
      and no_check_failed()
      and any checks.check_file(_, checked_name, _, _) returned checked {
        checked_name == name and checked.layout == layout
      }
    :failed(problems) => not problems.is_empty()
  }

  Checked { layout, rewrite } = check_alone(folder, name, values) catch failure {
    problem = match failure {
      Problem(problem) => problem
      io.Error(e) => Problem.of_file(name, e)
    }

    // A file that's known to have placeholders has to be writable too.
    if not implies_placeholders(problem.cause) { return :failed([problem]) }
    return :failed([problem] + write_problems(folder, name))
  }

  if layout.ranges.is_empty() { return :passed(rewrite.owners, layout) }
  problems = write_problems(folder, name)
  if problems.is_empty() { :passed(rewrite.owners, layout) } else { :failed(problems) }
}

// These are only found in a file that has placeholders. One that's open for writing isn't among
// them, even if it has been scanned, since what's in it isn't final.
fn implies_placeholders(cause: Cause) -> Bool {
  match cause {
    :too_long(..) | :uneven_gap(..) => true
    :zip_archive | :sqlite_database | :special_mode | :capabilities => true
    else => false
  }
}

fn check_alone(folder: Path, name: Str, values: Values) -> Checked {
  fail_unless_regular(folder, name)
  checks.check_file(folder, name, path_of(folder, name), values)
}

// A run on one file leaves this to its save. Where the system can't be asked, so does this one.
fn write_problems(folder: Path, name: Str) -> List<Problem> {
  var problems = List<Problem>()
  if FileInfo.check_access(path_of(folder, name), :write) is :failed(reason) {
    problems.push(Problem { name, cause: :unwritable(reason) })
  }

  parent = listing.parent_of(name)
  parent_path = if parent == "" { folder } else { path_of(folder, parent) }
  if FileInfo.check_access(parent_path, :write) is :failed(reason) {
    problems.push(Problem { name, cause: :folder_unwritable(reason) })
  }

  problems
}

// An interrupted run may have stamped a file without making that last through a power cut.
fn sync_folders(folder: Path, files: [Text]) {
  var synced = Set<Text>()
  for name in files {
    parent = listing.parent_of(name)
    if synced.has(parent) { continue }
    io.sync_parent(path_of(folder, name))
    synced.add(parent)
  }
}

// `top` is the open folder that FOLDER led to at first.
fn save(origin: Origin, top: io.Folder, file: Pending, values: Values) -> Problem? {
  claim if result is some(problem) {
    not problem.is_refusal()
  } else {
    was_saved(origin.folder, file.name)
  }

  name = file.name
  {
    // Nothing has been written yet, and a switch could make the file seem changed or missing.
    prepared = Save.prepare(check_again(origin.folder, file, values)) catch io.Error(e) {
      fail origin.unless_switched(:outside_a_save, e)
    }

    prepared.carry_out(origin, () => {
      file_details.metadata_in(top, name) else fail top.error(name, :missing)
    })
  } catch failure {
    return match failure {
      Problem(problem) => problem
      io.Error(e) => Problem.of_file(name, e)
    }
  }

  none
}

// Reads the file again, and fails unless it's as it was when it was checked.
fn check_again(folder: Path, file: Pending, values: Values) -> Rewrite {
  claim if succeeds {
    folder.inside(file.name) == result.path and result.fills(file.layout, values)
  }

  claim if fails Problem(problem) { not problem.is_refusal() }

  Pending { name, owners, layout } = file
  path = path_of(folder, name)
  fail_unless_regular(folder, name)
  seen = file_changes.snapshot(path)
  contents = seen.bytes else fail io.error(path, :missing)
  if not layout.is_for(contents) { fail io.error(path, :changed) }

  stamped = stamping.stamp(contents, layout, values) catch _ {
    panic("these values fitted these ranges when the file was checked")
  }

  checks.fail_unless_safe_to_save(name, path, contents)

  // A large file takes seconds to get this far, and the save would follow a link to a folder.
  fail_unless_regular(folder, name)
  Rewrite { name, path, owners, seen, stamped }
}

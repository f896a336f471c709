// Stamps every file below a folder. It checks them all, and only then saves any.
import file_changes
import io
import system
import unix { FileInfo }
import ./checks
import ./listing
import ./problem { Problem }
import ./report
import ./scanner { Layout }
import ./stamping { Values }

// What the run has to say on standard output, and on standard error.
pub data Outcome { report: Text = "", problems: List<Problem> = [] }

// A file that has placeholders, and passed its checks. Its contents aren't kept, so that memory
// doesn't grow with the folder's size.
data Pending { name: Text, layout: Layout }

pub fn stamp_folder(folder: Path, skip_paths: [Text], values: Values, is_dry_run: Bool) -> Outcome {
  found = listing.list_files(folder, skip_paths)
  var pending = List<Pending>(), problems = copy found.problems
  for name in found.files {
    match check(folder, name, values) {
      :passed(layout) => if not layout.ranges.is_empty() { pending.push(Pending { name, layout }) }
      :failed(reasons) => problems.extend(reasons)
    }
  }

  if not problems.is_empty() {
    return Outcome { problems: problems.sorted_by(each => system.raw_name_bytes(each.name)) }
  }

  if not is_dry_run { sync_folders(folder, found.files) }

  var lines = ""
  for file in pending {
    if not is_dry_run and save(folder, file, values) is some(failure) {
      return Outcome { report: lines, problems: [failure] }
    }

    lines.add(report.of_stamps(file.name, file.layout.ranges, values))
  }

  stamp_count = pending.sum(file => file.layout.ranges.size)
  Outcome { report: lines + report.total(stamp_count, pending.size, found.files.size) }
}

fn path_of(folder: Path, name: Str) -> Path {
  folder.inside(name) else panic("a name from a listing is valid")
}

// A link that has taken the place of the file, or of a folder above it, could lead to another file.
fn fail_unless_regular(folder: Path, name: Str) {
  top = io.Folder.open_to_read(folder)
  stat = top.stat(name) else fail top.error(name, :missing)
  if stat.kind is not :file { fail top.error(name, :changed) }
}

type Verdict = passed(Layout) | failed(List<Problem>)

fn check(folder: Path, name: Str, values: Values) -> Verdict {
  layout = check_alone(folder, name, values) catch failure {
    // The first two are failures of a file that has placeholders, so it has to be writable too.
    return :failed(match failure {
      stamping.TooLong(e) =>
        [Problem.too_long(name, e.range, values)] + write_problems(folder, name)
      checks.Loss(loss) => [Problem { name, reason: loss.message }] + write_problems(folder, name)
      scanner.ScanError(e) => [Problem.of_scan(name, e)]
      io.Error(e) => [Problem.of_io(name, e)]
    })
  }

  if layout.ranges.is_empty() { return :passed(layout) }
  problems = write_problems(folder, name)
  if problems.is_empty() { :passed(layout) } else { :failed(problems) }
}

fn check_alone(folder: Path, name: Str, values: Values) -> Layout {
  fail_unless_regular(folder, name)
  checks.check_file(folder, name, path_of(folder, name), values).layout
}

// A run on one file leaves this to its save. Where the system can't be asked, so does this one.
fn write_problems(folder: Path, name: Str) -> List<Problem> {
  var problems = List<Problem>()
  if FileInfo.check_access(path_of(folder, name), :write) is :failed(reason) {
    problems.push(Problem { name, reason: "it can't be written: {reason}" })
  }

  parent = listing.parent_of(name)
  parent_path = if parent == "" { folder } else { path_of(folder, parent) }
  if FileInfo.check_access(parent_path, :write) is :failed(reason) {
    problems.push(Problem { name, reason: "its folder can't be written: {reason}" })
  }

  problems
}

// An interrupted run may have stamped a file without making that last through a power cut.
fn sync_folders(folder: Path, files: [Text]) {
  var synced = Set<Text>()
  for name in files {
    parent = listing.parent_of(name)
    if synced.has(parent) { continue }
    io.sync_parent(path_of(folder, name))
    synced.add(parent)
  }
}

fn save(folder: Path, file: Pending, values: Values) -> Problem? {
  name = file.name
  save_if_unchanged(folder, name, file.layout, values) catch failure {
    return match failure {
      stamping.TooLong(_) => panic("these values fitted these ranges when the file was checked")
      checks.Loss(loss) => Problem { name, reason: loss.message }
      io.Error(e) => Problem.of_io(name, e)
    }
  }

  none
}

fn save_if_unchanged(folder: Path, name: Str, layout: Layout, values: Values) {
  path = path_of(folder, name)
  fail_unless_regular(folder, name)
  seen = file_changes.snapshot(path)
  contents = seen.bytes else fail io.error(path, :missing)
  if not layout.is_for(contents) { fail io.error(path, :changed) }

  stamped = stamping.stamp(contents, layout, values)
  if checks.loss_from_saving(path) is some(loss) { fail loss }

  // A large file takes seconds to get this far, and the save would follow a link to a folder.
  fail_unless_regular(folder, name)
  seen.replace_if_unchanged(path, stamped)
}

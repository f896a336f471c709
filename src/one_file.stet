// Stamps the one FILE on the command line.
import file_changes
import file_details
import io
import unix { Metadata }
import ./checks { Checked }
import ./command_line { Options }
import ./metadata { metadata_at }
import ./origin { Origin }
import ./output { Outcome }
import ./problem { Problem }
import ./promises
import ./report
import ./saving { Save }
import ./scanner

// `name` is FILE.
pub fn stamp_file(options: Options, name: Str) -> Outcome fails Problem {
  lines = check_and_save(options, name) catch io.Error(e) {
    fail problem_of(options.folder.path(), name, e)
  }

  Outcome { report: lines }
}

// Returns the report.
fn check_and_save(options: Options, name: Str) -> Text {
  claim if succeeds {
    promises.is_finished(options) and promises.is_report(options, name, result.bytes)
  }

  claim if fails Problem(problem) and problem.is_refusal() {
    file_changes.Snapshot.replace_if_unchanged never called
  }

  claim if last scanner.find_stamps returned layout {
    (fails Problem(problem) and problem.is_refusal()) == promises.has_misfit(options, layout)
  }

  folder = options.folder.path()
  values = options.values()

  // FILE may lead out of FOLDER, or through a folder that this user can't enter.
  path = file_details.resolve_inside(folder, name, :follow) catch io.Error { reason: :denied, .. } {
    fail Problem { name, cause: :unreachable(options.folder.text()) }
  }

  // FOLDER needn't be readable, so it can only be looked up, and not held open.
  origin = Origin { folder, first: metadata_at(folder) }

  // After a switch, the scanner's sandbox denies it the files of the other folder.
  checked = checks.check_file(folder, name, path, values) catch Problem(problem) {
    is_from_scan = problem.cause is :bad_range | :scan_failed(_)
    fail if is_from_scan { origin.unless_switched(:outside_a_save, problem) } else { problem }
  }

  Checked { layout, rewrite } = take checked
  if not options.dry_run {
    if layout.ranges.is_empty() {
      // An interrupted run may have stamped the file without making that last through a power cut.
      io.sync_parent(path)
    } else {
      Save.prepare(rewrite).carry_out(origin, () => find_saved(origin, name, path))
    }
  }

  report.of_stamps(name, layout.ranges, values)
}

// What `path` leads to is only the first folder's file if there has still been no switch.
fn find_saved(origin: Origin, name: Str, path: Path) -> Metadata {
  saved = metadata_at(path)
  origin.fail_if_switched(:saving(name))
  saved
}

// An error has the path that FILE led to, or only FOLDER's if it led nowhere. Where that hides a
// mistake in FILE, this names FILE instead.
fn problem_of(folder: Path, name: Str, error: io.Error) -> Problem {
  claim not result.is_refusal()

  is_mistake = error.reason is :missing | :not_folder | :is_folder | :not_file | :invalid
  has_name = error.path != folder.display() and error.path.ends_with("/{name}")
  if is_mistake and not has_name and is_folder(folder) {
    Problem.of_file(name, error)
  } else {
    Problem.of_path(error)
  }
}

fn is_folder(path: Path) -> Bool {
  stat = io.stat(path) catch _ { return false }
  stat?.kind == :folder
}

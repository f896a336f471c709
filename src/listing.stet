// Finds the files that --all stamps.
import file_trees
import io
import system
import ./problem { Problem }
import ./skips

// The files' names are relative to the folder, and in the report's order.
pub data Listing { files: List<Text>, problems: List<Problem> }

// A subfolder that can't be listed is a problem. If `folder` itself can't, this fails. If any of
// `skip_paths` is a mistake, those are the only problems, and there are no files.
pub fn list_files(folder: Path, skip_paths: [Text] = []) -> Listing {
  claim if succeeds {
    every name in result.files { not skips.covers(skip_paths, name) }
  }

  skipped = skip_paths.map(path => skips.name_of(path))
  var problems = List<Problem>()
  entries = io.walk(
    folder,
    name => not skips.leave_out(skipped, name),
    (name, error) => problems.push(Problem.of_file(name, error)),
  )

  not_entered = skipped + problems.map(problem => problem.name)
  mistakes = skip_mistakes(folder, skip_paths, entries, not_entered)
  if not mistakes.is_empty() { return Listing { files: [], problems: mistakes } }

  var files = List<Text>()
  for entry in entries {
    if entry.stat.kind is not :file or is_left_by_a_save(entry.name) { continue }
    if not skips.leave_out(skipped, entry.name) { files.push(entry.name) }
  }

  // As text, a byte that isn't UTF-8 would come after every character.
  files.sort_by(name => system.raw_name_bytes(name))
  Listing { files, problems }
}

fn skip_mistakes(
  folder: Path,
  skip_paths: [Text],
  entries: [io.WalkEntry],
  not_entered: [Text],
) -> List<Problem> {
  top = io.Folder.open_to_read(folder)
  var mistakes = List<Problem>()
  for path in skip_paths {
    // A disk that ignores case finds DOC, but that wouldn't leave out the doc in its listing.
    name = skips.name_of(path)
    is_misspelled = not entries.any(entry => entry.name == name)
      and not not_entered.any(above => skips.is_below(name, above))

    if skips.mistake_in(top, path) is some(cause) {
      mistakes.push(Problem { name: "--skip {path}", cause })
    } else if is_misspelled {
      mistakes.push(Problem { name: "--skip {path}", cause: :skip_names_nothing })
    }
  }

  mistakes
}

// Returns the folder that holds `name`, which is "" for the top one.
pub fn parent_of(name: Str) -> Str {
  if name.has('/') { name.cut_last('/').0 } else { "" }
}

// `is_unfinished` also knows names that this command never makes, and those are the user's files.
fn is_left_by_a_save(name: Str) -> Bool {
  (before, after) = name.cut_last('/')
  name.ends_with(".saving~") and file_trees.is_unfinished((after else before).bytes)
}

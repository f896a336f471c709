// Finds the files that --all stamps.
import file_trees
import io
import system
import ./problem { Problem }

// The files' names are relative to the folder, and in the report's order.
pub data Listing { files: List<Text>, problems: List<Problem> }

// A subfolder that can't be listed is a problem. If `folder` itself can't, this fails.
pub fn list_files(folder: Path) -> Listing {
  var problems = List<Problem>()
  entries = io.walk(folder, _ => true, (name, error) => problems.push(Problem.of_io(name, error)))

  var files = List<Text>()
  for entry in entries {
    if entry.stat.kind is :file and not is_left_by_a_save(entry.name) { files.push(entry.name) }
  }

  // As text, a byte that isn't UTF-8 would come after every character.
  files.sort_by(name => system.raw_name_bytes(name))
  Listing { files, problems }
}

// Returns the folder that holds `name`, which is "" for the top one.
pub fn parent_of(name: Str) -> Str {
  if name.has('/') { name.cut_last('/').0 } else { "" }
}

// `is_unfinished` also knows names that this command never makes, and those are the user's files.
fn is_left_by_a_save(name: Str) -> Bool {
  (before, after) = name.cut_last('/')
  name.ends_with(".saving~") and file_trees.is_unfinished((after else before).bytes)
}

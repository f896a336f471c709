// Puts a stamped file in the old one's place, and then checks that it went to the right folder and
// undid no chmod or chown.
import file_changes
import file_details
import io
import unix { Metadata }
import ./metadata { Owners }
import ./origin { Origin }
import ./problem { Problem }

// `path` is where `name` leads in FOLDER, and `owners` are those that the file had when it was
// checked.
pub fn save(
  origin: Origin,
  name: Str,
  path: Path,
  seen: file_changes.Snapshot,
  stamped: [u8],
  owners: Owners,
) {
  // A save copies the permissions when it begins, and has no check of them. The old file stays
  // open, since that's the only way to see what they were at the instant that it was replaced.
  old_file = file_details.open_regular_file(path)
  at_start = file_details.metadata_of(old_file)
  origin.fail_if_switched()

  saved = origin.watch(saving: name, () => {
    seen.replace_if_unchanged(path, stamped)
    origin.find_saved(name, path)
  })

  // If the old file is still there, the save followed a switch, even if that has been reversed.
  if saved.is_same_file(at_start) { fail origin.switched(saving: name) }

  at_end = file_details.metadata_of(old_file)
  if loses_a_change([owners, Owners.of(at_start)], at_end, saved) {
    fail Problem { name, cause: :permissions_undone }
  }
}

// A save by a user who isn't root may give the file other owners. That only loses a change if the
// file it replaced had different ones earlier in the run.
fn loses_a_change(earlier: [Owners], replaced: Metadata, saved: Metadata) -> Bool {
  latest = Owners.of(replaced)
  saved.mode != replaced.mode
    or (Owners.of(saved) != latest and earlier.any(owners => owners != latest))
}

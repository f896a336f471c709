// Puts a stamped file in the old one's place, and notices a chmod or a chown that this undoes.
import file_changes
import file_details
import io
import unix { Metadata }
import ./checks { Loss, Owners }

// `owners` are those that the file had when it was checked.
pub fn save(path: Path, seen: file_changes.Snapshot, stamped: [u8], owners: Owners) {
  // A save copies the permissions when it begins, and has no check of them. The old file stays
  // open, since that's the only way to see what they were at the instant that it was replaced.
  old_file = file_details.open_regular_file(path)
  at_start = file_details.metadata_of(old_file)
  seen.replace_if_unchanged(path, stamped)

  at_end = file_details.metadata_of(old_file)
  saved = checks.metadata_at(path)
  if loses_a_change([owners, Owners.of(at_start)], at_end, saved) { fail Loss.new_permissions }
}

// A save by a user who isn't root may give the file other owners. That only loses a change if the
// file it replaced had different ones earlier in the run.
fn loses_a_change(earlier: [Owners], replaced: Metadata, saved: Metadata) -> Bool {
  latest = Owners.of(replaced)
  saved.mode != replaced.mode
    or (Owners.of(saved) != latest and earlier.any(owners => owners != latest))
}

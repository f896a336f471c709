// Puts a stamped file in the old one's place, and then checks that it went to the right folder and
// undid no chmod or chown.
import file_changes
import file_details
import io
import unix { Metadata }
import ./checks { Rewrite }
import ./metadata { Owners }
import ./origin { Origin }
import ./problem { Problem }

// A save copies the permissions when it begins, and has no check of them. So the old file stays
// open, since that's the only way to see what they were at the instant that it was replaced.
pub type Save { rewrite: Rewrite, old_file: io.File, at_start: Metadata }

// Opens the old file, and changes nothing.
pub fn Save.prepare(take rewrite: Rewrite) -> Save {
  claim if succeeds { identical(result.rewrite, old rewrite) }

  old_file = file_details.open_regular_file(rewrite.path)
  at_start = file_details.metadata_of(old_file)
  Save { rewrite, old_file, at_start }
}

// `find_saved` is called after the save. It has to look the file up in the folder that the run
// began in, or else fail.
pub fn Save.carry_out(self, origin: Origin, find_saved: fn() -> Metadata fails io.Error | Problem) {
  claim if succeeds {
    any file_changes.Snapshot.replace_if_unchanged(_, saved_path, _, _) returned _ {
      saved_path == @rewrite.path
    }
  }

  claim if fails Problem(problem) { not problem.is_refusal() }

  Rewrite { name, path, owners, seen, stamped } = @rewrite

  // This is the last moment at which a switch can stop the save.
  origin.fail_if_switched(:outside_a_save)
  saved = {
    seen.replace_if_unchanged(path, stamped)
    find_saved()
  } catch io.Error(e) {
    fail origin.unless_switched(:saving(name), e)
  }

  // If the old file is still there, the save followed a switch, even if that has been reversed.
  if saved.is_same_file(@at_start) { fail origin.switch_problem(:saving(name)) }

  at_end = file_details.metadata_of(@old_file)
  if loses_a_change([owners, Owners.of(@at_start)], at_end, saved) {
    fail Problem { name, cause: :permissions_undone }
  }
}

// A save by a user who isn't root may give the file other owners. That only loses a change if the
// file it replaced had different ones earlier in the run.
fn loses_a_change(earlier: [Owners], replaced: Metadata, saved: Metadata) -> Bool {
  latest = Owners.of(replaced)
  saved.mode != replaced.mode
    or (Owners.of(saved) != latest and earlier.any(owners => owners != latest))
}

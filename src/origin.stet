// The folder that FOLDER led to when the run began. Files are read and saved by their paths, which
// would lead to another release if a link were switched, or the folder were renamed and replaced.
import file_details
import io
import unix { Metadata }
import ./metadata { metadata_at }
import ./problem { Cause, Problem }

pub type Origin { folder: Path, first: Metadata, top: io.Folder? }

// For --all. While the folder is open, a new one can't be given its inode.
pub fn Origin.open(folder: Path) -> Origin {
  top = io.Folder.open_to_read(folder)
  Origin { folder, first: file_details.metadata_of(top), top }
}

// For one FILE, whose FOLDER needn't be readable, and so can't be opened.
pub fn Origin.look_up(folder: Path) -> Origin {
  Origin { folder, first: metadata_at(folder), top: none }
}

// `saving` names the file, if its save may have reached the other folder.
pub fn Origin.switched(self, saving: Str?) -> Problem {
  cause: Cause = if saving is some(name) { :switched_while_saving(name) } else { :switched }
  Problem { name: @folder.display(), cause }
}

pub fn Origin.fail_if_switched(self, saving: Str? = none) {
  is_same = file_details.metadata(@folder, follow: true) is some(now) and now.is_same_file(@first)
  if not is_same { fail @switched(saving) }
}

// Calls `work`. If that meets a file error after a switch, the switch is reported in its place.
pub fn Origin.watch<T: Owned, E>(
  self,
  saving: Str? = none,
  work: fn() -> T fails E | io.Error | Problem,
) -> T {
  work() catch io.Error(e) {
    @fail_if_switched(saving)
    fail e
  }
}

// Looks in this folder at the file that has just been saved. `path` is where `name` led.
pub fn Origin.find_saved(self, name: Str, path: Path) -> Metadata {
  if @top is some(top) {
    return file_details.metadata_in(top, name) else fail top.error(name, :missing)
  }

  saved = metadata_at(path)
  @fail_if_switched(saving: name)
  saved
}

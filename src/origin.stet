// The folder that FOLDER led to when the run began. Files are read and saved by their paths, which
// would lead to another release if a link were switched, or the folder were renamed and replaced.
import file_details
import unix { Metadata }
import ./problem { Problem }

// `first` is what `folder` led to.
pub data Origin { folder: Path, first: Metadata }

// The part of the run that a check covers. Outside a save, a switch has changed nothing. During a
// file's save, it may have sent the stamps to that file's twin in the other folder.
pub type Stage = outside_a_save | saving(name: Text)

pub fn Origin.switch_problem(self, stage: Stage) -> Problem {
  match stage {
    :outside_a_save => Problem { name: @folder.display(), cause: :switched }
    :saving(name) => Problem { name: @folder.display(), cause: :switched_while_saving(name) }
  }
}

pub fn Origin.fail_if_switched(self, stage: Stage) {
  is_same = file_details.metadata(@folder, follow: true) is some(now) and now.is_same_file(@first)
  if not is_same { fail @switch_problem(stage) }
}

// Returns a failure that a switch could have caused. If there has been one, it fails with that.
pub fn Origin.unless_switched<T: Owned>(self, stage: Stage, take failure: T) -> T {
  @fail_if_switched(stage)
  failure
}

// What can go wrong in a run, with its words and its exit code. Nothing here prints. A wrong
// command line never starts a run. The cli library reports it, with exit code 2 and the words that
// it or command_line.stet has.
import io
import system { FsError }
import ./report
import ./scanner { Range }
import ./stamping { Values }

// `name` is what's at fault, such as a file, FOLDER or a --skip.
pub data Problem { name: Text, cause: Cause }

pub type Cause =
  // The file is refused.
  | too_long(Range, Values)
  | uneven_gap(Range, Values)
  | bad_range
  // It isn't safe to stamp.
  | zip_archive
  | sqlite_database
  | special_mode
  | capabilities
  | open_for_writing
  // It can't be reached, read, scanned or written.
  | unreachable(folder: Text)
  | file_error(FsError)
  | path_error(io.Error)
  | scan_failed(reason: Text)
  | unwritable(FsError)
  | folder_unwritable(FsError)
  // Someone changed FOLDER during the run, or a file's permissions in a way that its save undid.
  | switched
  | switched_while_saving(file: Text)
  | permissions_undone
  // A --skip is wrong.
  | skip_is_absolute
  | skip_has_parent_part
  | skip_names_nothing
  | skip_is_link
  | skip_goes_through_link
  // Standard output can't be written.
  | partial_report_lost(io.Error)
  | report_lost(io.Error)

// Returns the exit code and the words.
table explain(cause: Cause) -> (u8, Text) {
  :too_long(range, values)     => (1, "refused: {too_long(range, values)}")
  :uneven_gap(range, values)   => (1, "refused: {uneven_gap(range, values)}")
  :bad_range                   => (1, "refused: {bad_range}")
  :zip_archive                 => (2, "it's a zip archive, which a stamp would corrupt")
  :sqlite_database             => (2, "it's an SQLite database, which a stamp would corrupt")
  :special_mode                => (2, "saving it would drop its setuid, setgid or sticky bit")
  :capabilities                => (2, "saving it would drop its capabilities")
  :open_for_writing            => (2, "a program still has it open for writing")
  :unreachable(folder)         => (2, "it's outside {folder}, or access is denied")
  :file_error(reason)          => (2, "{reason}")
  :path_error(error)           => (2, error.unquoted())
  :scan_failed(reason)         => (2, "the scan failed: {reason}")
  :unwritable(reason)          => (2, "it can't be written: {reason}")
  :folder_unwritable(reason)   => (2, "its folder can't be written: {reason}")
  :switched                    => (2, "FOLDER changed during the run")
  :switched_while_saving(file) => (2, switched_while_saving(file))
  :permissions_undone          => (2, permissions_undone)
  :skip_is_absolute            => (2, "it has to be relative to FOLDER")
  :skip_has_parent_part        => (2, "it can't have a .. part")
  :skip_names_nothing          => (2, "it names nothing below FOLDER")
  :skip_is_link                => (2, "it's a link")
  :skip_goes_through_link      => (2, "it goes through a link")
  :partial_report_lost(error)  => (2, "the report of the files that were saved was lost: {error}")
  :report_lost(error)          => (3, "the run succeeded, but its report was lost: {error}")
}

fn too_long(range: Range, values: Values) -> Text {
  size = values.for_kind(range.kind).size
  "the {range.kind} has {size} bytes, but its placeholder at byte {range.start} has {range.length}"
}

fn uneven_gap(range: Range, values: Values) -> Text {
  gap = report.counted(values.gap_in(range), "byte")
  "the {range.kind} leaves {gap} of its placeholder at byte {range.start}, "
    + "which isn't a multiple of the {values.pad.size} in the --pad character"
}

const bad_range = "the scanner's ranges overlap, overrun the file or are out of order"

fn switched_while_saving(file: Str) -> Text {
  "FOLDER changed while {file} was being saved, so that may be stamped in either folder"
}

const permissions_undone =
  "its permissions changed during the run, so set them again on the stamped file"

// A file error, under the name that the user knows the file by.
pub fn Problem.of_file(name: Str, error: io.Error) -> Problem {
  Problem { name, cause: :file_error(error.reason) }
}

// A file error, under the path that the error itself has.
pub fn Problem.of_path(error: io.Error) -> Problem {
  Problem { name: error.path, cause: :path_error(error) }
}

// Which problems have exit code 1, for the claims. It's proved to agree with the table.
pub spec fn Problem.is_refusal(self) -> Bool {
  @cause is :too_long(..) | :uneven_gap(..) | :bad_range
}

pub fn Problem.exit_code(self) -> u8 {
  claim (result == 1) == @is_refusal()
  claim if @cause is :report_lost(_) { result == 3 }

  explain(@cause).0
}

pub fn Problem.message(self) -> LogLine {
  words = system.unquoted_line(explain(@cause).1)

  // A path error's words already begin with its path.
  if @cause is :path_error(_) { words } else { "{system.unquoted_line(@name)}: {words}" }
}

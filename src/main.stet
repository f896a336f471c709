// stamp [OPTIONS] --version VERSION --date DATE --commit COMMIT FOLDER FILE
// stamp [OPTIONS] --version VERSION --date DATE --commit COMMIT --all [--skip PATH]... FOLDER
//
// Fills in the placeholders of one generated file, or of a whole folder, and prints what it
// changed.
import cli
import file_changes
import io
import ./command_line { Options }
import ./one_file
import ./output { Outcome }
import ./problem { Problem }
import ./promises { has_no_options }
import ./scanner
import ./whole_folder

fn main() -> u8 {
  claim if result == 0 or result == 3 { has_no_options() or promises.finished_one_file() }
  claim if result == 0 or result == 3 { has_no_options() or promises.finished_whole_folder(result) }
  claim if result == 0 { has_no_options() or promises.printed_file_report() }
  claim promises.refuses_just_misfits(result)

  // A file that's refused is untouched, and so is the rest of its folder.
  claim if result == 1 { file_changes.Snapshot.replace_if_unchanged never called }

  options = cli.read<Options>("stamp") catch e { return cli.report(e) }
  if options.mistake() is some(mistake) { return cli.report(cli.invalid("stamp", mistake)) }

  outcome = run(options) catch problem { Outcome { problems: [problem] } }
  output.print_outcome(outcome, options.file else options.folder.path().display(), options.dry_run)
}

fn run(options: Options) -> Outcome fails Problem {
  if options.file is some(name) { return one_file.stamp_file(options, name) }

  folder = options.folder.path()
  values = options.values()
  whole_folder.stamp_folder(folder, options.skip, values, options.dry_run) catch io.Error(e) {
    fail Problem.of_path(e)
  }
}

// The claims below cover every call that `main` leads to, which they can only do from this file.

// The command has only one way to change a file.
claim never uses files except [
  files.read,
  io.sync_parent,
  file_changes.Snapshot.replace_if_unchanged,
]

claim before file_changes.Snapshot.replace_if_unchanged(seen, path, saved, _) {
  promises.is_requested_save(seen, path, saved)
}

// It never saves over what begins as a zip archive or an SQLite database does.
claim before file_changes.Snapshot.replace_if_unchanged(seen, _, _, _) {
  seen.bytes is some(contents)
    and not contents.starts_with([0x50, 0x4b, 0x03, 0x04])
    and not contents.starts_with("SQLite format 3\0")
}

claim before scanner.Scanner.scan(granted, name, size, digest) {
  promises.is_requested_scan(granted, name, size, digest)
}

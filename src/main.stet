// stamp [OPTIONS] --version VERSION --date DATE --commit COMMIT FOLDER FILE
// stamp [OPTIONS] --version VERSION --date DATE --commit COMMIT --all [--skip PATH]... FOLDER
//
// Fills in the placeholders of one generated file, or of a whole folder, and prints what it
// changed.
import cli
import file_changes
import file_details
import grants
import io
import sha256
import system
import ./command_line { Options }
import ./one_file
import ./output { Outcome }
import ./problem { Problem }
import ./report
import ./scanner
import ./skips
import ./stamping { Values }
import ./whole_folder

// The command has only one way to change a file.
claim never uses files except [
  files.read,
  io.sync_parent,
  file_changes.Snapshot.replace_if_unchanged,
]

// It saves only over a file that it was asked to stamp, as it read that file, and only with the
// ranges that the scanner gave for those contents, once they've passed their check. They then hold
// the values and the padding from the command line, and nothing else has changed. A file with no
// placeholders isn't rewritten.
claim before file_changes.Snapshot.replace_if_unchanged(seen, path, saved, _) {
  (any file_changes.snapshot(read_path, _) returned snapshot {
    read_path == path and snapshot.bytes == seen.bytes
  })
    and seen.bytes is some(contents)
    and any cli.read<Options>(_, _, _, _, _) returned options {
      not options.dry_run and any scanner.find_stamps(_, name, _) returned layout {
        is_named(path, name, options)
          and scanner.gave(name, layout)
          and layout.size == contents.size
          and layout.digest == sha256.sha256_of(contents)
          and not layout.ranges.is_empty()
          and stamping.same_outside(contents, saved, layout.ranges)
          and every range in layout.ranges {
            stamping.holds(saved, range, requested(options, range.kind), requested_pad(options))
          }
      }
    }
}

// It never saves over what begins as a zip archive or an SQLite database does.
claim before file_changes.Snapshot.replace_if_unchanged(seen, _, _, _) {
  seen.bytes is some(contents)
    and not contents.starts_with([0x50, 0x4b, 0x03, 0x04])
    and not contents.starts_with("SQLite format 3\0")
}

// The scanner is asked about the folder on the command line and a file that's to be stamped, and is
// given the size and the digest of what the command read from that file. For one FILE, it's asked
// once.
claim before scanner.Scanner.scan(granted, name, size, digest) {
  any cli.read<Options>(_, _, _, _, _) returned options {
    (options.all or not scanner.Scanner.scan called)
      and identical(granted, grants.readable(options.folder.path()))
      and any file_changes.snapshot(path, _) returned snapshot {
        is_named(path, name, options)
          and snapshot.bytes is some(contents)
          and size == contents.size
          and digest == sha256.sha256_of(contents)
      }
  }
}

// `name` is FILE, and the path is where that leads in FOLDER. With --all, it's any name below
// FOLDER that isn't skipped.
spec fn is_named(path: Path, name: Str, options: Options) -> Bool {
  if options.all {
    options.folder.path().inside(name) == path and not skips.covers(options.skip, name)
  } else {
    name == options.file and any file_details.resolve_inside(folder, text, _) returned resolved {
      folder == options.folder.path() and text == name and resolved == path
    }
  }
}

// What the user asked to have in a placeholder. It shares no code with the command.
spec fn requested(options: Options, kind: scanner.Kind) -> [u8] {
  match kind {
    :version => options.version.bytes
    :date => "{options.date}".bytes
    :commit => options.commit.bytes
  }
}

// What the user asked to have repeated after each value.
spec fn requested_pad(options: Options) -> [u8] {
  match options.pad {
    none => [' ']
    some(choice) => if choice == "nul" { [0] } else { system.raw_name_bytes(choice) }
  }
}

// The command line was wrong, or asked for help.
spec fn has_no_options() -> Bool { cli.read<Options>(_, _, _, _, _) failed _ }

fn main() -> u8 {
  // Apart from --help, a run on one FILE succeeds only after a scan. A real run has then saved its
  // stamps.
  claim if result == 0 or result == 3 {
    has_no_options() or any cli.read<Options>(_, _, _, _, _) returned options {
      options.all
        or (last scanner.find_stamps returned layout
          and (options.dry_run
            or layout.ranges.is_empty()
            or file_changes.Snapshot.replace_if_unchanged returned _))
    }
  }

  // With --all, a run succeeds only if `stamp_folder` met no problem, and then prints its report.
  claim if result == 0 or result == 3 {
    has_no_options() or any cli.read<Options>(_, _, _, _, _) returned options {
      not options.all
        or any whole_folder.stamp_folder(folder, skip_paths, _, is_dry_run) returned outcome {
          folder == options.folder.path()
            and skip_paths == options.skip
            and is_dry_run == options.dry_run
            and outcome.problems.is_empty()
            and (result == 3 or io.printed() == outcome.report.bytes)
        }
    }
  }

  // A file that's refused is untouched, and so is the rest of its folder.
  claim if result == 1 { file_changes.Snapshot.replace_if_unchanged never called }

  // Good ranges are refused just when a value is too long for one of them, or leaves a gap that
  // whole pads can't fill, even in a dry run.
  claim if last cli.read<Options>(_, _, _, _, _) returned options
      and not options.all
      and last scanner.find_stamps returned layout {
    (result == 1) == any range in layout.ranges {
      requested(options, range.kind).size > range.length
        or (range.length - requested(options, range.kind).size) % requested_pad(options).size != 0
    }
  }

  // The report depends on the file's name, the ranges and the values, and not on --dry-run
  // or --pad.
  claim if result == 0 {
    has_no_options() or any cli.read<Options>(_, _, _, _, _) returned options {
      options.all
        or (options.file is some(name)
          and last scanner.find_stamps returned layout
          and io.printed()
            == report.of_stamps(name, layout.ranges, Values {
              version: options.version,
              date: "{options.date}",
              commit: options.commit,
              pad: [' '],
            }).bytes)
    }
  }

  options = cli.read<Options>("stamp") catch e { return cli.report(e) }
  if options.mistake() is some(mistake) { return cli.report(cli.invalid("stamp", mistake)) }

  outcome = run(options) catch problem { return output.print_problem(problem) }
  output.print_outcome(outcome, options.file else options.folder.path().display(), options.dry_run)
}

fn run(options: Options) -> Outcome fails Problem {
  if options.file is some(name) { return one_file.stamp_file(options, name) }

  folder = options.folder.path()
  whole_folder.stamp_folder(
    folder,
    options.skip,
    options.values(),
    options.dry_run,
  ) catch io.Error(e) {
    fail Problem.of_path(e)
  }
}

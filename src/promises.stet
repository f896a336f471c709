// Spells out the claims that main.stet makes about the whole command. It's only for the prover, and
// stays apart from the code that it checks, so that one slip can't change both.
import cli
import file_changes
import file_details
import grants
import io
import sha256
import system
import ./command_line { Options }
import ./report
import ./scanner
import ./skips
import ./stamping { Values }
import ./whole_folder

// The command saves only over a file that it was asked to stamp, as it read that file, and only
// with the ranges that the scanner gave for those contents, once they've passed their check. They
// then hold the values and the padding from the command line, and nothing else has changed. A file
// with no placeholders isn't rewritten.
pub spec fn is_requested_save(seen: file_changes.Snapshot, path: Path, saved: [u8]) -> Bool {
  (any file_changes.snapshot(read_path, _) returned snapshot {
    read_path == path and snapshot.bytes == seen.bytes
  })
    and seen.bytes is some(contents)
    and any cli.read<Options>(_, _, _, _, _) returned options {
      not options.dry_run and any scanner.find_stamps(_, name, _) returned layout {
        is_named(path, name, options)
          and scanner.gave(name, layout)
          and layout.size == contents.size
          and layout.digest == sha256.sha256_of(contents)
          and not layout.ranges.is_empty()
          and stamping.same_outside(contents, saved, layout.ranges)
          and every range in layout.ranges {
            stamping.holds(saved, range, requested(options, range.kind), requested_pad(options))
          }
      }
    }
}

// The scanner is asked about the folder on the command line and a file that's to be stamped, and is
// given the size and the digest of what the command read from that file. For one FILE, it's asked
// once.
pub spec fn is_requested_scan(
  granted: grants.Readable,
  name: Str,
  size: Size,
  digest: scanner.Digest,
) -> Bool {
  any cli.read<Options>(_, _, _, _, _) returned options {
    (options.all or not scanner.Scanner.scan called)
      and identical(granted, grants.readable(options.folder.path()))
      and any file_changes.snapshot(path, _) returned snapshot {
        is_named(path, name, options)
          and snapshot.bytes is some(contents)
          and size == contents.size
          and digest == sha256.sha256_of(contents)
      }
  }
}

// `name` is FILE, and the path is where that leads in FOLDER. With --all, it's any name below
// FOLDER that isn't skipped.
spec fn is_named(path: Path, name: Str, options: Options) -> Bool {
  if options.all {
    options.folder.path().inside(name) == path and not skips.covers(options.skip, name)
  } else {
    name == options.file and any file_details.resolve_inside(folder, text, _) returned resolved {
      folder == options.folder.path() and text == name and resolved == path
    }
  }
}

// What the user asked to have in a placeholder. It shares no code with the command.
spec fn requested(options: Options, kind: scanner.Kind) -> [u8] {
  match kind {
    :version => options.version.bytes
    :date => "{options.date}".bytes
    :commit => options.commit.bytes
  }
}

// What the user asked to have repeated after each value.
spec fn requested_pad(options: Options) -> [u8] {
  match options.pad {
    none => [' ']
    some(choice) => if choice == "nul" { [0] } else { system.raw_name_bytes(choice) }
  }
}

// The command line was wrong, or asked for help.
pub spec fn has_no_options() -> Bool { cli.read<Options>(_, _, _, _, _) failed _ }

// A run on one FILE succeeds only after a scan. A real run has then saved its stamps.
pub spec fn finished_one_file() -> Bool {
  any cli.read<Options>(_, _, _, _, _) returned options { options.all or is_finished(options) }
}

pub spec fn is_finished(options: Options) -> Bool {
  last scanner.find_stamps returned layout
    and (options.dry_run
      or layout.ranges.is_empty()
      or file_changes.Snapshot.replace_if_unchanged returned _)
}

// With --all, a run succeeds only if `stamp_folder` met no problem, and then prints its report.
pub spec fn finished_whole_folder(exit_code: u8) -> Bool {
  any cli.read<Options>(_, _, _, _, _) returned options {
    not options.all
      or any whole_folder.stamp_folder(folder, skip_paths, _, is_dry_run) returned outcome {
        folder == options.folder.path()
          and skip_paths == options.skip
          and is_dry_run == options.dry_run
          and outcome.problems.is_empty()
          and (exit_code == 3 or io.printed() == outcome.report.bytes)
      }
  }
}

// The report depends on the file's name, the ranges and the values, and not on --dry-run or --pad.
pub spec fn printed_file_report() -> Bool {
  any cli.read<Options>(_, _, _, _, _) returned options {
    options.all
      or (options.file is some(name)
        and io.printed() is some(printed)
        and is_report(options, name, printed))
  }
}

pub spec fn is_report(options: Options, name: Str, text: [u8]) -> Bool {
  last scanner.find_stamps returned layout
    and text
      == report.of_stamps(name, layout.ranges, Values {
        version: options.version,
        date: "{options.date}",
        commit: options.commit,
        pad: [' '],
      }).bytes
}

// On one FILE, good ranges are refused just when a value doesn't fit, even in a dry run.
pub spec fn refuses_just_misfits(exit_code: u8) -> Bool {
  if last cli.read<Options>(_, _, _, _, _) returned options
      and not options.all
      and last scanner.find_stamps returned layout {
    (exit_code == 1) == has_misfit(options, layout)
  }
}

// A value is too long for one of the ranges, or leaves a gap that whole pads can't fill.
pub spec fn has_misfit(options: Options, layout: scanner.Layout) -> Bool {
  any range in layout.ranges {
    requested(options, range.kind).size > range.length
      or (range.length - requested(options, range.kind).size) % requested_pad(options).size != 0
  }
}

// The checks that a file has to pass before it's stamped. They only read.
import file_changes
import file_details
import grants
import io
import sha256
import ./metadata { Owners, metadata_at }
import ./problem { Cause, Problem }
import ./scanner { Layout }
import ./stamping { Values }

// A file that passed: where its name leads, whose it was, what it held and what it should become.
pub data Rewrite {
  name: Text,
  path: Path,
  owners: Owners,
  seen: file_changes.Snapshot,
  stamped: List<u8>,
}

pub data Checked { layout: Layout, rewrite: Rewrite }

// This layout is the scanner's answer for `name`.
pub spec fn was_scanned(name: Str, layout: Layout) -> Bool {
  scanner.gave(name, layout) and any scanner.find_stamps(_, scanned, _) returned found {
    scanned == name and found == layout
  }
}

// The layout is for what was read, which a stamp won't corrupt. Only its ranges change, each to
// its padded value.
pub spec fn Rewrite.fills(self, layout: Layout, values: Values) -> Bool {
  @seen.bytes is some(contents)
    and layout.size == contents.size
    and layout.digest == sha256.sha256_of(contents)
    and (layout.ranges.is_empty() or corrupted_by_a_stamp(contents) is none)
    and stamping.same_outside(contents, @stamped, layout.ranges)
    and every range in layout.ranges {
      stamping.holds(@stamped, range, values.for_kind(range.kind).bytes, values.pad)
    }
}

// `path` is where `name` leads in `folder`.
pub fn check_file(folder: Path, name: Str, path: Path, values: Values) -> Checked {
  // Whatever a file holds, it passes only if the system was asked about its writers, and never
  // reported one.
  claim if succeeds {
    io.is_open_for_writing(path) returned _ and io.is_open_for_writing never returned some(true)
  }

  // The rewrite is of the file that was read, with the values in the ranges that the scanner gave.
  claim if succeeds {
    result.rewrite.path == path and any file_changes.snapshot(read_path, _) returned snapshot {
      read_path == path and snapshot.bytes == result.rewrite.seen.bytes
    }
  }

  claim if succeeds {
    was_scanned(name, result.layout) and result.rewrite.fills(result.layout, values)
  }

  // Good ranges are refused just when a value doesn't fit one of them.
  claim if last scanner.find_stamps returned layout {
    (fails Problem(problem) and problem.is_refusal()) == any range in layout.ranges {
      not stamping.fits(range, values.for_kind(range.kind).bytes, values.pad)
    }
  }

  owners = Owners.of(metadata_at(path))

  // A generator may finish during the read, or start during it, so this asks on both sides.
  fail_if_open(name, path)
  seen = file_changes.snapshot(path)
  fail_if_open(name, path)

  contents = seen.bytes else fail io.error(path, :missing)
  layout = scan(folder, name, contents)
  stamped = fill_in(name, contents, layout, values)
  if not layout.ranges.is_empty() { fail_unless_safe_to_save(name, path, contents) }

  Checked { layout, rewrite: Rewrite { name, path, owners, seen, stamped } }
}

fn scan(folder: Path, name: Str, contents: [u8]) -> Layout fails Problem {
  scanner.find_stamps(grants.readable(folder), name, contents) catch error {
    fail match error {
      :bad_range => Problem { name, cause: :bad_range }
      :failed(reason) => Problem { name, cause: :scan_failed(reason) }
    }
  }
}

fn fill_in(name: Str, contents: [u8], layout: Layout, values: Values) -> List<u8> fails Problem {
  stamping.stamp(contents, layout, values) catch misfit {
    fail match misfit {
      stamping.TooLong { range } => Problem { name, cause: :too_long(range, values) }
      stamping.UnevenGap { range } => Problem { name, cause: :uneven_gap(range, values) }
    }
  }
}

// These only matter for a file that has placeholders, since no other is saved.
pub fn fail_unless_safe_to_save(name: Str, path: Path, contents: [u8]) {
  if corrupted_by_a_stamp(contents) is some(cause) { fail Problem { name, cause } }
  if dropped_by_a_save(path) is some(cause) { fail Problem { name, cause } }

  // A large file was read seconds ago, and a program may have opened it since. A save would leave
  // that program writing to the old file.
  fail_if_open(name, path)
}

// These formats keep checksums or indexes of their contents.
fn corrupted_by_a_stamp(contents: [u8]) -> Cause? {
  if contents.starts_with("PK\x03\x04") { return :zip_archive }
  if contents.starts_with("SQLite format 3\0") { return :sqlite_database }
  none
}

// A save puts a new file in the old one's place, and can't give it these.
fn dropped_by_a_save(path: Path) -> Cause? {
  if has_special_mode(path) { return :special_mode }
  if has_capabilities(path) { return :capabilities }
  none
}

// Setuid, setgid and sticky. Setting them again after the save wouldn't be part of its one step,
// and would be unsafe where the save makes this user the file's owner.
const special_mode_bits = 0o7000

fn has_special_mode(path: Path) -> Bool { (metadata_at(path).mode & special_mode_bits) != 0 }

// A save keeps an ACL and most other extended attributes, but not the one that setcap writes.
fn has_capabilities(path: Path) -> Bool {
  file = io.open(path)
  names = file_details.attributes(file) catch io.Error { reason: :unsupported, .. } { return false }
  names.any(name => name == "security.capability".bytes)
}

// Where the system can't tell, it's up to the user to wait for the generator.
fn fail_if_open(name: Str, path: Path) {
  if io.is_open_for_writing(path) == true { fail Problem { name, cause: :open_for_writing } }
}

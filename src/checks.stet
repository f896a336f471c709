// The checks that a file has to pass before it's stamped. They only read.
import file_changes
import file_details
import grants
import io
import unix { Metadata }
import ./problem { Cause, Problem }
import ./scanner
import ./stamping { Values }

// What a file could lose, since a stamp changes its bytes and a save puts a new file in its place.
pub table Loss    | message: Str {
  zip_checksums   | "it's a zip archive, which a stamp would corrupt"
  sqlite_indexes  | "it's an SQLite database, which a stamp would corrupt"
  special_mode    | "saving it would drop its setuid, setgid or sticky bit"
  capabilities    | "saving it would drop its capabilities"
  later_writes    | "a program still has it open for writing"
  new_permissions | "its permissions changed during the run, so set them again on the stamped file"
}

pub fn metadata_at(path: Path) -> Metadata {
  file_details.metadata(path, follow: true) else fail io.error(path, :missing)
}

pub data Owners { user: Int, group: Int }

pub fn Owners.of(metadata: Metadata) -> Owners {
  Owners { user: metadata.user, group: metadata.group }
}

// Setuid, setgid and sticky. Setting them again after the save wouldn't be part of its one step,
// and would be unsafe where the save makes this user the file's owner.
const special_mode_bits = 0o7000

fn has_special_mode(path: Path) -> Bool { (metadata_at(path).mode & special_mode_bits) != 0 }

// A save keeps an ACL and most other extended attributes, but not the one that setcap writes.
fn has_capabilities(path: Path) -> Bool {
  file = io.open(path)
  names = file_details.attributes(file) catch io.Error { reason: :unsupported, .. } { return false }
  names.any(name => name == "security.capability".bytes)
}

// Where the system can't tell, it's up to the user to wait for the generator.
fn has_writer(path: Path) -> Bool { io.is_open_for_writing(path) else false }

pub fn loss_from_saving(path: Path, contents: [u8]) -> Loss? {
  if contents.starts_with("PK\x03\x04") { return :zip_checksums }
  if contents.starts_with("SQLite format 3\0") { return :sqlite_indexes }
  if has_special_mode(path) { return :special_mode }
  if has_capabilities(path) { return :capabilities }
  if has_writer(path) { return :later_writes }
  none
}

// A file that passed: what it held, whose it was, where its stamps go and what it should become.
pub data Checked {
  seen: file_changes.Snapshot,
  owners: Owners,
  layout: scanner.Layout,
  stamped: List<u8>,
}

// `path` is where `name` leads in `folder`.
pub fn check_file(folder: Path, name: Str, path: Path, values: Values) -> Checked {
  // Whatever a file holds, it passes only if the system was asked about its writers, and never
  // reported one.
  claim if succeeds {
    io.is_open_for_writing(path) returned _ and io.is_open_for_writing never returned some(true)
  }

  owners = Owners.of(metadata_at(path))

  // A generator may finish during the read, or start during it, so this asks on both sides.
  if has_writer(path) { fail Problem { name, cause: :loss(:later_writes) } }
  seen = file_changes.snapshot(path)
  if has_writer(path) { fail Problem { name, cause: :loss(:later_writes) } }

  contents = seen.bytes else fail io.error(path, :missing)
  layout = scanner.find_stamps(grants.readable(folder), name, contents) catch error {
    cause: Cause = match error {
      :bad_range => :bad_range
      :failed(reason) => :scan_failed(reason)
    }

    fail Problem { name, cause }
  }

  stamped = stamping.stamp(contents, layout, values) catch misfit {
    cause: Cause = match misfit {
      stamping.TooLong { range } => :too_long(range, values)
      stamping.UnevenGap { range } => :uneven_gap(range, values)
    }

    fail Problem { name, cause }
  }

  if not layout.ranges.is_empty() and loss_from_saving(path, contents) is some(loss) {
    fail Problem { name, cause: :loss(loss) }
  }

  Checked { seen, owners, layout, stamped }
}

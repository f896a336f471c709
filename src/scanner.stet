// Asks the Python module where a file's stamps are. scanner.py answers the port.
//
// Nothing can be proved about Python, so each answer is checked as it arrives.
import glue
import grants
import runtime
import sha256
import tasks

pub type Kind = version | date | commit

// Where the scanner says that a placeholder is, in bytes.
pub data Range { start: Int, length: Int, kind: Kind }

// The SHA-256 of a file. A CRC won't do, since all files that end with their own CRC share one.
pub type Digest = [u8; 32]

pub port Scanner {
  // Reports the placeholders in the file `name` of `folder`, in order. The scanner reads the file
  // itself, and fails unless that has the size and the digest of what the caller read. Otherwise
  // the ranges could be those of other contents.
  scan(folder: grants.Readable, name: Str, size: Size, digest: Digest) readonly -> List<Range>
    fails glue.LibraryError
    guarded claim if succeeds { result.all(range => is_inside(range, size)) }
    guarded claim if succeeds {
      every i in 1..result.size {
        result[i - 1].start + result[i - 1].length <= result[i].start
      }
    }
}

// This subtracts, since a wild start and length could overflow if they were added.
fn is_inside(range: Range, size: Size) -> Bool {
  0 <= range.start <= size and 0 < range.length <= size - range.start
}

// The ranges of the file that has this size and digest. Only `find_stamps` makes one.
pub type Layout {
  pub readonly size: Size,
  pub readonly digest: Digest,
  pub readonly ranges: List<Range>,
}
  // Every range lies wholly inside the file.
  claim every range in @ranges {
    0 <= range.start and 0 < range.length and range.start + range.length <= @size
  }
  // No two ranges overlap, and they're in order.
  claim every later in 0..@ranges.size {
    every earlier in 0..later {
      @ranges[earlier].start + @ranges[earlier].length <= @ranges[later].start
    }
  }

pub fn Layout.is_for(self, contents: [u8]) -> Bool {
  contents.size == @size and sha256.sha256(contents) == @digest
}

// The scanner was asked about `name`, with this size and digest, and answered with these ranges.
pub spec fn gave(name: Str, layout: Layout) -> Bool {
  any Scanner.scan(_, scanned, size, digest) returned ranges {
    scanned == name and size == layout.size and digest == layout.digest and ranges == layout.ranges
  }
}

pub type ScanError = bad_range | failed(Text)

// `contents` is what the caller read from that file.
pub fn find_stamps(folder: grants.Readable, name: Str, contents: [u8]) -> Layout fails ScanError {
  claim if succeeds { result.size == contents.size }

  // The scanner's answer is taken whole. No range is dropped or mended to make it pass.
  claim if succeeds {
    any Scanner.scan(_, _, _, _) returned ranges { result.ranges == ranges }
  }

  size = contents.size
  digest = sha256.sha256(contents)

  // An answer that breaks a guarded claim is a panic. Isolating the call makes it a refusal.
  tasks.isolated(() => Layout {
    size,
    digest,
    ranges: Scanner.scan(folder, name, size, digest),
  }) catch e {
    fail match e {
      glue.LibraryError(error) => ScanError.failed(error.message)
      tasks.StopReport(_) if broke_guarded_claim() => ScanError.bad_range
      tasks.StopReport(stop) => ScanError.failed("{stop}")
    }
  }
}

// Tells a bad answer from the other reasons for a stop, such as a crash of Python.
fn broke_guarded_claim() -> Bool { runtime.last_stop()?.kind == "Ensures" }

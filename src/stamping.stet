// Puts values into a file's ranges. It uses no ports.
import ./scanner { Kind, Layout, Range }

pub data Values { version: Text, date: Text, commit: Text }

pub fn Values.for_kind(self, kind: Kind) -> Str {
  match kind {
    :version => @version
    :date => @date
    :commit => @commit
  }
}

// A range that's too short for its value.
pub data TooLong { range: Range }

pub spec fn covers(range: Range, at: Int) -> Bool { range.start <= at < range.start + range.length }

// The files have the same size, and can differ only inside the ranges.
pub spec fn same_outside(before: [u8], after: [u8], ranges: [Range]) -> Bool {
  after.size == before.size and every at in 0..before.size {
    after[at] == before[at] or any range in ranges { covers(range, at) }
  }
}

// The range holds the whole value, and then only spaces.
pub spec fn holds(contents: [u8], range: Range, value: [u8]) -> Bool {
  0 <= range.start
    and range.start + range.length <= contents.size
    and value.size <= range.length
    and every at in range.start..range.start + range.length {
      contents[at] == if at - range.start < value.size { value[at - range.start] } else { ' ' }
    }
}

// Returns the contents with each range's value in it, or fails with the first range that's too
// short.
pub fn stamp(contents: [u8], layout: Layout, values: Values) -> List<u8> fails TooLong {
  require layout.size == contents.size
  claim fails == any range in layout.ranges { values.for_kind(range.kind).size > range.length }
  claim if succeeds { same_outside(contents, result, layout.ranges) }
  claim if succeeds {
    every range in layout.ranges { holds(result, range, values.for_kind(range.kind).bytes) }
  }

  var stamped = copy contents
  for range in layout.ranges {
    value = values.for_kind(range.kind)
    if value.size > range.length { fail TooLong { range } }
    write_padded(edit stamped, range, value.bytes)
  }

  stamped
}

fn write_padded(edit contents: [u8], range: Range, value: [u8]) {
  for offset in 0..range.length {
    contents[range.start + offset] = if offset < value.size { value[offset] } else { ' ' }
  }
}

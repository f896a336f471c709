// Puts values into a file's ranges. It uses no ports.
import ./scanner { Kind, Layout, Range }

// The bytes of the character that's repeated after each value.
pub type Pad = List<u8> where not it.is_empty()

pub data Values { version: Text, date: Text, commit: Text, pad: Pad }

pub fn Values.for_kind(self, kind: Kind) -> Str {
  match kind {
    :version => @version
    :date => @date
    :commit => @commit
  }
}

// How many of the range's bytes its value leaves to be padded.
pub fn Values.gap_in(self, range: Range) -> Int { range.length - @for_kind(range.kind).size }

// A range that's too short for its value.
pub data TooLong { range: Range }

// A range whose padding would end partway through a character.
pub data UnevenGap { range: Range }

pub spec fn covers(range: Range, at: Int) -> Bool { range.start <= at < range.start + range.length }

// The files have the same size, and can differ only inside the ranges.
pub spec fn same_outside(before: [u8], after: [u8], ranges: [Range]) -> Bool {
  after.size == before.size and every at in 0..before.size {
    after[at] == before[at] or any range in ranges { covers(range, at) }
  }
}

// The range holds the whole value, and then only whole copies of the pad.
pub spec fn holds(contents: [u8], range: Range, value: [u8], pad: [u8]) -> Bool {
  0 <= range.start
    and range.start + range.length <= contents.size
    and fits(range, value, pad)
    and every at in range.start..range.start + range.length {
      contents[at]
        == if at - range.start < value.size {
          value[at - range.start]
        } else {
          pad[(at - range.start - value.size) % pad.size]
        }
    }
}

// The value and some number of pads, which may be none, have just the range's length.
pub spec fn fits(range: Range, value: [u8], pad: [u8]) -> Bool {
  value.size <= range.length and pad.size > 0 and (range.length - value.size) % pad.size == 0
}

// Returns the contents with each range's value and padding in it. Fails with the first range that's
// too short, or else with the first that the padding can't fill.
pub fn stamp(contents: [u8], layout: Layout, values: Values) -> List<u8> fails TooLong | UnevenGap {
  require layout.size == contents.size
  claim succeeds
    == every range in layout.ranges { fits(range, values.for_kind(range.kind).bytes, values.pad) }
  claim if succeeds { same_outside(contents, result, layout.ranges) }
  claim if succeeds {
    every range in layout.ranges {
      holds(result, range, values.for_kind(range.kind).bytes, values.pad)
    }
  }

  for range in layout.ranges {
    if values.gap_in(range) < 0 { fail TooLong { range } }
  }

  var stamped = copy contents
  for range in layout.ranges {
    if values.gap_in(range) % values.pad.size != 0 { fail UnevenGap { range } }
    write_padded(edit stamped, range, values.for_kind(range.kind).bytes, values.pad)
  }

  stamped
}

fn write_padded(edit contents: [u8], range: Range, value: [u8], pad: [u8]) {
  for offset in 0..range.length {
    contents[range.start + offset] = if offset < value.size {
      value[offset]
    } else {
      pad[(offset - value.size) % pad.size]
    }
  }
}

import grants
import ./scanner { Scanner }

const values = Values { version: "1.2", date: "2027-01-07", commit: "é", pad: [' '] }

fn stamp_ranges(contents: [u8], ranges: List<Range>, pad: Str = " ") -> List<u8> {
  Scanner.scan.answer_next(ranges)
  layout = scanner.find_stamps(grants.readable("out"), "any", contents)
  stamp(contents, layout, Values { ..values, pad: copy pad.bytes })
}

test "each value is padded to its range, and other bytes stay" {
  ranges: List<Range> = [
    Range { start: 0, length: 5, kind: :version },
    Range { start: 7, length: 10, kind: :date },
    Range { start: 17, length: 3, kind: :version },
  ]
  expect stamp_ranges(concat(["vvvvv", [0, 0xff], "ddddddddddvvv"]), ranges)
    == concat(["1.2  ", [0, 0xff], "2027-01-071.2"])
}

test "a file with no ranges stays as it is" { expect stamp_ranges("abc", []) == "abc".bytes }

test "a value that's one byte too long refuses the file, even after others fit" {
  short = Range { start: 3, length: 9, kind: :date }
  ranges: List<Range> = [Range { start: 0, length: 3, kind: :version }, short]
  expect stamp_ranges("vvvddddddddd", ranges) fails TooLong { range: Range { start: 3, .. } }
}

test "a value's length counts bytes and not characters" {
  expect stamp_ranges("cc", [Range { start: 0, length: 2, kind: :commit }]) == "é".bytes
  expect stamp_ranges("cc", [Range { start: 0, length: 1, kind: :commit }]) fails TooLong { .. }
}

test "the pad is repeated after the value, unless that fills its range" {
  pad = each(".", "\0", "é", "\u{200b}", "🙂")
  ranges: List<Range> = [
    Range { start: 1, length: 15, kind: :version },
    Range { start: 16, length: 2, kind: :commit },
  ]
  expect stamp_ranges("<vvvvvvvvvvvvvvvcc>", ranges, pad)
    == "<1.2{pad.repeat(12 / pad.size)}é>".bytes
}

test "a gap that whole characters can't fill refuses the file, even after others fit" {
  uneven = Range { start: 6, length: each(4, 5, 7, 8), kind: :version }
  ranges: List<Range> = [Range { start: 0, length: 6, kind: :version }, uneven]
  expect stamp_ranges("vvvvvvvvvvvvvv", ranges, "\u{200b}") fails UnevenGap {
    range: Range { start: 6, .. },
  }
}

test "a value that's too long is the reason, even after an uneven gap" {
  short = Range { start: 4, length: 7, kind: :date }
  ranges: List<Range> = [Range { start: 0, length: 4, kind: :version }, short]
  expect stamp_ranges("vvvvddddddd", ranges, "\u{200b}") fails TooLong {
    range: Range { start: 4, .. },
  }
}

test "no pad leaves text with a broken character, or with another size" (pad: Char, length: u8) {
  text = "é{"v".repeat(Int(length) + 1)}é"
  ranges: List<Range> = [Range { start: 2, length: Int(length) + 1, kind: :version }]
  stamped = stamp_ranges(text, ranges, "{pad}") catch _ { return }
  expect stamped.utf8() is not none and stamped.size == text.size
}

import grants
import ./scanner { Scanner }

const values = Values { version: "1.2", date: "2027-01-07", commit: "é" }

fn stamp_ranges(contents: [u8], ranges: List<Range>) -> List<u8> {
  Scanner.scan.answer_next(ranges)
  stamp(contents, scanner.find_stamps(grants.readable("out"), "any", contents), values)
}

test "each value is padded to its range, and other bytes stay" {
  ranges: List<Range> = [
    Range { start: 0, length: 5, kind: :version },
    Range { start: 7, length: 10, kind: :date },
    Range { start: 17, length: 3, kind: :version },
  ]
  expect stamp_ranges(concat(["vvvvv", [0, 0xff], "ddddddddddvvv"]), ranges)
    == concat(["1.2  ", [0, 0xff], "2027-01-071.2"])
}

test "a file with no ranges stays as it is" { expect stamp_ranges("abc", []) == "abc".bytes }

test "a value that's one byte too long refuses the file, even after others fit" {
  short = Range { start: 3, length: 9, kind: :date }
  ranges: List<Range> = [Range { start: 0, length: 3, kind: :version }, short]
  expect stamp_ranges("vvvddddddddd", ranges) fails TooLong { range: Range { start: 3, .. } }
}

test "a value's length counts bytes and not characters" {
  expect stamp_ranges("cc", [Range { start: 0, length: 2, kind: :commit }]) == "é".bytes
  expect stamp_ranges("cc", [Range { start: 0, length: 1, kind: :commit }]) fails TooLong { .. }
}

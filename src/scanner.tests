import sim
import ./helpers { FakeScanner }

const build_file: [u8] = embed "../testdata/out/build.toml"
const plain_file: [u8] = embed "../testdata/out/plain.txt"

fn ranges_in(name: Str, contents: [u8]) -> List<Range> {
  find_stamps(grants.readable("testdata/out"), name, contents).ranges
}

// These tests call the real Python, in its sandbox.

test "Python reports each placeholder's start, length and kind" {
  expect ranges_in("build.toml", build_file) == [
    Range { start: 11, length: 12, kind: :version },
    Range { start: 33, length: 10, kind: :date },
    Range { start: 55, length: 12, kind: :commit },
  ]
  expect ranges_in("plain.txt", plain_file).is_empty()
}

test "a file whose size has changed since it was read isn't scanned" {
  contents = each(copy build_file[..build_file.size - 1], concat([build_file, "\n"]))
  expect ranges_in("build.toml", contents) fails :failed(
    "RuntimeError: the file changed while it was being read"
  )
}

test "a file in which any one byte has changed since it was read isn't scanned" {
  for at in 0..build_file.size {
    var contents = copy build_file
    contents[at] ^= 1
    expect ranges_in("build.toml", contents) fails :failed(
      "RuntimeError: the file changed while it was being read"
    )
  }
}

test "an exception in Python is a failure" { expect ranges_in("missing", "") fails :failed(_) }

// The real module never reports a bad range, so these tests use a scanner that does.

fn check_answer(spans: [(Int, Int)], size: Size) -> List<Range> {
  ranges = spans.map(((start, length)) => Range { start, length, kind: :date })
  with Scanner = FakeScanner { ranges } { ranges_in("any", List.filled(size, u8(0))) }
}

test "ranges may touch each other and the ends of the file" {
  expect check_answer([(0, 4), (4, 6)], 10).size == 2
}

test "a range that isn't wholly inside the file is refused" {
  sim.allow_panics(1)
  most = Int.max_value()
  bad = each((5, 6), (10, 1), (-1, 2), (5, 0), (5, -1), (most, most), (Int.min_value(), 1))
  expect check_answer([bad], 10) fails :bad_range
}

test "ranges that overlap or are out of order are refused" {
  sim.allow_panics(1)
  second = each((5, 2), (2, 4), (3, 1), (0, 10), (0, 2))
  expect check_answer([(2, 4), second], 10) fails :bad_range
}

type Offset = Int where -1 <= it <= 12

test "an answer in order is accepted just when no byte is missing or covered twice" (
  spans: List<(Offset, Offset)>,
  size: Offset,
) {
  sim.allow_panics(1)
  file_size = size + 1
  answer = spans.first_items(3).map(((start, length)) => (Int(start), Int(length))).sorted()
  var covered = Set<Int>(), is_good = true
  for (start, length) in answer {
    if length < 1 { is_good = false }
    for at in start..start + length {
      if at < 0 or at >= file_size or covered.has(at) { is_good = false }
      covered.add(at)
    }
  }

  if is_good {
    expect check_answer(answer, file_size).map(range => (range.start, range.length)) == answer
  } else {
    expect check_answer(answer, file_size) fails :bad_range
  }
}

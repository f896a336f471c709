// Describes a file's stamps for the person who runs the command.
import printf
import ./scanner { Range }
import ./stamping { Values }

// Returns a line for each stamp, and then a count.
pub fn of_stamps(name: Str, ranges: [Range], values: Values) -> Text {
  file = printf.replace_control_chars(name)
  if ranges.is_empty() { return "{file}: no placeholders\n" }

  var lines = ""
  for range in ranges {
    place = "at byte {range.start}, length {range.length}"
    lines.add("{file}: {range.kind} {place}: {values.for_kind(range.kind)}\n")
  }

  lines + "{file}: {counted(ranges.size, "stamp")}\n"
}

// The last line of a whole folder's report.
pub fn total(stamp_count: Int, stamped_files: Int, scanned_files: Int) -> Text {
  "total: {counted(stamp_count, "stamp")} in {stamped_files} of {counted(scanned_files, "file")}\n"
}

// Scripts may read a count, so it has no commas, as it would from `with_noun`.
fn counted(count: Int, noun: Str) -> Text { "{count} {noun}{if count == 1 { "" } else { "s" }}" }

pub fn too_long(range: Range, values: Values) -> Text {
  size = values.for_kind(range.kind).size
  "the {range.kind} has {size} bytes, but its placeholder at byte {range.start} has {range.length}"
}

pub fn uneven_gap(range: Range, values: Values) -> Text {
  gap = counted(values.gap_in(range), "byte")
  "the {range.kind} leaves {gap} of its placeholder at byte {range.start}, "
    + "which isn't a multiple of the {values.pad.size} in the --pad character"
}

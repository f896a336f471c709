// Builds the text of the report, which describes each file's stamps. output.stet prints it.
import printf
import ./scanner { Range }
import ./stamping { Values }

// Returns a line for each stamp, and then a count.
pub fn of_stamps(name: Str, ranges: [Range], values: Values) -> Text {
  file = printf.replace_control_chars(name)
  if ranges.is_empty() { return "{file}: no placeholders\n" }

  var lines = ""
  for range in ranges {
    place = "at byte {range.start}, length {range.length}"
    lines.add("{file}: {range.kind} {place}: {values.for_kind(range.kind)}\n")
  }

  lines + "{file}: {counted(ranges.size, "stamp")}\n"
}

// The last line of a whole folder's report.
pub fn total(stamp_count: Int, stamped_files: Int, scanned_files: Int) -> Text {
  "total: {counted(stamp_count, "stamp")} in {stamped_files} of {counted(scanned_files, "file")}\n"
}

// Scripts may read a count, so it has no commas, as it would from `with_noun`.
pub fn counted(count: Int, noun: Str) -> Text {
  "{count} {noun}{if count == 1 { "" } else { "s" }}"
}

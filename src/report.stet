// Describes a file's stamps for the person who runs the command.
import printf
import ./scanner { Range }
import ./stamping { Values }

// Returns a line for each stamp, and then a count.
pub fn of_stamps(name: Str, ranges: [Range], values: Values) -> Text {
  file = printf.replace_control_chars(name)
  if ranges.is_empty() { return "{file}: no placeholders\n" }

  var lines = ""
  for range in ranges {
    place = "at byte {range.start}, length {range.length}"
    lines.add("{file}: {range.kind} {place}: {values.for_kind(range.kind)}\n")
  }

  // Scripts may read the count, so it has no commas, as it would from `with_noun`.
  noun = if ranges.size == 1 { "stamp" } else { "stamps" }
  lines + "{file}: {ranges.size} {noun}\n"
}

pub fn too_long(range: Range, values: Values) -> Text {
  size = values.for_kind(range.kind).size
  "the {range.kind} has {size} bytes, but its placeholder at byte {range.start} has {range.length}"
}

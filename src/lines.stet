// Lays out lines of text for a person to read.
import printf

const shown_items = 10

pub fn indented(lines: [Text]) -> List<Text> { lines.map(line => "  {line}") }

// A heading with its lines below it and a gap above, or nothing if there are no lines.
pub fn section(heading: Str, lines: [Text]) -> List<Text> {
  if lines.is_empty() { [] } else { ["", heading] + indented(lines) }
}

// The first few of a list that may be very long.
pub fn abridged(items: [Text]) -> List<Text> {
  if items.size <= shown_items { return items }
  items[..shown_items] + ["and {(items.size - shown_items).with_commas()} more"]
}

// File names and an analysis's errors may hold anything, so control characters are replaced.
pub fn printable(lines: [Text]) -> Text {
  lines.map(line => printf.replace_control_chars(line)).join("\n")
}

expect abridged(List.filled(10, Text("a"))).size == 10
expect abridged(List.filled(12, Text("a")))[9..] == ["a", "and 2 more"]
expect printable(["a\nb", "c"]) == "a\u{fffd}b\nc"

// Shows where two files first differ, without holding either in memory.
import io
import ./digest { chunk_bytes, read_up_to }
import ./evidence { Mismatch }

const context_bytes = 48  // This much of a long line is shown on each side of the difference.

// `at` and `line_start` are offsets.
data Position { at: Int = 0, line: Int = 1, line_start: Int = 0 }

pub fn find(expected: io.File, actual: io.File) -> Mismatch {
  position = end_of_common_part(expected, actual)
  if is_binary(expected) or is_binary(actual) { return :at_byte(position.at + 1) }
  :at_line(position.line, excerpt(expected, position), excerpt(actual, position))
}

fn end_of_common_part(expected: io.File, actual: io.File) -> Position {
  var position = Position {}
  loop {
    left = read_up_to(expected, position.at, chunk_bytes)
    right = read_up_to(actual, position.at, chunk_bytes)
    for index, byte in left {
      if right.get(index) != byte { return position }
      position.at += 1
      if byte == '\n' {
        (position.line, position.line_start) = (position.line + 1, position.at)
      }
    }

    if left.is_empty() { return position }
  }
}

// The line keeps its ending, since that may be the whole difference.
fn excerpt(file: io.File, position: Position) -> Text? {
  start = max(position.line_start, position.at - context_bytes)
  window = read_up_to(file, start, position.at - start + context_bytes)
  if window.is_empty() { return none }

  lead = if start > position.line_start { "…" } else { "" }
  if window.find('\n') is some(end) { return "{lead}{window[..end + 1].utf8_lossy()}" }
  trail = if start + window.size < file.size() { "…" } else { "" }
  "{lead}{window.utf8_lossy()}{trail}"
}

fn is_binary(file: io.File) -> Bool { read_up_to(file, 0, chunk_bytes).has(0) }

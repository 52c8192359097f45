// Shows where two files first differ, without holding either in memory.
import io
import ./digest { chunk_bytes, read_up_to, read_window }
import ./evidence { Mismatch }
import ./templates { Templates, lookahead_bytes }

const context_bytes = 48  // This much of a long line is shown on each side of the difference.

// `at` and `line_start` are offsets.
data Position { at: Int = 0, line: Int = 1, line_start: Int = 0 }

fn Position.pass(edit self, bytes: [u8]) {
  @line += bytes.count(byte => byte == '\n')
  if bytes.find_last('\n') is some(last) { @line_start = @at + last + 1 }
  @at += bytes.size
}

// What differs inside the matches of `varies` doesn't count.
pub fn find(expected: io.File, actual: io.File, varies: Templates) -> Mismatch {
  var (left, right) = ends_of_common_part(expected, actual, varies)
  if is_binary(expected) or is_binary(actual) { return :at_byte(left.at + 1) }

  // If only one of them has a match here, the reason for that may be too far off to be shown.
  ahead = read_up_to(expected, left.at, lookahead_bytes)
  alike = ahead.common_prefix(read_up_to(actual, right.at, lookahead_bytes))
  if alike.size >= context_bytes {
    left.pass(alike)
    right.pass(alike)
  }

  :at_line(left.line, excerpt(expected, left), excerpt(actual, right))
}

// Matches may differ in length, so each file has its own position.
fn ends_of_common_part(
  expected: io.File,
  actual: io.File,
  varies: Templates,
) -> (Position, Position) {
  var left = Position {}, right = Position {}
  loop {
    start = left.at
    (window, other_window) = (read_window(expected, left.at), read_window(actual, right.at))
    others = varies.split(other_window, chunk_bytes)
    for index, piece in varies.split(window, chunk_bytes) {
      other = others.get(index) else break
      common = piece.plain.common_prefix(other.plain)
      left.pass(common)
      right.pass(common)

      (some(found), some(other_found)) = (piece.excused, other.excused) else break
      if piece.plain != other.plain or found.template != other_found.template { break }
      left.pass(found.text)
      right.pass(other_found.text)
    }

    // Otherwise it may only have been the end of a chunk that stopped them.
    if left.at == start { return (left, right) }
  }
}

// The line keeps its ending, since that may be the whole difference.
fn excerpt(file: io.File, position: Position) -> Text? {
  start = max(position.line_start, position.at - context_bytes)
  window = read_up_to(file, start, position.at - start + context_bytes)
  if window.is_empty() { return none }

  lead = if start > position.line_start { "…" } else { "" }
  if window.find('\n') is some(end) { return "{lead}{window[..end + 1].utf8_lossy()}" }
  trail = if start + window.size < file.size() { "…" } else { "" }
  "{lead}{window.utf8_lossy()}{trail}"
}

fn is_binary(file: io.File) -> Bool { read_up_to(file, 0, chunk_bytes).has(0) }

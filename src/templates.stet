// Finds the text that may differ between runs, as --varies describes it.
import system
import ./problem { Problem }

pub const max_match_bytes = 200

// It takes one more byte to see that a number or a line ends where the longest match does.
pub const lookahead_bytes = max_match_bytes + 1

const digit_set = ascii_set("0123456789")

// `can_begin` says of each byte whether a match could begin with it.
pub type Templates { parsed: List<Template> = [], can_begin: [Bool; 256] = [false; 256] }

// `stretches` are what its stars separate, so the last is empty if it ends in one.
data Template { text: Text, stretches: List<List<Part>> }

type Part = ordinary(u8) | digits

pub table Flaw   | wording: Str {
  no_ordinary    | "has no ordinary character"
  leading_star   | "begins with *"
  line_feed      | "holds a line feed"
  lone_backslash | "ends in a lone backslash"
}

pub fn Templates.empty() -> Templates { Templates {} }

pub fn Templates.is_empty(self) -> Bool { @parsed.is_empty() }

pub fn Templates.parse(texts: [Text]) -> Templates {
  parsed =
    texts.map(text => Template.parse(text) catch flaw { fail Problem.bad_template(text, flaw) })

  var can_begin = [false; 256]
  for template in parsed {
    match template.stretches[0][0] {
      :ordinary(byte) => can_begin[byte] = true
      :digits => for digit in "0123456789".bytes { can_begin[digit] = true }
    }
  }

  Templates { parsed, can_begin }
}

fn Template.parse(text: Str) -> Template {
  if text.has('\n') { fail Flaw.line_feed }
  if text.starts_with("*") { fail Flaw.leading_star }

  var stretches = List<List<Part>>(), parts = List<Part>(), is_escaped = false
  for byte in system.raw_name_bytes(text) {
    match byte {
      _ if replace(edit is_escaped, false) => parts.push(:ordinary(byte))
      '\\' => is_escaped = true
      '*' => stretches.push(replace(edit parts, []))
      '#' => if parts.last() is not some(:digits) { parts.push(:digits) }
      else => parts.push(:ordinary(byte))
    }
  }

  stretches.push(parts)
  if is_escaped { fail Flaw.lone_backslash }
  if stretches.all(stretch => stretch.all(part => part is :digits)) { fail Flaw.no_ordinary }
  Template { text, stretches }
}

// Returns a template whose position isn't among these.
pub fn Templates.first_unused(self, used: [Int]) -> Text? {
  for index, template in @parsed {
    if not used.has(index) { return template.text }
  }

  none
}

// Bytes that count, and the match that follows them.
pub data Piece { plain: [u8], excused: Match? = none }

// `template` is its position among those that were given.
pub data Match { template: Int, text: [u8] }

// Splits up the first `size` bytes, and the rest of a match that begins among them. `bytes` has to
// hold `lookahead_bytes` more than that, unless the file ends sooner.
pub fn Templates.split(self, bytes: [u8], size: Size) -> List<Piece> {
  from bytes

  // However loose a template is, one match can't hide more than 200 bytes of one line.
  claim every piece in result {
    if piece.excused is some(found) { found.text.size <= 200 and not found.text.has('\n') }
  }

  end = min(size, bytes.size)
  if @is_empty() { return [Piece { plain: bytes[..end] }] }

  var pieces = List<Piece>(), start = 0, at = 0
  while at < end {
    if @can_begin[bytes[at]] and @match_at_start(bytes[at..]) is some(found) {
      pieces.push(Piece { plain: bytes[start..at], excused: found })
      at += found.text.size
      start = at
    } else {
      at += 1
    }
  }

  if start < at { pieces.push(Piece { plain: bytes[start..at] }) }
  pieces
}

fn Templates.match_at_start(self, bytes: [u8]) -> Match? {
  from bytes

  (line, _) = bytes.first_items(lookahead_bytes).cut('\n')
  for index, template in @parsed {
    if template.end_in(line) is some(end) and end <= max_match_bytes {
      return Match { template: index, text: line[..end] }
    }
  }

  none
}

// A stretch that begins later never ends sooner, so no star has to be tried again.
fn Template.end_in(self, line: [u8]) -> Int? {
  var end = try end_of(@stretches[0], line, 0)
  for stretch in @stretches[1..] { end = try end_of_nearest(stretch, line, end) }
  if @stretches[@stretches.size - 1].is_empty() { line.size } else { end }
}

fn end_of_nearest(stretch: [Part], line: [u8], earliest: Int) -> Int? {
  for start in earliest..=line.size {
    if end_of(stretch, line, start) is some(end) { return end }
  }

  none
}

fn end_of(stretch: [Part], line: [u8], start: Int) -> Int? {
  var at = start
  for part in stretch {
    next = try line.get(at)
    match part {
      :ordinary(byte) if next == byte => at += 1
      :digits if next.is_digit() => at = line.skip(at, digit_set)
      else => return none
    }
  }

  at
}

// Shows each match in brackets, after its template's position.
fn marked(texts: [Text], text: Str) -> Text {
  pieces = Templates.parse(texts).split(text.bytes, text.size)
  pieces
    .map(piece => {
      found = piece.excused else return piece.plain.utf8_lossy()
      "{piece.plain.utf8_lossy()}[{found.template}:{found.text.utf8_lossy()}]"
    })
    .join("")
}

test "# takes all the digits, and at least one" {
  expect marked(["at ####-#"], "at 7-123x at -1 at 1-") == "[0:at 7-123]x at -1 at 1-"
  expect marked(["# ms"], "took 120 ms") == "took [0:120 ms]"
  expect marked(["#7", "20#"], "2027") == "[1:2027]"
}

test "* takes as little as it can, or at the end the rest of the line" {
  expect marked(["(*)"], "() (a) b) (c\n)") == "[0:()] [0:(a)] b) (c\n)"
  expect marked(["a*#s"], "a 1m 22s 3s") == "[0:a 1m 22s] 3s"
  expect marked(["on*"], "on Friday\r\non\nx on it") == "[0:on Friday\r]\n[0:on]\nx [0:on it]"
}

test "a backslash makes the next character ordinary" {
  expect marked([`\*\##\\\é\*`], `*#12\é* more`) == `[0:*#12\é*] more`
  expect marked([`\#`], "1#") == "1[0:#]"
}

test "matches don't overlap, and the first template wins at each place" {
  expect marked(["aa"], "aaa") == "[0:aa]a"
  expect marked(["b#", "a", "ab#"], "ab1") == "[1:a][0:b1]"
  expect marked(["b#", "ab#", "a"], "ab1") == "[1:ab1]"
}

test "200 bytes can be a match, and 201 can't" {
  (template, ending) = each(("a#", ""), ("a*", ""), ("a*;", ";"), ("a#;", ";"), ("a*#", ""))
  after = each("", "\n")
  longest = "a{"1".repeat(199 - ending.size)}{ending}"
  expect marked([template], longest + after) == "[0:{longest}]{after}"
  expect marked([template, "a"], "a1{longest[1..]}{after}") == "[1:a]1{longest[1..]}{after}"
}

test "many stars don't take long" {
  expect marked(["{"a*".repeat(30)}b"], "a".repeat(500)) == "a".repeat(500)
}

test "a flawed template is refused" {
  (text, flaw) = each(
    ("", Flaw.no_ordinary),
    ("##*#", Flaw.no_ordinary),
    ("*a", Flaw.leading_star),
    ("a\nb", Flaw.line_feed),
    ("a\\\n", Flaw.line_feed),
    (`a\`, Flaw.lone_backslash),
    (`a\\\`, Flaw.lone_backslash),
  )

  expect Templates.parse(["fine", text]) fails Problem.bad_template(text, flaw)
}

// The ticket's rules, read straight off the template, with every length tried for each star.
fn model_size(template: Str, text: Str) -> Int? {
  if template == "" { return 0 }
  line_size = text.find_or_end('\n')
  if template == "*" { return line_size }
  if template[0] == '*' {
    for taken in 0..=line_size {
      if model_size(template[1..], text[taken..]) is some(rest) { return taken + rest }
    }

    return none
  }

  if template[0] == '#' {
    count = text.bytes.find_where(byte => byte is not '0'..='9') else text.size
    if count == 0 { return none }
    return count + try model_size(template.trim_start_chars("#"), text[count..])
  }

  at = if template[0] == '\\' { 1 } else { 0 }
  if text.get(0) != template[at] { return none }
  1 + try model_size(template[at + 1..], text[1..])
}

fn model_marked(texts: [Text], text: Str) -> Text {
  if text == "" { return "" }
  for index, template in texts {
    if model_size(template, text) is some(size) and size <= 200 {
      return "[{index}:{text[..size]}]{model_marked(texts, text[size..])}"
    }
  }

  text[..1] + model_marked(texts, text[1..])
}

table Symbol | in_template: Str | in_text: Str | repeats: Size {
  letter     | "a"              | "a"          | 1
  digit      | "1"              | "1"          | 1
  number     | "#"              | "2"          | 1
  long       | "#"              | "2"          | 99
  filler     | "*"              | "-"          | 98
  line_end   | "*"              | "\n"         | 1
  escaped    | `\*`             | "*"          | 1
}

type Symbols = List<Symbol> where it.size <= 3
type Sample = List<Symbol> where it.size <= 20

test "matches agree with a plain model" (first: Symbols, second: Symbols, sample: Sample) {
  set_time_limit(120s)
  text = sample.map(symbol => symbol.in_text.repeat(symbol.repeats)).join("")
  for opening in ["a", "#a", "#*1"] {
    texts = [first, second].map(rest => opening + rest.map(symbol => symbol.in_template).join(""))
    expect marked(texts, text) == model_marked(texts, text)
  }
}

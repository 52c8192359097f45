import glob { GitPattern }
import ./problem { Problem }
import ./tree { Entry }

// Patterns in the syntax of a .gitignore file's lines.
pub type Patterns { parsed: List<Pattern> }

data Pattern { text: Text, glob: GitPattern }

pub fn Patterns.empty() -> Patterns { Patterns { parsed: [] } }

pub fn Patterns.parse(texts: [Text]) -> Patterns {
  Patterns { parsed: texts.map(text => Pattern.parse(text)) }
}

// Git would match nothing with ./a, but at a command line it plainly means a at the top.
fn Pattern.parse(text: Str) -> Pattern {
  spelling = if text.starts_with("./") { text[1..] } else { text }
  Pattern { text, glob: GitPattern.parse(spelling) else fail Problem.bad_pattern(text) }
}

pub fn Patterns.is_empty(self) -> Bool { @parsed.is_empty() }

pub fn Patterns.texts(self) -> List<Text> { @parsed.map(pattern => pattern.text) }

pub fn Patterns.cover(self, entry: Entry) -> Bool { @parsed.any(pattern => pattern.covers(entry)) }

// Returns the patterns that cover none of these entries.
pub fn Patterns.unused(self, entries: [Entry]) -> List<Text> {
  @parsed.filter(pattern => not entries.any(entry => pattern.covers(entry))).map(one => one.text)
}

pub fn Patterns.first_unused(self, entries: [Entry]) -> Text? { @unused(entries).first() }

// Whether it matches the entry, or a folder that the entry is in.
fn Pattern.covers(self, entry: Entry) -> Bool {
  @glob.matches(entry.path, entry.kind is :folder)
    or tree.folders_above(entry.path).any(folder => @glob.matches(folder, true))
}

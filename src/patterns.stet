import glob { GitPattern }
import ./problem { Problem }
import ./tree { Entry }

// Patterns in the syntax of a .gitignore file's lines.
pub type Patterns { parsed: List<Pattern> }

data Pattern { text: Text, glob: GitPattern }

// What patterns are asked about, where there's no entry of the project to ask about.
pub data Name { path: Text, kind: NameKind }

// A pattern that ends in a slash only matches a folder, and the others match a folder as they do a
// file. So what's `unknown` is taken for a folder, and no pattern that's meant for it misses it.
pub table NameKind | counts_as_folder: Bool {
  file             | false
  folder           | true
  unknown          | true
}

pub fn Name.file(path: Str) -> Name { Name { path, kind: :file } }
pub fn Name.folder(path: Str) -> Name { Name { path, kind: :folder } }

// For what may be a file or a folder, such as a link, or something that can't be read.
pub fn Name.unknown(path: Str) -> Name { Name { path, kind: :unknown } }

// As in git, an entry that isn't itself a folder counts as a file, even if it's a link to one.
pub fn Name.of(entry: Entry) -> Name {
  if entry.kind is :folder { Name.folder(entry.path) } else { Name.file(entry.path) }
}

pub fn Patterns.empty() -> Patterns { Patterns { parsed: [] } }

pub fn Patterns.parse(texts: [Text]) -> Patterns {
  Patterns { parsed: texts.map(text => Pattern.parse(text)) }
}

// Git would match nothing with ./a, but at a command line it plainly means a at the top.
fn Pattern.parse(text: Str) -> Pattern {
  spelling = if text.starts_with("./") { text[1..] } else { text }
  Pattern { text, glob: GitPattern.parse(spelling) else fail Problem.bad_pattern(text) }
}

pub fn Patterns.is_empty(self) -> Bool { @parsed.is_empty() }

pub fn Patterns.texts(self) -> List<Text> { @parsed.map(pattern => pattern.text) }

pub fn Patterns.cover(self, entry: Entry) -> Bool {
  @parsed.any(pattern => pattern.covers(entry.path, entry.kind is :folder))
}

pub fn Patterns.cover_name(self, name: Name) -> Bool {
  @parsed.any(pattern => pattern.covers_name(name))
}

// Returns the patterns that cover none of these names.
pub fn Patterns.unused(self, names: [Name]) -> List<Text> {
  @parsed.filter(pattern => not names.any(name => pattern.covers_name(name))).map(one => one.text)
}

pub fn Patterns.first_unused(self, names: [Name]) -> Text? { @unused(names).first() }

fn Pattern.covers_name(self, name: Name) -> Bool { @covers(name.path, name.kind.counts_as_folder) }

// Whether it matches the path, or a folder that the path is in.
fn Pattern.covers(self, path: Str, is_folder: Bool) -> Bool {
  @glob.matches(path, is_folder)
    or tree.folders_above(path).any(folder => @glob.matches(folder, true))
}

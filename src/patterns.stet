import glob { GitPattern }
import ./problem { Problem }
import ./tree { Entry }

// Patterns in the syntax of a .gitignore file's lines.
pub type Patterns { parsed: List<GitPattern> }

pub fn Patterns.parse(texts: [Text]) -> Patterns {
  Patterns { parsed: texts.map(text => parse_one(text) else fail Problem.bad_pattern(text)) }
}

// Git would match nothing with ./a, but at a command line it plainly means a at the top.
fn parse_one(text: Str) -> GitPattern? {
  GitPattern.parse(if text.starts_with("./") { text[1..] } else { text })
}

// Whether a pattern matches the entry, or a folder that it's in.
pub fn Patterns.cover(self, entry: Entry) -> Bool {
  @match_path(entry.path, entry.kind is :folder)
    or tree.folders_above(entry.path).any(folder => @match_path(folder, true))
}

fn Patterns.match_path(self, path: Str, is_folder: Bool) -> Bool {
  @parsed.any(pattern => pattern.matches(path, is_folder))
}

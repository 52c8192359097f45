// Works out which of the project's entries are sensitive.
import ./patterns { Patterns }
import ./problem { Problem }
import ./project { Project }
import ./tree { Entry }

// These usually hold credentials, and a repository's history has every file that was ever in it.
const always_sensitive: List<Text> = [
  ".git", ".env", ".env.*", ".netrc", ".Renviron", ".httr-oauth", "*.pem", "*.key", "id_rsa",
  "id_ed25519",
]

// Returns what the patterns match, and the same data under other names. A pattern that matches
// nothing is refused, since a typo would otherwise let a file out with no warning.
pub fn find(project: Project, patterns: [Text]) -> Set<Text> {
  var marked = matching(project.entries, always_sensitive)
  for pattern in patterns {
    matched = matching(project.entries, [pattern])
    if matched.is_empty() { fail Problem.nothing_sensitive(pattern) }
    marked.append(matched)
  }

  marked.append(behind_links(project, marked))
  var paths = Set.of(marked.map(entry => entry.path))
  others = project.entries.filter(entry => not paths.has(entry.path))
  paths.extend(project.copies_of(project.fingerprints(marked), others))
  paths
}

// Case is ignored, so that *.sav doesn't miss WAVE1.SAV.
fn matching(entries: [Entry], texts: [Text]) -> List<Entry> {
  patterns = Patterns.parse(texts.map(text => text.lower_ascii()))
  entries.filter(entry => patterns.cover(Entry { ..entry, path: entry.path.lower_ascii() }))
}

fn behind_links(project: Project, marked: [Entry]) -> List<Entry> {
  links = marked.filter(entry => entry.kind is :link)
  destinations = Set.of(links.filter_map(link => tree.follow_inside(project.path, link.path)))
  project.entries.filter(entry => tree.is_within_any(entry.path, destinations))
}

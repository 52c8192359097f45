// Works out which of the project's entries are sensitive.
import unicode
import ./compressed
import ./patterns { Patterns }
import ./problem { Problem }
import ./project { Project }
import ./tree { Entry }

// These usually hold credentials, and a repository's history has every file that was ever in it.
const always_sensitive: List<Text> = [
  ".git", ".env", ".env.*", ".netrc", ".Renviron", ".httr-oauth", "*.pem", "*.key", "id_rsa",
  "id_ed25519",
]

const folded_suffixes = compressed.suffixes.map(suffix => suffix.lower_ascii())

// Returns what the patterns match, its backups, and the same data under other names. A pattern that
// matches nothing is refused, since a typo would otherwise let a file out with no warning.
pub fn find(project: Project, texts: [Text]) -> Set<Text> {
  for text in texts {
    pattern = parse([text])
    if not project.entries.any(entry => matches(pattern, entry)) {
      fail Problem.nothing_sensitive(text)
    }
  }

  patterns = parse(always_sensitive + texts)
  backups = Set.of(project.entries.filter(entry => is_backup(patterns, entry)).map(one => one.path))
  marked = project.entries.filter(entry => matches(patterns, entry) or backups.has(entry.path))
    + project.behind_links(entry => {
      // A backup may be a link to a folder.
      matches(patterns, entry)
        or is_backup(patterns, entry)
        or tree.is_within_any(entry.path, backups)
    })

  var paths = Set.of(marked.map(entry => entry.path))
  others = project.entries.filter(entry => not paths.has(entry.path))
  paths.extend(project.copies_of(project.fingerprints(marked), others))
  paths
}

fn parse(texts: [Text]) -> Patterns { Patterns.parse(texts.map(text => folded(text))) }

fn matches(patterns: Patterns, entry: Entry) -> Bool {
  patterns.cover(Entry { ..entry, path: folded(entry.path) })
}

// What's left without its ending is taken for a folder, which more patterns match.
fn is_backup(patterns: Patterns, entry: Entry) -> Bool {
  if entry.kind is :folder { return false }
  path = folded(entry.path)
  folded_suffixes.any(suffix => {
    stem = path.strip_suffix(suffix) else return false
    stem != "" and not stem.ends_with("/") and patterns.cover(Entry { path: stem, kind: :folder })
  })
}

// Case is ignored, so that *.sav doesn't miss WAVE1.SAV. So is the way that an accent is encoded.
fn folded(name: Str) -> Text { unicode.fold_simple(unicode.nfc(name)) }

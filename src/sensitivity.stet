// Works out which of the project's entries are sensitive.
import unicode
import ./backup_names
import ./copies
import ./patterns { Name, Patterns }
import ./problem { Problem }
import ./project { Project }
import ./tree

// These usually hold credentials, and a repository's history has every file that was ever in it.
const always_sensitive: List<Text> = [
  ".git", ".env", ".env.*", ".netrc", ".Renviron", ".httr-oauth", "*.pem", "*.key", "id_rsa",
  "id_ed25519",
]

const folded_endings = backup_names.endings.map(ending => ending.lower_ascii())

// Returns what the patterns match, its backups, and the same data under other names. A pattern that
// matches nothing is refused, since a typo would otherwise let a file out with no warning.
pub fn find(project: Project, texts: [Text]) -> Set<Text> {
  names = project.entries.map(Name.of)
  for text in texts {
    pattern = parse([text])
    if not names.any(name => matches(pattern, name)) { fail Problem.nothing_sensitive(text) }
  }

  patterns = parse(always_sensitive + texts)
  backups = Set.of(names.filter(name => is_backup(patterns, name)).map(name => name.path))
  named =
    project.entries.filter(entry => matches(patterns, Name.of(entry)) or backups.has(entry.path))
  linked = copies.behind_links(project, name => {
    // A backup may be a link to a folder.
    matches(patterns, name) or is_backup(patterns, name) or tree.is_within_any(name.path, backups)
  })

  marked = named + linked
  var paths = Set.of(marked.map(entry => entry.path))
  others = project.entries.filter(entry => not paths.has(entry.path))
  paths.extend(copies.of_files(marked, others, project))
  paths
}

fn parse(texts: [Text]) -> Patterns { Patterns.parse(texts.map(text => folded(text))) }

fn matches(patterns: Patterns, name: Name) -> Bool {
  patterns.cover_name(Name { path: folded(name.path), kind: name.kind })
}

// A backup is never a folder itself, but it may be an archive of one.
fn is_backup(patterns: Patterns, name: Name) -> Bool {
  if name.kind is :folder { return false }
  path = folded(name.path)
  folded_endings.any(ending => {
    stem = path.strip_suffix(ending) else return false
    stem != "" and not stem.ends_with("/") and patterns.cover_name(Name.unknown(stem))
  })
}

// Case is ignored, so that *.sav doesn't miss WAVE1.SAV. So is the way that an accent is encoded.
fn folded(name: Str) -> Text { unicode.fold_simple(unicode.nfc(name)) }

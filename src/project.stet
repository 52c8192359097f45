// The user's original folder. It's only ever opened to read.
import io
import ./changes
import ./fingerprint { Fingerprint }
import ./tree { Entry }

// `root` is its absolute path with links resolved, and `entries` is what it held when it was
// opened.
pub type Project {
  pub readonly path: Path,
  pub readonly root: Text,
  pub readonly folder: io.Folder,
  pub readonly entries: List<Entry>,
  top: Entry,
}

pub fn Project.open(path: Path) -> Project {
  folder = io.Folder.open_to_read(path)
  top = tree.describe_top(folder)
  entries = tree.list(folder)
  Project { path, root: io.real_path(path), folder, entries, top }
}

// Returns the paths that have been added, edited or removed since it was opened.
pub fn Project.changes(self) -> List<Text> {
  changes.between([@top] + @entries, [tree.describe_top(@folder)] + tree.list(@folder))
}

// Returns the fingerprints of the regular files among these entries.
pub fn Project.fingerprints(self, entries: [Entry]) -> List<Fingerprint> {
  files = entries.filter(entry => entry.kind is :file)
  files.map(entry => Fingerprint.of(@folder.open(entry.path)))
}

// Returns the files among `entries` that have one of these contents. An empty file is no copy of
// anything.
pub fn Project.copies_of(self, originals: [Fingerprint], entries: [Entry]) -> List<Text> {
  wanted = Set.of(originals)
  sizes = Set.of(originals.map(original => original.size))
  suspects = entries.filter(entry => entry.size > 0 and sizes.has(entry.size))
  paths = suspects.map(entry => entry.path)
  paths.filter(path => wanted.has(Fingerprint.of(@folder.open(path))))
}

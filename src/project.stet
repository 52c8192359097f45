// The user's original folder. It's only ever opened to read.
import io
import ./changes
import ./links { Links }
import ./tree { Entry }

// `root` is its absolute path with links resolved, and `entries` is what it held when it was
// opened.
pub type Project {
  pub readonly path: Path,
  pub readonly root: Text,
  pub readonly folder: io.Folder,
  pub readonly entries: List<Entry>,
  pub readonly links: Links,
  top: Entry,
}

pub fn Project.open(path: Path) -> Project {
  folder = io.Folder.open_to_read(path)
  top = tree.describe_top(folder)
  entries = tree.list(folder)
  Project {
    path,
    root: io.real_path(path),
    folder,
    entries,
    links: Links.among(entries, path),
    top,
  }
}

// Returns the paths that have been added, edited or removed since it was opened.
pub fn Project.changes(self) -> List<Text> {
  changes.between([@top] + @entries, [tree.describe_top(@folder)] + tree.list(@folder))
}

// Returns the paths of those `others` that are the project's own files under another name.
pub fn Project.hard_links_among(self, others: [Entry]) -> List<Text> {
  inodes = Set.of(@entries.map(entry => entry.inode))
  others.filter(other => other.kind is :file and inodes.has(other.inode)).map(other => other.path)
}

// The user's original folder. It's only ever opened to read.
import io
import ./changes
import ./compressed { GzipTrailer }
import ./fingerprint { Fingerprint }
import ./links { Links }
import ./tree { Entry }

// `root` is its absolute path with links resolved, and `entries` is what it held when it was
// opened.
pub type Project {
  pub readonly path: Path,
  pub readonly root: Text,
  pub readonly folder: io.Folder,
  pub readonly entries: List<Entry>,
  pub readonly links: Links,
  top: Entry,
}

pub fn Project.open(path: Path) -> Project {
  folder = io.Folder.open_to_read(path)
  top = tree.describe_top(folder)
  entries = tree.list(folder)
  Project {
    path,
    root: io.real_path(path),
    folder,
    entries,
    links: Links.among(entries, path),
    top,
  }
}

// Returns the paths that have been added, edited or removed since it was opened.
pub fn Project.changes(self) -> List<Text> {
  changes.between([@top] + @entries, [tree.describe_top(@folder)] + tree.list(@folder))
}

// Returns the entries that a link gives another name, one that `is_marked`. That includes all
// that's in a linked folder, and whatever the links in there lead to.
pub fn Project.behind_links(self, is_marked: fn(Entry) -> Bool) -> List<Entry> {
  var found = Set<Text>()
  loop {
    behind = @entries.filter(entry => {
      @links.other_names(entry.path)
        .any(((link, name)) => found.has(link) or is_marked(Entry { ..entry, path: name }))
    })

    if behind.size == found.size { return behind }
    found = Set.of(behind.map(entry => entry.path))
  }
}

// Returns the fingerprints of the regular files among these entries.
pub fn Project.fingerprints(self, entries: [Entry]) -> List<Fingerprint> {
  files = entries.filter(entry => entry.kind is :file)
  files.map(entry => Fingerprint.of(@folder.open(entry.path)))
}

// Returns the files among `entries` that have one of these contents, plain or gzipped. An empty
// file is no copy of anything.
pub fn Project.copies_of(self, originals: [Fingerprint], entries: [Entry]) -> List<Text> {
  wanted = Set.of(originals.filter(original => original.size > 0))
  if wanted.is_empty() { return [] }

  sizes = Set.of(wanted.map(original => original.size))
  trailers = Set.of(wanted.map(original => GzipTrailer.for_contents(original)))
  entries.filter_map(entry => {
    if entry.kind is not :file { return none }
    file = @folder.open(entry.path)
    is_copy = (sizes.has(entry.size) and wanted.has(Fingerprint.of(file)))
      or (GzipTrailer.in_file(file) is some(trailer) and trailers.has(trailer))
    if is_copy { entry.path } else { none }
  })
}

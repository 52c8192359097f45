// The user's original folder. It's only ever opened to read.
import io
import ./changes
import ./compressed { GzipTrailer }
import ./fingerprint { Fingerprint }
import ./links { Links }
import ./tree { Entry }

// `root` is its absolute path with links resolved, and `entries` is what it held when it was
// opened.
pub type Project {
  pub readonly path: Path,
  pub readonly root: Text,
  pub readonly folder: io.Folder,
  pub readonly entries: List<Entry>,
  pub readonly links: Links,
  top: Entry,
}

pub fn Project.open(path: Path) -> Project {
  folder = io.Folder.open_to_read(path)
  top = tree.describe_top(folder)
  entries = tree.list(folder)
  Project {
    path,
    root: io.real_path(path),
    folder,
    entries,
    links: Links.among(entries, path),
    top,
  }
}

// Returns the paths that have been added, edited or removed since it was opened.
pub fn Project.changes(self) -> List<Text> {
  changes.between([@top] + @entries, [tree.describe_top(@folder)] + tree.list(@folder))
}

// Returns the entries that a link gives another name, one that `is_marked`. That includes all
// that's in a linked folder, and whatever the links in there lead to.
pub fn Project.behind_links(self, is_marked: fn(Entry) -> Bool) -> List<Entry> {
  var found = Set<Text>()
  loop {
    behind = @entries.filter(entry => {
      @links.other_names(entry.path)
        .any(((link, name)) => found.has(link) or is_marked(Entry { ..entry, path: name }))
    })

    if behind.size == found.size { return behind }
    found = Set.of(behind.map(entry => entry.path))
  }
}

// Returns the fingerprints of the regular files among these entries.
pub fn Project.fingerprints(self, entries: [Entry]) -> List<Fingerprint> {
  files = entries.filter(entry => entry.kind is :file)
  files.map(entry => Fingerprint.of(@folder.open(entry.path)))
}

// Returns the files among `entries` that have one of these contents, even if either has been
// gzipped. An empty file is no copy of anything.
pub fn Project.copies_of(self, originals: [Fingerprint], entries: [Entry]) -> List<Text> {
  wanted = Set.of(originals.filter(original => original.size > 0))
  if wanted.is_empty() { return [] }

  // Only a file whose size gives it a chance is read in full.
  packed = Set.of(wanted.filter_map(original => original.packed).filter(held => held.size > 0))
  trailers = packed.union(Set.of(wanted.map(original => GzipTrailer.for_contents(original))))
  sizes = Set.of(trailers.map(trailer => trailer.size))
  entries.filter_map(entry => {
    if entry.kind is not :file { return none }
    file = @folder.open(entry.path)
    if GzipTrailer.in_file(file) is some(trailer) and trailers.has(trailer) { return entry.path }
    if not sizes.has(u32.wrap(file.size())) { return none }

    contents = Fingerprint.of(file)
    is_copy = wanted.has(contents) or packed.has(GzipTrailer.for_contents(contents))
    if is_copy { entry.path } else { none }
  })
}

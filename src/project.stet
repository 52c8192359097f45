// The user's original folder. It's only ever opened to read.
import io
import ./changes
import ./digest { Digest }
import ./fingerprint { Fingerprint }
import ./gzip_trailer { GzipTrailer }
import ./links { Links }
import ./patterns { Name }
import ./templates { Templates }
import ./tree { Entry }

// `root` is its absolute path with links resolved, and `entries` is what it held when it was
// opened.
pub type Project {
  pub readonly path: Path,
  pub readonly root: Text,
  pub readonly folder: io.Folder,
  pub readonly entries: List<Entry>,
  pub readonly links: Links,
  top: Entry,
}

pub fn Project.open(path: Path) -> Project {
  folder = io.Folder.open_to_read(path)
  top = tree.describe_top(folder)
  entries = tree.list(folder)
  Project {
    path,
    root: io.real_path(path),
    folder,
    entries,
    links: Links.among(entries, path),
    top,
  }
}

// Returns the paths that have been added, edited or removed since it was opened.
pub fn Project.changes(self) -> List<Text> {
  changes.between([@top] + @entries, [tree.describe_top(@folder)] + tree.list(@folder))
}

// Returns the paths of those `others` that are the project's own files under another name.
pub fn Project.hard_links_among(self, others: [Entry]) -> List<Text> {
  inodes = Set.of(@entries.map(entry => entry.inode))
  others.filter(other => other.kind is :file and inodes.has(other.inode)).map(other => other.path)
}

// Returns the entries that a link gives another name, one that `is_marked`. That includes all
// that's in a linked folder, and whatever the links in there lead to. What's outside the project
// has no entry, so each link that leads to it stands for it.
pub fn Project.behind_links(self, is_marked: fn(Name) -> Bool) -> List<Entry> {
  var found = @paths_behind_links(is_marked)
  marked_links = @entries.filter(entry => {
    entry.kind is :link and (found.has(entry.path) or is_marked(Name.unknown(entry.path)))
  })

  found.extend(@links.sharing_outside_with(marked_links.map(entry => entry.path)))
  @entries.filter(entry => found.has(entry.path))
}

fn Project.paths_behind_links(self, is_marked: fn(Name) -> Bool) -> Set<Text> {
  var found = Set<Text>()
  loop {
    behind = @entries.filter(entry => {
      @links.other_names(entry.path)
        .any(((link, path)) => found.has(link) or is_marked(Name { ..Name.of(entry), path }))
    })

    if behind.size == found.size { return found }
    found = Set.of(behind.map(entry => entry.path))
  }
}

// Returns the fingerprints of these files, and of the files outside that these links lead to.
pub fn Project.fingerprints(self, entries: [Entry]) -> List<Fingerprint> {
  @map_contents(entries, file => Fingerprint.of(file))
}

// Returns the digests of those of the same files that have a match.
pub fn Project.dated_digests(self, entries: [Entry], varies: Templates) -> List<Digest> {
  if varies.is_empty() { return [] }
  @map_contents(entries, file => digest.scan(file, varies).0).filter(one => one.match_count > 0)
}

fn Project.map_contents<T: Owned>(
  self,
  entries: [Entry],
  reduce: fn(io.File) -> T fails io.Error,
) -> List<T> {
  var found = List<T>()
  for entry in entries {
    if @contents_of(entry) is some(file) {
      found.push(reduce(file))
    } else if entry.kind is :link and @links.open_outside_folder(entry.path) is some(folder) {
      files = tree.list(folder).filter(inner => inner.kind is :file)
      found.append(files.map(inner => reduce(folder.open(inner.path))))
    }
  }

  found
}

// A link to one of the project's files has none, since that file has an entry of its own.
fn Project.contents_of(self, entry: Entry) -> io.File? {
  match entry.kind {
    :file => @folder.open(entry.path)
    :link => @links.open_outside_file(entry.path)
    :folder | :unusable => none
  }
}

// Returns the files among `entries` that have one of these contents, even if either has been
// gzipped. An empty file is no copy of anything.
pub fn Project.copies_of(self, originals: [Fingerprint], entries: [Entry]) -> List<Text> {
  wanted = Set.of(originals.filter(original => original.size > 0))
  largest = wanted.map(original => original.max_unpacked_size()).max() else return []

  // Only a file whose size gives it a chance is read in full.
  packed = Set.of(wanted.filter_map(original => original.packed).filter(held => held.size > 0))
  trailers = packed.union(Set.of(wanted.map(original => original.trailer_if_gzipped())))
  sizes = Set.of(trailers.map(trailer => trailer.size))
  entries.filter_map(entry => {
    file = try @contents_of(entry)
    if GzipTrailer.in_file(file, largest) is some(trailer) and trailers.has(trailer) {
      return entry.path
    }

    if not sizes.has(u32.wrap(file.size())) { return none }

    contents = Fingerprint.of(file)
    is_copy = wanted.has(contents) or packed.has(contents.trailer_if_gzipped())
    if is_copy { entry.path } else { none }
  })
}

// Returns the files among `entries` that are the same result as one of these, whatever their
// matches hold. An original with no match only has exact copies, which are left to `copies_of`.
pub fn Project.dated_copies_of(
  self,
  originals: [Digest],
  entries: [Entry],
  varies: Templates,
) -> List<Text> {
  wanted = Set.of(originals.filter(original => original.match_count > 0))
  smallest = wanted.map(original => original.min_file_size()).min() else return []
  largest = wanted.map(original => original.max_file_size()).max() else return []
  entries.filter_map(entry => {
    file = try @contents_of(entry)
    is_copy = smallest <= file.size() <= largest and wanted.has(digest.scan(file, varies).0)
    if is_copy { entry.path } else { none }
  })
}

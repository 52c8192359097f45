// Lists what's below a folder. Paths are relative to that folder, as in data/waves.csv.
import file_details
import file_trees
import io
import system { FileTime }
import unix { Metadata }

// What's `unusable` can't be copied: a pipe, a socket, a device or something that's unreadable.
pub type Kind = file | link | folder | unusable

// `changed` is the inode's ctime, which any edit moves and no program can put back.
pub data Entry {
  path: Text,
  kind: Kind = :file,
  size: Int = 0,
  rights: Rights = Rights {},
  changed: FileTime = epoch,
  accessed: FileTime = epoch,
  inode: Inode = Inode {},
}

// Hard links to one file share this. On some disks it changes as time passes.
pub data Inode { device: Int = 0, number: Int = 0 }

pub data Rights { mode: Int = 0, user: Int = 0, group: Int = 0 }

pub const epoch = FileTime.from_seconds(0)

// A folder comes before what it holds. Links aren't followed.
pub fn list(top: io.Folder) -> List<Entry> {
  var entries = Map<Text, Entry>()
  file_trees.walk_in(top, found => {
    path = system.decode_file_name(found.relative_path)
    match found.event {
      :found(_) => if describe(found, path) is some(entry) { entries[path] = entry }
      :failed(:denied) => entries.get_or_insert(path, Entry { path }).kind = :unusable
      :failed(reason) => fail top.error(path, reason)
      :leaving(..) => {}
    }

    :enter
  })

  entries.values()
}

// Returns none if it has just been removed.
fn describe(found: file_trees.WalkEntry, path: Str) -> Entry? {
  // A folder may let its names be listed, and nothing more.
  metadata = file_trees.metadata_of(found) catch io.Error { reason: :denied, .. } {
    return Entry { path, kind: :unusable }
  }

  details = try metadata
  kind = kind_of(details)
  Entry.from(path, if kind is :file and not is_readable(found) { :unusable } else { kind }, details)
}

pub fn kind_of(details: Metadata) -> Kind {
  match details.kind {
    :file => :file
    :link => :link
    :folder => :folder
    else => :unusable
  }
}

// The folder's own entry, which `list` leaves out. Its path is a dot.
pub fn describe_top(top: io.Folder) -> Entry {
  Entry.from(".", :folder, file_details.metadata_of(top))
}

pub fn Entry.from(path: Str, kind: Kind, details: Metadata) -> Entry {
  Entry {
    path,
    kind,
    size: if kind is :file { details.size } else { 0 },
    rights: Rights { mode: details.mode, user: details.user, group: details.group },
    changed: details.changed,
    accessed: details.accessed,
    inode: Inode { device: details.device, number: details.inode },
  }
}

fn is_readable(found: file_trees.WalkEntry) -> Bool {
  _ = file_trees.open_entry(found) catch io.Error { reason: :denied, .. } { return false }
  true
}

// For a/b/c, these are a and a/b.
pub fn folders_above(path: Str) -> List<Text> {
  var folders = List<Text>()
  for at, byte in path.bytes {
    if byte == '/' { folders.push(path[..at]) }
  }

  folders
}

// Returns these paths, and every folder that leads to one of them.
pub fn with_folders(paths: [Text]) -> Set<Text> {
  claim every path: Text {
    result.has(path) == (paths.has(path) or leads_to_any(path, paths))
  }

  var all = Set.of(paths)
  for at, path in paths {
    invariant every other: Text {
      all.has(other) == (paths.has(other) or leads_to_any(other, paths[..at]))
    }

    all.extend(folders_above(path))
  }

  all
}

pub spec fn leads_to_any(folder: Text, paths: [Text]) -> Bool {
  any path in paths { folders_above(path).has(folder) }
}

// Whether `path` is `folder` or lies below it. This goes by spelling, so resolve links first.
pub fn is_within(path: Str, folder: Str) -> Bool {
  path == folder or path.starts_with("{folder.trim_suffix("/")}/")
}

pub fn is_within_any(path: Str, others: Set<Text>) -> Bool {
  others.has(path) or folders_above(path).any(folder => others.has(folder))
}

pub fn overlap(first: Str, second: Str) -> Bool {
  is_within(first, second) or is_within(second, first)
}

expect folders_above("a/b/c") == ["a", "a/b"]
expect folders_above("a") == []
expect is_within("/a/b", "/a") and is_within("/a", "/a") and is_within("/a", "/")
expect not is_within("/ab", "/a") and not is_within("/a", "/a/b")

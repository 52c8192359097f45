// Compares two listings of one folder.
import ./tree { Entry }

// Returns the paths that have been added, edited or removed, sorted.
pub fn between(before: [Entry], after: [Entry]) -> List<Text> {
  var earlier = Map.of(before, entry => (entry.path, entry))
  var changed = List<Text>(), touched_folders = List<Text>()
  for entry in after {
    match compare(earlier.swap_remove(entry.path), entry) {
      :same => {}
      :touched_folder => touched_folders.push(entry.path)
      :changed => changed.push(entry.path)
    }
  }

  // A folder's time moves with what it holds, and that's reported by its own name.
  changed.append(earlier.keys())
  explained = Set.of(changed.map(path => tree.folders_above(path).last() else "."))
  (changed + touched_folders.filter(path => not explained.has(path))).sorted()
}

type Comparison = same | touched_folder | changed

fn compare(before: Entry?, now: Entry) -> Comparison {
  // Reading is all that can be done to a file or a folder without its being noticed.
  claim (result is :same)
    == (before is some(then)
      and Entry { ..then, path: now.path, accessed: now.accessed, inode: now.inode } == now)

  // A folder that has been opened to others is named, whatever else has happened in it.
  claim if before?.rights != now.rights { result is :changed }

  earlier = before else return :changed
  if earlier.kind != now.kind or earlier.size != now.size or earlier.rights != now.rights {
    return :changed
  }

  if earlier.changed == now.changed { return :same }
  if now.kind is :folder { :touched_folder } else { :changed }
}

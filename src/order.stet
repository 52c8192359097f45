// Decides which files to try withholding first, and which to try together.
import ./tree { Entry }

// All the sensitive entries are tried at once, while anything that could stand in for them is still
// there. After that, neighbors share a group if the reference run `used` both or neither, so
// clutter usually goes in a few runs however much there is.
pub fn groups(entries: [Entry], sensitive: Set<Text>, used: Set<Text>) -> List<List<Text>> {
  paths = by_priority(entries, sensitive, used).map(entry => entry.path)
  var planned: List<List<Text>> = [paths.filter(path => sensitive.has(path))]
  for group in paths.chunks_by(path => (sensitive.has(path), used.has(path))) {
    planned.push(group)
  }

  planned.dedup()
  planned
}

// Folders have no size, so they come last. Ties are broken so as to make few groups.
fn by_priority(entries: [Entry], sensitive: Set<Text>, used: Set<Text>) -> List<Entry> {
  claim is_permutation(result, entries)
  claim every at in 1..result.size { may_come_before(result[at - 1], result[at], sensitive) }

  entries.sorted_by(entry => (not sensitive.has(entry.path), -entry.size, used.has(entry.path)))
}

spec fn may_come_before(first: Entry, second: Entry, sensitive: Set<Text>) -> Bool {
  if sensitive.has(first.path) == sensitive.has(second.path) {
    first.size >= second.size
  } else {
    sensitive.has(first.path)
  }
}

test "sensitive files come first, then large ones, grouped by whether they were used" {
  entries = [
    Entry { path: "data", kind: :folder },
    Entry { path: "data/empty" },
    Entry { path: "names", size: 2 },
    Entry { path: "phones", size: 1 },
    Entry { path: "script", size: 10 },
    Entry { path: "slides", size: 500 },
    Entry { path: "video", size: 900 },
  ]
  expect groups(entries, Set.of(["names", "phones"]), Set.of(["names", "script"])) == [
    ["names", "phones"],
    ["names"],
    ["phones"],
    ["video", "slides"],
    ["script"],
    ["data", "data/empty"],
  ]
}

import system { FileTime }
import ./tree { Rights }

const listing: List<Entry> = [
  Entry { path: ".", kind: :folder },
  Entry { path: "data", kind: :folder },
  Entry { path: "data/names" },
]

type Index = Int where 0 <= it < 3
type Action = read(Index) | touch(Index) | open_up(Index) | remove(Index) | add

fn listing_after(actions: [Action]) -> List<Entry> {
  later = FileTime.from_seconds(5)
  var entries = copy listing, removed = Set<Text>()
  for action in actions {
    match action {
      :read(at) => entries[at].accessed = later
      :touch(at) => entries[at].changed = later
      :open_up(at) => entries[at].rights = Rights { mode: 0o777 }
      :remove(at) => removed.add(entries[at].path)
      :add => entries.push_unique(Entry { path: "data/new" })
    }
  }

  entries.filter(entry => not removed.has(entry.path))
}

test "a folder's time is only left out if a change directly in it is named" {
  expect between(listing, listing_after([:touch(1), :add])) == ["data/new"]
  expect between(listing, listing_after([:touch(0), :touch(1), :add])) == [".", "data/new"]
  expect between(listing, listing_after([:touch(1)])) == ["data"]
  expect between(listing, listing_after([:open_up(1), :touch(1), :add])) == ["data", "data/new"]
}

test "anything but reading is noticed" (actions: List<Action>) {
  expect between(listing, listing_after(actions)).is_empty()
    == actions.all(action => action is :read(_))
}

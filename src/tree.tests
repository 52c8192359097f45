// The claims of the search, the fence and the staging all rely on these functions.

// With so few names, and some that begin alike, two paths often nearly match.
table Name | spelling: Str {
  short    | "a"
  longer   | "ab"
  dotted   | "a."
  accented | "é"
}

type Names = List<Name> where 1 <= it.size <= 4

fn path_of(names: [Name]) -> Text { names.map(name => name.spelling).join("/") }

fn begins_with(names: [Name], start: [Name]) -> Bool { names.first_items(start.size) == start }

test "paths are compared name by name" (first: Names, second: Names) {
  (path, other) = (path_of(first), path_of(second))
  expect is_within(path, other) == begins_with(first, second)
  expect is_within("/{path}", "/{other}") == begins_with(first, second)
  expect is_within("/{path}", "/") and not is_within("/", "/{path}")
  expect is_within_any(path, Set.of([other])) == begins_with(first, second)
  expect overlap(path, other) == (begins_with(first, second) or begins_with(second, first))
}

test "the folders above a path are its shorter beginnings" (names: Names) {
  expect folders_above(path_of(names))
    == List.filled_by(names.size - 1, last => path_of(names[..last + 1]))
}

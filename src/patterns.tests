fn covers(pattern: Str, path: Str) -> Bool { Patterns.parse([pattern]).cover(Entry { path }) }

test "a folder's pattern covers all that's in it" {
  pattern = each("results", "results/", "./results/", "/results", "results/**")
  expect covers(pattern, "results/figures/ages.png")
  expect not covers(pattern, "results.R")
}

test "a bare name matches at any depth, and a path only from the top" {
  expect covers("*.csv", "old/table.csv") and covers("table.csv", "old/table.csv")
  expect not covers("./table.csv", "old/table.csv") and not covers("a/*.csv", "old/a/table.csv")
}

test "a folder's pattern covers whatever may be a folder, but not a file or a link of that name" {
  patterns = Patterns.parse(["docs/"])
  expect patterns.cover_name(each(Name.folder("docs"), Name.unknown("docs")))
  expect not patterns.cover_name(Name.file("docs"))

  entry = Entry { path: "docs", kind: each(tree.Kind.all) }
  expect patterns.cover(entry) == (entry.kind is :folder)
  expect patterns.cover_name(Name.of(entry)) == (entry.kind is :folder)
}

test "a pattern that could match nothing is refused" {
  expect Patterns.parse([each("", "[a", "!a")]) fails :bad_pattern(_)
}

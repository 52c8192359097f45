fn covers(pattern: Str, path: Str) -> Bool { Patterns.parse([pattern]).cover(Entry { path }) }

test "a folder's pattern covers all that's in it" {
  pattern = each("results", "results/", "./results/", "/results", "results/**")
  expect covers(pattern, "results/figures/ages.png")
  expect not covers(pattern, "results.R")
}

test "a bare name matches at any depth, and a path only from the top" {
  expect covers("*.csv", "old/table.csv") and covers("table.csv", "old/table.csv")
  expect not covers("./table.csv", "old/table.csv") and not covers("a/*.csv", "old/a/table.csv")
}

test "a pattern that could match nothing is refused" {
  expect Patterns.parse([each("", "[a", "!a")]) fails :bad_pattern(_)
}

fn sample() -> Candidates {
  entries = [
    Entry { path: "backup.csv" },
    Entry { path: "pipe", kind: :unusable },
    Entry { path: "results", kind: :folder },
    Entry { path: "results/latest", kind: :link },
    Entry { path: "results/table.csv" },
    Entry { path: "run.R" },
  ]

  Candidates.among(entries, Patterns.parse(["results/"]))
}

test "old outputs are left out, but not their folder" {
  expect sample().paths() == ["backup.csv", "results", "run.R"]
  expect sample().old_outputs == Set.of(["results/latest", "results/table.csv"])
}

test "their folder is an old output too once it has been ruled out" {
  var candidates = sample()
  expect candidates.rule_out_output_folders()
  expect candidates.paths() == ["backup.csv", "run.R"]
  expect candidates.old_outputs == Set.of(["results", "results/latest", "results/table.csv"])
  expect not candidates.rule_out_output_folders()
}

test "a copy under another name can be ruled out" {
  var candidates = sample()
  candidates.rule_out_copies(["backup.csv"])
  expect candidates.paths() == ["results", "run.R"]
}

test "named candidates come once each, in the project's order" {
  named = sample().named(["run.R", "results/table.csv", "backup.csv", "run.R"])
  expect named.map(entry => entry.path) == ["backup.csv", "run.R"]
}

// The results that are already in the project. They may just be out of date, but they're also the
// only sign that the reference run itself fell back on a default.
import ./evidence { Difference }
import ./outputs { Outputs }
import ./patterns { Patterns }
import ./problem { Problem }
import ./project { Project }
import ./tree { Entry }

// `names` has every old output, even one that holds no result, such as a link to nowhere.
pub data OldResults { names: Set<Text>, files: Outputs }

pub fn OldResults.find(project: Project, patterns: Patterns) -> OldResults {
  matched = project.entries.filter(entry => entry.kind is not :folder and patterns.cover(entry))
  collected = outputs.collect(project.path, project.entries, patterns)
  names = Set.of(matched.map(entry => entry.path) + collected.outputs.keys())
  OldResults { names: names.union(collected.uncomparable), files: collected.outputs }
}

// A pattern that has no effect is probably a typo.
pub fn OldResults.check_stale(self, stale: Patterns) {
  if stale.first_unused(@names.keys()) is some(pattern) { fail Problem.nothing_stale(pattern) }
}

// Returns those that a run didn't write, or wrote differently.
pub fn OldResults.unmatched(self, fresh: Outputs) -> List<Text> {
  @files.filter((name, output) => fresh.get(name)?.fingerprint != output.fingerprint).keys()
}

pub spec fn are_reproduced(found: OldResults, fresh: Outputs, stale: Patterns) -> Bool {
  every path, output in found.files {
    fresh.get(path)?.fingerprint == output.fingerprint
      or output.fingerprint.size == 0
      or stale.cover(Entry { path })
  }
}

// Returns how a run differs from the old results that it has to match.
pub fn OldResults.objections_to(self, fresh: Outputs, stale: Patterns) -> List<Difference> {
  claim if succeeds { result.is_empty() == are_reproduced(self, fresh, stale) }

  var differences = List<Difference>()
  for path, output in @files {
    if output.fingerprint.size == 0 or stale.cover(Entry { path }) { continue }
    if outputs.change_in(output, fresh.get(path)) is some(change) {
      differences.push(Difference { output: path, change })
    }
  }

  differences
}

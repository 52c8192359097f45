// One whole study of a project: the reference run, and then the search.
import io
import ./candidates { Candidates }
import ./changes
import ./digest { Digest }
import ./evidence { Evidence }
import ./keep
import ./leftovers
import ./order
import ./outputs
import ./patterns { Patterns }
import ./plan { Plan }
import ./problem { Problem }
import ./project { Project }
import ./reference { Reference, is_verdict_on_a_run, is_verdict_on_last_run }
import ./reference_run
import ./search { NeededPath, Trials }
import ./staging
import ./tree { Entry }
import ./workshop { Workshop }

// A member of the final set that the analysis couldn't do without.
pub data Needed { entry: Entry, evidence: Evidence, is_sensitive: Bool = false }

// An output of the reference run that was compared.
pub data Reproduced { name: Text, digest: Digest, longest_match: List<u8> = [] }

// The final set is what's `needed`, and what the user asked to have `kept`. Of its links,
// `outside_links` have no target among the project's files, and `redirected_links` were tested with
// another target than the original has.
pub data Findings {
  needed: List<Needed>,
  kept: List<Entry> = [],
  candidates: Candidates,
  keep: Patterns = Patterns.empty(),
  sensitive: Set<Text>,
  outputs: List<Reproduced>,
  run_count: Int,
  broken_links: List<keep.BrokenLink> = [],
  outside_links: List<Text> = [],
  redirected_links: List<Text> = [],
  ignored: List<Text> = [],
  unlike_old_outputs: List<Text> = [],
  changed_meanwhile: List<Text> = [],
  changed_outside: List<Text> = [],
}

// The whole of the final set.
pub fn Findings.paths(self) -> List<Text> {
  @needed.map(one => one.entry.path) + @kept.map(entry => entry.path)
}

// The final set's files and links, in the project's order.
pub fn Findings.files(self) -> List<Entry> {
  @candidates.named(@paths()).filter(entry => entry.kind is not :folder)
}

// It goes without saying that a file needs the folder that it's in.
pub fn without_implied_folders(needed: [Needed]) -> List<Needed> {
  implied = Set.of(needed.flat_map(one => tree.folders_above(one.entry.path)))
  needed.filter(one => not implied.has(one.entry.path))
}

// `scratch` is an empty, private folder for the runs.
pub fn conduct(project: Project, plan: Plan, scratch: Path) -> Findings {
  // The last run was of just the final set, and it reproduced the reference.
  claim if succeeds {
    any reference_run.establish returned established {
      is_verdict_on_last_run(none, result.paths(), established)
        and identical(result.candidates, established.candidates)
    }
  }

  // Each needed file's evidence is what went wrong in a run of that set without it.
  claim if succeeds {
    any reference_run.establish returned established {
      are_justified(result.needed, result.kept.map(entry => entry.path), established)
    }
  }

  // Each one that's sensitive is flagged.
  claim if succeeds {
    every one in result.needed { one.is_sensitive == plan.sensitive.has(one.entry.path) }
  }

  // The rest of the set is what the user asked to keep, and none of those files is sensitive.
  claim if succeeds {
    keep.is_kept_as_asked(result.kept, result.candidates.entries, plan)
      and identical(result.keep, plan.keep)
  }

  // Every output, old or new, is read with the user's templates and ignored by their patterns.
  claim before outputs.Output.at(_, varies) { identical(varies, plan.varies) }
  claim before outputs.collect(_, _, _, ignore, _) { identical(ignore, plan.ignore) }

  // The findings have each of the reference's outputs that was ignored, and each one's matches.
  claim if succeeds {
    any reference_run.establish returned established {
      result.ignored == established.ignored and every name, output in established.outputs {
        any listed in result.outputs { listed.name == name and listed.digest == output.digest }
      }
    }
  }

  // No run is given a file or a link that an output pattern matches.
  claim before staging.copy_entry(_, entry, _) {
    entry.kind is :folder or not plan.outputs.cover(entry)
  }

  outside = leftovers.list(plan.analysis.fence)
  var workshop = Workshop(project, plan, scratch)
  expected = reference_run.establish(edit workshop, project, plan)
  candidates = expected.candidates
  keep.Split { kept, searched } = keep.split(candidates.entries, plan)
  groups = order.groups(searched, plan.sensitive, expected.used)

  var trials = StagedTrials { workshop, expected, kept: kept.map(entry => entry.path) }
  needed_paths = with Trials = edit trials {
    search.minimize(searched.map(entry => entry.path), groups)
  }

  needed = describe(project, needed_paths, plan.sensitive)

  // These restate the search's claims, which are about its answers, in terms of real runs.
  prove needed.map(one => one.entry.path) == needed_paths.map(one => one.path)
  prove is_verdict_on_last_run(none, needed.map(one => one.entry.path) + trials.kept, expected)
  prove are_justified(needed, kept.map(entry => entry.path), expected)

  final_set = candidates.named(needed.map(one => one.entry.path) + trials.kept)
  links = final_set.filter(entry => entry.kind is :link).map(entry => entry.path)

  Findings {
    needed,
    kept,
    candidates,
    keep: plan.keep,
    sensitive: plan.sensitive,
    outputs: expected.outputs.map((name, output) => {
      Reproduced { name, digest: output.digest, longest_match: output.excused.longest }
    }),
    run_count: trials.workshop.run_count,
    broken_links: keep.broken_links(project, kept, final_set.map(entry => entry.path)),
    outside_links: links.filter(link => project.links.destination_outside(link) is not none),
    redirected_links: links.filter(link => project.links.is_redirected(link)),
    ignored: expected.ignored,
    unlike_old_outputs: expected.unlike_old_outputs,
    changed_meanwhile: project.changes(),
    changed_outside: changes.between(outside, leftovers.list(plan.analysis.fence)),
  }
}

spec fn are_justified(needed: [Needed], kept: [Text], expected: Reference) -> Bool {
  paths = needed.map(one => one.entry.path)
  every one in needed {
    rest = paths.filter(path => not tree.is_within(path, one.entry.path))
    is_verdict_on_a_run(one.evidence, rest + kept, expected)
  }
}

// The search never sees the `kept` paths. They're added to each of its runs.
type StagedTrials { workshop: Workshop, expected: Reference, kept: List<Text> }

StagedTrials is Trials {
  fn run(edit self, staged: [Text]) -> Trials.run {
    // The search's claims are about these answers, so this joins them to the runs.
    claim if result is :reproduced { is_verdict_on_last_run(none, staged + @kept, @expected) }
    claim if result is :refuted(evidence) {
      is_verdict_on_last_run(evidence, staged + @kept, @expected)
    }

    // Every run has the same kept paths, and the same results to match.
    claim identical(@kept, old @kept) and identical(@expected, old @expected)

    evidence = @expected.test(edit @workshop, staged + @kept) catch e {
      return match e {
        Problem(problem) => :broke(problem)
        io.Error(cause) => :broke(:file(cause))
      }
    }

    if evidence is some(found) { :refuted(found) } else { :reproduced }
  }
}

fn describe(project: Project, needed_paths: [NeededPath], sensitive: Set<Text>) -> List<Needed> {
  // Each needed path is listed with its own evidence, and is flagged if it's sensitive.
  claim if succeeds {
    result.size == needed_paths.size and every at, needed in result {
      needed.entry.path == needed_paths[at].path
        and needed.evidence == needed_paths[at].evidence
        and needed.is_sensitive == sensitive.has(needed.entry.path)
    }
  }

  needed_paths.map(one => {
    entry = project.entries.first_where(listed => listed.path == one.path)
      else panic("only the project's entries are tried")
    Needed { entry, evidence: one.evidence, is_sensitive: sensitive.has(one.path) }
  })
}

// One whole study of a project: the reference run, and then the search.
import io
import ./candidates { Candidates }
import ./changes
import ./evidence { Evidence }
import ./fingerprint { Fingerprint }
import ./leftovers
import ./order
import ./plan { Plan }
import ./problem { Problem }
import ./project { Project }
import ./reference { Reference }
import ./search { Kept, Trials }
import ./tree { Entry }
import ./workshop { Workshop }

// A member of the final set. A link that `leads_outside` has no target among the project's files.
pub data Needed {
  entry: Entry,
  evidence: Evidence,
  is_sensitive: Bool = false,
  leads_outside: Bool = false,
}

pub data Findings {
  needed: List<Needed>,
  candidates: Candidates,
  sensitive: Set<Text>,
  outputs: List<(Text, Fingerprint)>,
  run_count: Int,
  unlike_old_outputs: List<Text> = [],
  changed_meanwhile: List<Text> = [],
  changed_outside: List<Text> = [],
}

// `scratch` is an empty, private folder for the runs.
pub fn conduct(project: Project, plan: Plan, scratch: Path) -> Findings {
  outside = leftovers.list(plan.analysis.fence)
  var workshop = Workshop(project, plan.analysis, scratch)
  expected = reference.establish(edit workshop, project, plan)
  candidates = expected.candidates
  groups = order.groups(candidates.entries, plan.sensitive, expected.used)

  var trials = StagedTrials { workshop, expected }
  kept = with Trials = edit trials { search.minimize(candidates.paths(), groups) }

  Findings {
    needed: describe(project, kept, plan.sensitive),
    candidates,
    sensitive: plan.sensitive,
    outputs: expected.outputs.map((name, output) => (name, output.fingerprint)),
    run_count: trials.workshop.run_count,
    unlike_old_outputs: expected.unlike_old_outputs(project),
    changed_meanwhile: project.changes(),
    changed_outside: changes.between(outside, leftovers.list(plan.analysis.fence)),
  }
}

type StagedTrials { workshop: Workshop, expected: Reference }

StagedTrials is Trials {
  fn run(edit self, staged: [Text]) -> Trials.run {
    evidence = @expected.test(edit @workshop, staged) catch e {
      return match e {
        Problem(problem) => :broke(problem)
        io.Error(cause) => :broke(:file(cause))
      }
    }

    if evidence is some(found) { :refuted(found) } else { :reproduced }
  }
}

fn describe(project: Project, kept: [Kept], sensitive: Set<Text>) -> List<Needed> {
  // Everything that was kept is listed with its own evidence, and is flagged if it's sensitive.
  claim if succeeds {
    result.size == kept.size and every at, needed in result {
      needed.entry.path == kept[at].path
        and needed.evidence == kept[at].evidence
        and needed.is_sensitive == sensitive.has(needed.entry.path)
    }
  }

  kept.map(one => {
    entry = project.entries.first_where(listed => listed.path == one.path)
      else panic("only the project's entries are tried")
    Needed {
      entry,
      evidence: one.evidence,
      is_sensitive: sensitive.has(one.path),
      leads_outside: entry.kind is :link and tree.follow_inside(project.path, one.path) is none,
    }
  })
}

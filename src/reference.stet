// Establishes the results that every later run has to match.
import ./candidates { Candidates }
import ./evidence { Evidence }
import ./outputs { Outputs }
import ./problem { Problem }
import ./project { Project }
import ./staging
import ./workshop { Run, Workshop }

// `used` is what the reference run seemed to read or make, and `timeout` limits each later run.
pub data Reference { candidates: Candidates, outputs: Outputs, used: Set<Text>, timeout: Duration }

// Runs the analysis twice with every candidate. If even those two disagree, a difference would say
// nothing about the files that were withheld.
pub fn establish(
  edit workshop: Workshop,
  project: Project,
  take candidates: Candidates,
  timeout: Duration?,
) -> Reference {
  run = workshop.run(candidates, candidates.paths(), timeout else forever)

  // An analysis that has reached the original mustn't be run again and again.
  changes = project.changes()
  if not changes.is_empty() { fail Problem.project_changed(changes) }

  first = match run {
    :finished(finished) => finished
    :failed(failure) => fail Problem.reference_failed(failure)
  }

  // With a mistyped pattern, the real outputs would be staged and never compared.
  if candidates.outputs.first_unused(first.outputs.keys()) is some(pattern) {
    fail Problem.no_output(pattern)
  }

  reference = Reference {
    candidates,
    outputs: outputs.keep(first.outputs, "{workshop.scratch}/reference"),
    used: staging.used_paths(first.entries),
    timeout: timeout else default_timeout(first.duration),
  }

  if reference.test(edit workshop, candidates.paths()) is some(evidence) {
    fail Problem.unrepeatable(evidence)
  }

  reference
}

// An analysis may wait forever for a file that's withheld.
fn default_timeout(reference_duration: Duration) -> Duration {
  Duration.from_seconds((reference_duration * 10).seconds()) + 30s
}

// Returns none if a fresh folder with just these paths reproduces the reference.
pub fn Reference.test(self, edit workshop: Workshop, paths: [Text]) -> Evidence? {
  @judge(workshop.run(@candidates, paths, @timeout))
}

fn Reference.judge(self, run: Run) -> Evidence? {
  // Exiting with 0 isn't enough, so a quiet fallback that changes any output is caught.
  claim if succeeds {
    (result is none)
      == (run is :finished(finished) and outputs.are_same(@outputs, finished.outputs))
  }

  match run {
    :failed(failure) => :failed(failure)
    :finished(finished) => {
      differences = outputs.compare(@outputs, finished.outputs)
      if differences.is_empty() { none } else { :differed(differences) }
    }
  }
}

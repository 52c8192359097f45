// The results that every later run has to match, and how such a run is judged.
import ./candidates { Candidates }
import ./evidence { Evidence }
import ./outputs { Outputs }
import ./problem { Problem }
import ./templates { Templates }
import ./workshop { Outcome, Workshop }

// `used` is what the reference run seemed to read or make, and `timeout` limits each later run.
pub data Reference {
  candidates: Candidates,
  outputs: Outputs,
  ignored: List<Text>,
  varies: Templates,
  unlike_old_outputs: List<Text>,
  used: Set<Text>,
  timeout: Duration,
}

// Returns none if a fresh folder with just these paths reproduces the reference.
pub fn Reference.test(self, edit workshop: Workshop, paths: [Text]) -> Evidence? {
  claim if succeeds { is_verdict_on_last_run(result, paths, self) }

  loop {
    run = workshop.run(@candidates, paths, @timeout)
    if run.leftovers_read.is_empty() { return @judge(run.outcome) }
    @close_places_of(edit workshop, run.leftovers_read)
  }
}

// The latest run was of these paths among the reference's candidates, it read no leftover, and
// `verdict` is what happened in it.
pub spec fn is_verdict_on_last_run(verdict: Evidence?, paths: [Text], expected: Reference) -> Bool {
  last Workshop.run(candidates: offered, paths: staged) returned run
    and identical(offered, expected.candidates)
    and staged == paths
    and run.leftovers_read.is_empty()
    and is_verdict_on(verdict, run.outcome, expected.outputs)
}

pub spec fn is_verdict_on_a_run(verdict: Evidence?, paths: [Text], expected: Reference) -> Bool {
  any Workshop.run(candidates: offered, paths: staged) returned run {
    identical(offered, expected.candidates)
      and staged == paths
      and run.leftovers_read.is_empty()
      and is_verdict_on(verdict, run.outcome, expected.outputs)
  }
}

// Exiting with 0 isn't enough, so a quiet fallback that changes any output is caught.
spec fn is_verdict_on(verdict: Evidence?, outcome: Outcome, expected: Outputs) -> Bool {
  match outcome {
    :failed(failure) => verdict is some(:failed(quoted)) and quoted == failure
    :finished(finished) => if outputs.are_same(expected, finished.outputs) {
      verdict is none
    } else {
      verdict is some(:differed(differences)) and not differences.is_empty()
    }
  }
}

// The analysis may be able to do without the leftovers, or another program may have been the one
// that read them. So their places are closed. The whole project has to reproduce the reference
// after that, or a withheld file would be blamed for what closing them has broken.
fn Reference.close_places_of(self, edit workshop: Workshop, leftovers: [Text]) {
  workshop.close_places_of(leftovers)
  control = workshop.run(@candidates, @candidates.paths(), @timeout)
  if @judge(control.outcome) is some(evidence) { fail Problem.needs_leftovers(leftovers, evidence) }
}

fn Reference.judge(self, outcome: Outcome) -> Evidence? {
  claim if succeeds { is_verdict_on(result, outcome, @outputs) }

  match outcome {
    :failed(failure) => :failed(failure)
    :finished(finished) => {
      differences = outputs.compare(@outputs, finished.outputs, @varies)
      if differences.is_empty() { none } else { :differed(differences) }
    }
  }
}

// Makes the reference, by running the analysis with everything that may be staged.
import ./candidates { Candidates }
import ./copies
import ./old_outputs { OldOutputs, are_reproduced }
import ./outputs
import ./patterns { Name, Patterns }
import ./plan { Plan }
import ./problem { Problem }
import ./project { Project }
import ./reference { Reference, is_verdict_on_last_run }
import ./staging
import ./workshop { Finished, Workshop }

// Runs the analysis twice with every candidate. If even those two disagree, a difference would say
// nothing about the files that were withheld.
pub fn establish(edit workshop: Workshop, project: Project, plan: Plan) -> Reference {
  // The results to match are those of a real run, and so are the names that were ignored.
  claim if succeeds {
    any Workshop.run returned run {
      run.outcome is :finished(finished)
        and outputs.are_same(finished.outputs, result.outputs)
        and result.ignored == finished.ignored.map(one => one.name.path)
    }
  }

  // There's something to compare, or any run would pass.
  claim if succeeds { not result.outputs.is_empty() }

  // They've been reproduced by the candidates that are left, and so without any late copy.
  claim if succeeds {
    is_verdict_on_last_run(none, result.candidates.paths(), result)
  }

  // The search goes on to leave out what the user's patterns match.
  claim if succeeds { identical(result.candidates.outputs, plan.outputs) }

  // They're the results that the user already has, unless those are empty, stale or ignored.
  claim if succeeds {
    any OldOutputs.find(searched, asked, _) returned found {
      identical(searched, project)
        and identical(asked, plan)
        and are_reproduced(found, result.outputs, plan)
    }
  }

  var candidates = Candidates.among(project.entries, plan.outputs)
  old_outputs = OldOutputs.find(project, plan, candidates.old_outputs)
  old_outputs.check_stale(plan.stale)
  candidates.rule_out_copies(copies.of_old_outputs(old_outputs, candidates, project, plan))

  first = first_run(edit workshop, project, edit candidates, plan, old_outputs)

  // The project has just been seen to be unchanged, which it may not be after the next run.
  objections = old_outputs.objections_to(first.outputs, plan)
  late_copies = copies.of_fresh_outputs(first, candidates, project, plan)
  candidates.rule_out_copies(late_copies)

  reference = Reference {
    candidates,
    outputs: outputs.preserve(first.outputs, "{workshop.scratch}/reference"),
    ignored: first.ignored.map(one => one.name.path),
    varies: plan.varies,
    unlike_old_outputs: old_outputs.unmatched(first.outputs, plan.ignore),
    used: staging.used_paths(first.entries),
    timeout: plan.timeout else default_timeout(first.duration),
  }

  if reference.test(edit workshop, candidates.paths()) is some(evidence) {
    if evidence is :failed(failure) and failure.ending is :left_job {
      fail Problem.reference_failed(failure, candidates.copies.keys())
    }

    if late_copies.is_empty() { fail Problem.unrepeatable(evidence) }
    fail Problem.needs_copies(late_copies, evidence)
  }

  if not objections.is_empty() {
    fail Problem.unlike_old_outputs(objections, candidates.copies.keys())
  }

  reference
}

// Most analyses expect their output folders to exist, but some insist on making them.
fn first_run(
  edit workshop: Workshop,
  project: Project,
  edit candidates: Candidates,
  plan: Plan,
  old_outputs: OldOutputs,
) -> Finished {
  claim if succeeds { not result.outputs.is_empty() }
  claim identical(candidates.outputs, old candidates.outputs)

  run_with_all(edit workshop, project, candidates, plan, old_outputs) catch Problem(stopped_by) {
    if not deserves_retry(stopped_by) { fail stopped_by }
    if not candidates.rule_out_output_folders() { fail stopped_by }
    run_with_all(edit workshop, project, candidates, plan, old_outputs) catch Problem(again) {
      fail if deserves_retry(again) { stopped_by } else { again }
    }
  }
}

// Without its output folder, a background job might end early, and its result would be lost.
fn deserves_retry(problem: Problem) -> Bool {
  match problem {
    :reference_failed(failure, _) => failure.ending is not :left_job
    :no_output(_, _, _) => true
    :nothing_compared(_, wrote_nothing) => wrote_nothing
    else => false
  }
}

fn run_with_all(
  edit workshop: Workshop,
  project: Project,
  candidates: Candidates,
  plan: Plan,
  old_outputs: OldOutputs,
) -> Finished {
  run = workshop.run(candidates, candidates.paths(), plan.timeout else forever)

  // An analysis that has reached the original mustn't be run again and again.
  changes = project.changes()
  if not changes.is_empty() { fail Problem.project_changed(changes) }

  // This run may have read leftovers. If they mattered, the next run will read them too.
  finished = match run.outcome {
    :finished(succeeded) => succeeded
    :failed(failure) => fail Problem.reference_failed(failure, candidates.copies.keys())
  }

  // The data behind these would seem not to be needed.
  if not finished.uncomparable.is_empty() {
    fail Problem.uncomparable(finished.uncomparable.keys())
  }

  check_options(plan, finished, old_outputs, candidates.copies.keys())
  finished
}

// An option that has no effect on the reference run is probably a typo.
fn check_options(plan: Plan, finished: Finished, old_outputs: OldOutputs, left_out: [Text]) {
  claim if succeeds { not finished.outputs.is_empty() }

  ignored = finished.ignored.map(one => one.name)
  unused_ignore = plan.ignore.first_unused(ignored + old_outputs.names())

  // With a mistyped pattern, the real outputs would be staged and never compared.
  for pattern in plan.outputs.unused(finished.outputs.map((path, _) => Name.file(path)) + ignored) {
    if not old_outputs.are_only_ignored(Patterns.parse([pattern]), plan.ignore) {
      fail Problem.no_output(pattern, unused_ignore, left_out)
    }
  }

  if unused_ignore is some(pattern) { fail Problem.nothing_ignored(pattern) }
  if finished.outputs.is_empty() {
    fail Problem.nothing_compared(plan.ignore.texts(), ignored.is_empty())
  }

  used = finished.outputs.map((_, output) => output.excused.templates).flatten()
  if plan.varies.first_unused(used) is some(template) { fail Problem.nothing_varies(template) }
}

// An analysis may wait forever for a file that's withheld.
fn default_timeout(reference_duration: Duration) -> Duration {
  Duration.from_seconds((reference_duration * 10).seconds()) + 30s
}

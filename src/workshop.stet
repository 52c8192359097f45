// Gives each run of the analysis a fresh folder, and gathers what it leaves there.
import file_details
import file_trees
import io
import unix { FileControl }
import ./analysis { Analysis, RunFolder }
import ./candidates { Candidates }
import ./evidence { Failure }
import ./leftovers { Watch }
import ./outputs { Located, Output, Outputs }
import ./patterns { Patterns }
import ./plan { Plan }
import ./project { Project }
import ./staging
import ./templates { Templates }
import ./tree { Entry }

// Standard output's name among the outputs. It's absolute, so no file of a run can have it.
const stdout_name = "/dev/stdout"

pub type Workshop {
  pub readonly scratch: Path,
  pub readonly run_count: Int = 0,
  original: staging.Source,
  analysis: Analysis,
  ignore: Patterns,
  varies: Templates,
}

// `entries` is all that the folder held afterward.
pub data Finished {
  outputs: Outputs,
  ignored: List<Located>,
  uncomparable: Set<Text>,
  entries: List<Entry>,
  duration: Duration,
}

pub type Outcome = finished(Finished) | failed(Failure)

// `leftovers_read` are the files in shared places that were there before the run, and were read.
pub data Run { outcome: Outcome, leftovers_read: List<Text> }

pub fn Workshop.new(project: Project, plan: Plan, scratch: Path) -> Workshop {
  Workshop {
    original: staging.Source(project),
    analysis: plan.analysis,
    ignore: plan.ignore,
    varies: plan.varies,
    scratch,
  }
}

// The outputs' files last until the next run. No two runs have the same path, so an analysis whose
// results depend on where it's run isn't taken for one that reproduces anywhere.
pub fn Workshop.run(edit self, candidates: Candidates, paths: [Text], timeout: Duration) -> Run {
  // The analysis runs once, in a folder that has just been made, and given these paths.
  claim before Analysis.run(_, folder, _) {
    not Analysis.run called and was_made_and_staged(folder, candidates, paths)
  }

  // Outputs are only gathered if it succeeded, and from that same folder.
  claim before outputs.collect(top, _, patterns, ignore, varies) {
    identical(patterns, candidates.outputs)
      and identical(ignore, old @ignore)
      and identical(varies, old @varies)
      and any Analysis.run(_, folder, _) returned none { identical(top, folder.stage()) }
  }

  claim if succeeds {
    match result.outcome {
      :failed(failure) => Analysis.run returned some(failure)
      :finished(finished) => were_gathered(finished.outputs, @analysis.compares_stdout)
    }
  }

  // Each output that was set aside is passed on.
  claim if succeeds and result.outcome is :finished(finished) {
    any outputs.collect returned found { identical(found.ignored, finished.ignored) }
  }

  // The whole run is watched for leftovers.
  claim before Analysis.run(_, _, _) { Watch.start returned _ and not Watch.finish called }
  claim if succeeds {
    last Watch.finish returned read and read == result.leftovers_read
  }

  io.remove_tree(@latest_folder().top, durable: false)
  @run_count += 1
  Log.line("run {@run_count}: {paths.size} of {candidates.entries.size} files and folders")
  folder = @latest_folder()

  // This fails if an earlier run has made the folder, as it could if a shared place holds it.
  file_details.make_folder(folder.top, 0o700, durable: false)
  io.make_folders(folder.stage(), durable: false)
  io.make_folders(folder.temporary(), durable: false)
  stage = io.Folder.open_to_edit(folder.stage())
  staging.stage(@original, candidates, paths, stage)

  // Gathering the outputs is watched too, since a leftover can be moved or linked without a read.
  watch = Watch.start(@analysis.fence, io.real_path(folder.top))
  outcome = @run_staged(folder, stage, candidates.outputs, timeout)
  Run { outcome, leftovers_read: watch.finish() }
}

spec fn was_made_and_staged(folder: RunFolder, candidates: Candidates, paths: [Text]) -> Bool {
  is_new = any file_details.make_folder(made) returned _ { identical(made, folder.top) }
  is_staged = any staging.stage(_, offered, staged, into) returned _ {
    identical(offered, candidates)
      and staged == paths
      and any io.Folder.open_to_edit(opened) returned stage {
        identical(opened, folder.stage()) and identical(stage, into)
      }
  }

  is_new and is_staged and staging.stage.calls.size == 1
}

// These are the files that were found, and what was printed if that's compared.
spec fn were_gathered(written: Outputs, compares_stdout: Bool) -> Bool {
  (written.has(stdout_name) or not compares_stdout) and any outputs.collect returned found {
    every name: Text {
      name == stdout_name or identical(written.get(name), found.outputs.get(name))
    }
  }
}

fn Workshop.run_staged(
  self,
  folder: RunFolder,
  stage: io.Folder,
  patterns: Patterns,
  timeout: Duration,
) -> Outcome {
  started = Clock.monotonic()
  failure = @analysis.run(folder, timeout) catch e {
    unlock_folders(@scratch)
    fail e
  }

  duration = Clock.monotonic() - started
  unlock_folders(@scratch)
  if failure is some(how) { return :failed(how) }

  entries = tree.list(stage)
  collected = outputs.collect(folder.stage(), entries, patterns, @ignore, @varies)
  var written = collected.outputs
  if @analysis.compares_stdout { written[stdout_name] = Output.at(folder.stdout(), @varies) }
  :finished(Finished {
    outputs: written,
    ignored: collected.ignored,
    uncomparable: collected.uncomparable,
    entries,
    duration,
  })
}

// From now on a run can write in the places that hold these files, but can't read there.
pub fn Workshop.close_places_of(edit self, files: [Text]) {
  if edit @analysis.fence is some(fence) { fence.close_places_of(files) }
}

fn Workshop.latest_folder(self) -> RunFolder {
  RunFolder { top: "{@scratch}/run-{@run_count}", number: @run_count }
}

// A folder that the analysis made read-only couldn't be emptied, and may hold sensitive files.
fn unlock_folders(scratch: Path) {
  file_trees.walk_to_edit(scratch, entry => {
    if entry.event is :found(:folder) and file_trees.metadata_of(entry) is some(details) {
      if (details.mode & 0o700) != 0o700 {
        if FileControl.chmod_in(entry.folder, entry.name, 0o700) is :failed(reason) { fail reason }
      }
    }

    :enter
  })
}

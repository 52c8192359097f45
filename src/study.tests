// A fake analysis can't read its folder, so these try the course of a study. The scripts in test/
// try real ones.
import exec { FakeExec, FakeStreams, Script, Scripts }
import system { FakeDisk }
import ./fixtures { plain_plan, project_with }
import ./patterns { Patterns }

with Fs, Disk, FileInfo, FileControl = FakeDisk.new()
with Exec, Scripts = FakeExec.new(), Net = FakeStreams.new()

fn prints(text: Str) -> Script { Script { steps: [:stdout(text)] } }

// Studies a project whose one file is sensitive, while the runs play these scripts in turn.
fn study_with(runs: [Script], outputs: [Text] = []) -> Findings {
  for script in runs { Exec.register_once("make", script) }
  io.make_folders("scratch")
  plan = Plan { ..plain_plan(), outputs: Patterns.parse(outputs), sensitive: Set.of(["names"]) }
  conduct(project_with([("names", "Ann")]), plan, "scratch")
}

test "a sensitive file is needed and flagged if a run without it quietly differs" {
  findings = study_with(["4", "4", "0", "0", "4"].map(prints))
  expect findings.run_count == 5
  expect findings.needed.map(needed => (needed.entry.path, needed.is_sensitive))
    == [("names", true)]
  expect findings.needed[0].evidence is :differed(_)
}

test "there's no search without a sound reference" {
  expect study_with([Script { code: 1 }]) fails Problem.reference_failed(_, _)
}

test "an analysis that doesn't repeat is refused" {
  expect study_with([prints("4"), prints("5")]) fails Problem.unrepeatable(_)
}

test "an output pattern that matches nothing is refused" {
  expect study_with([prints("4")], ["reslts/"]) fails Problem.no_output("reslts/", none, _)
}

test "a full disk isn't blamed on the analysis" {
  project = project_with([("names", "Ann")])
  io.make_folders("scratch")
  Fs.free_bytes = 0
  expect conduct(project, plain_plan(), "scratch") fails io.Error { reason: :full, .. }
}

test "what goes by an output's name, packed or backed up, is left out, and nothing else is" {
  ending = each(".gz", ".zip", ".tar", ".tgz", ".tar.gz", ".tar.zst", ".bak", ".old", ".orig", "~")
  (stem, is_output) = each(
    ("results", true),
    ("results/deep", true),
    ("data/clean", true),
    ("data", false),
    ("results.R", false),
  )

  name = "{stem}{ending}"
  project = project_with([("results/deep/total", "1"), ("data/clean", "2"), (name, "3")])
  plan = Plan { ..plain_plan(), outputs: Patterns.parse(["results/", "clean"]) }

  // The reference run fails, which leaves its folder to look at.
  Exec.register("make", Script { code: 1 })
  io.make_folders("scratch")
  expect conduct(project, plan, "scratch") fails Problem.reference_failed(_, _)
  staged = tree.list(io.Folder.open_to_read("scratch"))
  expect staged.any(entry => entry.path.ends_with("/{name}")) != is_output
}

import exec { FakeExec, FakeStreams, Script, Scripts }
import system { FakeDisk }
import ./fixtures { project_with }
import ./patterns { Patterns }

with Fs, Disk, FileInfo, FileControl = FakeDisk.new()
with Exec, Scripts = FakeExec.new(), Net = FakeStreams.new()

test "each run gets a new folder, and the last one's is removed" {
  Exec.register("make", Script { steps: [:stdout("4")] })
  project = project_with([("a", "1"), ("b", "2")])
  candidates = Candidates.among(project.entries, Patterns.parse([]))
  io.make_folders("scratch")
  plan = Plan {
    analysis: Analysis { command: ["make"], compares_stdout: true },
    outputs: Patterns.parse([]),
    inputs: Patterns.parse([]),
    stale: Patterns.parse([]),
    sensitive: Set(),
  }

  var workshop = Workshop(project, plan, "scratch")
  _ = workshop.run(candidates, ["a", "b"], 1m)
  :finished(second) = workshop.run(candidates, ["b"], 1m).outcome else panic("the script succeeds")

  expect second.entries.map(entry => entry.path) == ["b"]
  expect second.outputs.keys() == ["/dev/stdout"]
  expect io.list_names("scratch") == ["run-2"]
}

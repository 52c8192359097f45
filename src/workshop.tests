import exec { FakeExec, FakeStreams, Script, Scripts }
import system { FakeDisk }
import ./fixtures { plain_plan, project_with }
import ./patterns { Patterns }

with Fs, Disk, FileInfo, FileControl = FakeDisk.new()
with Exec, Scripts = FakeExec.new(), Net = FakeStreams.new()

test "each run gets a new folder, and the last one's is removed" {
  Exec.register("make", Script { steps: [:stdout("4")] })
  project = project_with([("a", "1"), ("b", "2")])
  candidates = Candidates.among(project.entries, Patterns.empty())
  io.make_folders("scratch")
  var workshop = Workshop(project, plain_plan(), "scratch")
  _ = workshop.run(candidates, ["a", "b"], 1m)
  :finished(second) = workshop.run(candidates, ["b"], 1m).outcome else panic("the script succeeds")

  expect second.entries.map(entry => entry.path) == ["b"]
  expect second.outputs.keys() == ["/dev/stdout"]
  expect io.list_names("scratch") == ["run-2"]
}

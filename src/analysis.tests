import exec { FakeExec, FakeStreams, Script, Scripts }
import system { FakeDisk }

with Fs, Disk, FileInfo, FileControl = FakeDisk.new()
with Exec, Scripts = FakeExec.new(), Net = FakeStreams.new()

fn run_script(script: Script) -> Failure? {
  Exec.register("Rscript", script)
  folder = RunFolder { top: "run", number: 1 }
  io.make_folders(folder.stage())
  io.make_folders(folder.temporary())
  Analysis { command: ["Rscript", "tables.R"], compares_stdout: true }.run(folder, 1m)
}

test "what a successful run prints is saved" {
  expect run_script(Script { steps: [:stdout("mean "), :stderr("warning"), :stdout("4")] }) is none
  expect io.read_text("run/stdout") == "mean 4"
}

test "a failure has its exit code and its last words" {
  script = Script {
    code: 3,
    steps: [:stderr("1\n2\n\n3\nno\t{io.real_path(".")}/run/project-1/data.csv\n")],
  }

  expect run_script(script)
    == Failure { ending: :exited(3), last_errors: ["2", "3", "no data.csv"] }
}

test "a run that hangs is stopped" {
  expect run_script(Script { steps: [:sleep(1h)] }) == Failure { ending: :timed_out(1m) }
}

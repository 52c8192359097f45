import system { FakeDisk }
import ./fixtures { write_files }

with Fs, Disk, FileInfo, FileControl = FakeDisk.new()

test "all that's beside the way to a hidden folder is allowed" {
  write_files("/top", [
    ("ann/R/lib", ""),
    ("ann/survey/names", ""),
    ("ann/survey2", ""),
    ("bin/sh", ""),
  ])
  expect all_except("/top", ["/top/ann/survey"]).sorted()
    == ["/top/ann/R", "/top/ann/survey2", "/top/bin"]
  expect all_except("/top/bin", ["/top/ann/survey"]) == ["/top/bin"]
  expect all_except("/top/ann/survey/names", ["/top/ann/survey"]) == []
}

test "with no veil, a shared place can be read until it's closed, and written to even then" {
  write_files("/top", [("survey/names", ""), ("tmp/scratch/reference", ""), ("work/log", "")])
  write_files("/dev/shm", [("cache", "")])
  var fence = Fence {
    project: "/top/survey",
    scratch: "/top/tmp/scratch",
    shared: ["/top/work", shared_memory],
    has_veil: false,
  }

  fence.close_places_of(["/top/work/log"])
  grants = fence.grants()
  expect fence.open_places() == [shared_memory]
  expect grants.writable.filter(path => not tree.is_within(path, "/dev")) == ["/top/work"]
  expect grants.writable.has(shared_memory) and grants.readable.has(shared_memory)
  expect not grants.readable.any(path => tree.overlap(path, "/top"))
}

test "the fence's own failure is told from the analysis's" {
  ran = exec.RunResult { status: :exited(125), error: "{failure_prefix}no memory\n".into_bytes() }
  expect failure_in(ran) == "no memory"
  expect failure_in(exec.RunResult { ..ran, error: copy "no data".bytes }) is none
}

test "the fence takes the version of Landlock that can stop truncation, or a later one" {
  (version, is_enough) = each((0, false), (2, false), (3, true), (7, true))
  Landlock.version.answer_next(version)
  expect is_available() == is_enough
}

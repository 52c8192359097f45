import system { FakeDisk, FileTime }
import ./fixtures { project_with, write_files, write_link }
import ./patterns { Patterns }
import ./project { Project }

with Fs, Disk, FileInfo, FileControl = FakeDisk.new()

// Returns all that the new folder then holds.
fn staged(project: Project, paths: [Text]) -> List<Text> {
  into = io.Folder.open_or_create("stage")
  stage(
    Source(project),
    Candidates.among(project.entries, Patterns.parse(["results"])),
    paths,
    into,
  )
  tree.list(into).map(entry => entry.path)
}

test "just the paths and their folders are staged, and never an old output" {
  project =
    project_with([("a/b/chosen", "1"), ("a/other", "2"), ("c/d", "3"), ("results/old", "4")])
  expect staged(project, ["a/b/chosen", "results/old"]) == ["a", "a/b", "a/b/chosen", "results"]
  expect project.changes() == []
}

// Some of these begin alike, but only a slash puts one inside another.
const files: List<Str> = ["a/b/c", "a/b/cd", "a/bc", "ab", "results/old", "results.R"]
const folders: List<Str> = ["a", "a/b", "results"]

test "whatever is chosen, the folder holds that and no more" {
  project = project_with(files.map(path => (path, path)))
  everything = (files + folders).sorted()
  choice = each(0..1 << everything.size)
  chosen = everything.filter(path => ((choice >> (everything.find(path) else 0)) & 1) == 1)
  expected = everything.filter(path => {
    path != "results/old" and chosen.any(one => "{one}/".starts_with("{path}/"))
  })

  expect staged(project, chosen.map(path => Text(path))).sorted()
    == expected.map(path => Text(path))
  for path in expected {
    if files.has(path) {
      expect io.Folder.open_to_read("stage").read_text(path) == path
    }
  }
}

test "a copy has the original's bytes, mode and time, even on another disk" {
  write_files("survey", [("run.sh", "echo 4")])
  file_details.chmod("survey/run.sh", 0o555)
  file_details.set_times("survey/run.sh", FileTime.from_seconds(77), FileTime.from_seconds(88))
  if each(false, true) { Disk.copy_range.answer_next(:failed(:cross_device)) }
  expect staged(Project.open("survey"), ["run.sh"]) == ["run.sh"]

  details = file_details.metadata("stage/run.sh", false)
  expect details?.mode == 0o555 and details?.modified == FileTime.from_seconds(77)
  expect io.read_text("stage/run.sh") == "echo 4"
  expect not io.is_same_file("stage/run.sh", "survey/run.sh")
}

test "a link doesn't bring its target along" {
  write_link("survey", "latest", "wave2")
  expect staged(project_with([("wave2", "1")]), ["latest"]) == ["latest"]
  expect file_details.link_target("stage/latest") == "wave2".bytes
}

test "a file that has been edited since the listing stops the work" {
  project = project_with([("waves", "1")])
  write_files("survey", [("waves", "1,2")])
  expect staged(project, ["waves"]) fails Problem.project_changed(_)
}

test "what has an access time was used, and so were its folders" {
  entries = [
    Entry { path: "a/read", accessed: FileTime.from_seconds(5) },
    Entry { path: "b", kind: :folder, accessed: FileTime.from_seconds(5) },
    Entry { path: "b/unread" },
  ]
  expect used_paths(entries) == Set.of(["a", "a/read"])
}

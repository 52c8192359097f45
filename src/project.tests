import file_details
import system { FakeDisk }
import ./fixtures { project_with, write_files, write_link }

with Fs, Disk, FileInfo, FileControl = FakeDisk.new()

test "everything is listed, and no link is followed" {
  write_link("survey", "latest", "data")
  file_details.make_pipe("survey/pipe", 0o600)
  project = project_with([(".hidden", ""), ("data/waves.csv", "1,2")])
  expect project.entries.map(entry => "{entry.path} {entry.kind.name} {entry.size}") == [
    ".hidden file 0",
    "data folder 0",
    "data/waves.csv file 3",
    "latest link 0",
    "pipe unusable 0",
  ]
}

test "additions, edits and removals are noticed, and reads aren't" {
  project = project_with([("a/edited", "1"), ("a/read", "1"), ("removed", "1")])
  for path in ["a/edited", "a/read", "removed"] { _ = project.folder.read(path) }
  expect project.changes() == []

  write_files("survey", [("a/edited", "12"), ("a/new", "")])
  io.remove("survey/removed")
  expect project.changes() == ["a/edited", "a/new", "removed"]
}

test "what can't be read is listed as unusable" {
  write_files("survey", [("locked", "1"), ("shelf/names", "Ann"), ("vault/names", "Ann")])
  file_details.chmod("survey/locked", 0)
  file_details.chmod("survey/shelf", 0o444)
  file_details.chmod("survey/vault", 0)
  expect Project.open("survey").entries.map(entry => "{entry.path} {entry.kind.name}")
    == ["locked unusable", "shelf folder", "shelf/names unusable", "vault unusable"]
}

test "a change to a folder's mode is noticed, even to the top's or to one that can't be read" {
  write_files("survey", [("private/names", "Ann"), ("vault/names", "Ann")])
  file_details.chmod("survey/vault", 0)
  project = Project.open("survey")
  file_details.chmod("survey", 0o777)
  file_details.chmod("survey/private", 0o777)
  file_details.chmod("survey/vault", 0o007)
  expect project.changes() == [".", "private", "vault"]
}

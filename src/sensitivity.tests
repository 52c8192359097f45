import file_details
import system { FakeDisk }
import ./fixtures { project_with, write_files, write_link }

with Fs, Disk, FileInfo, FileControl = FakeDisk.new()

test "patterns ignore case, and credentials need none" {
  project = project_with([("WAVE1.SAV", "1"), ("a/.Renviron", "2"), ("run.R", "3")])
  expect find(project, ["*.sav"]) == Set.of(["WAVE1.SAV", "a/.Renviron"])
}

test "a copy of a sensitive file is sensitive" {
  project = project_with([("private/names", "Ann"), ("input", "Ann"), ("other", "Bob")])
  expect find(project, ["private/"]) == Set.of(["private", "private/names", "input"])
}

test "what a sensitive link leads to is sensitive" {
  write_link("survey", "raw", "store/2026")
  project = project_with([("store/2026/names", "Ann"), ("store/codes", "1")])
  expect find(project, ["raw"]) == Set.of(["raw", "store/2026", "store/2026/names"])
}

test "so is what an absolute link leads to, and what a link in a linked folder does" {
  write_files("survey", [("disk/names", "Ann"), ("store/codes", "1"), ("other", "2")])
  file_details.make_symlink("/here/survey/store", "survey/raw")
  write_link("survey", "store/names", "../disk/names")
  expect find(Project.open("survey"), ["raw"])
    == Set.of(["raw", "store", "store/codes", "store/names", "disk/names"])
}

test "a mistyped pattern is refused" {
  project = project_with([("private/names", "Ann")])
  expect find(project, ["private", "privat"]) fails Problem.nothing_sensitive("privat")
}

test "an accented letter matches in either case, and however it's encoded" {
  spellings: List<Str> = ["données", "DONNÉES", "donne\u{301}es", "DONNE\u{301}ES"]
  (typed, other) = (each(spellings), each(spellings))
  project = project_with([("{typed}1", "Ann"), ("{other}2", "Bob"), ("donnees3", "4")])
  expect find(project, ["{typed}*"]) == Set.of(["{typed}1", "{other}2"])
}

import file_details
import system { FakeDisk }
import ./fixtures { project_with, write_files, write_link }

with Fs, Disk, FileInfo, FileControl = FakeDisk.new()

test "patterns ignore case, and credentials need none" {
  project = project_with([("WAVE1.SAV", "1"), ("a/.Renviron", "2"), ("run.R", "3")])
  expect find(project, ["*.sav"]) == Set.of(["WAVE1.SAV", "a/.Renviron"])
}

test "a copy of a sensitive file is sensitive" {
  project = project_with([("private/names", "Ann"), ("input", "Ann"), ("other", "Bob")])
  expect find(project, ["private/"]) == Set.of(["private", "private/names", "input"])
}

test "what a sensitive link leads to is sensitive" {
  write_link("survey", "raw", "store/2026")
  project = project_with([("store/2026/names", "Ann"), ("store/codes", "1")])
  expect find(project, ["raw"]) == Set.of(["raw", "store/2026", "store/2026/names"])
}

test "so is what an absolute link leads to, and what a link in a linked folder does" {
  write_files("survey", [("disk/names", "Ann"), ("store/codes", "1"), ("other", "2")])
  file_details.make_symlink("/here/survey/store", "survey/raw")
  write_link("survey", "store/names", "../disk/names")
  expect find(Project.open("survey"), ["raw"])
    == Set.of(["raw", "store", "store/codes", "store/names", "disk/names"])
}

test "a mistyped pattern is refused" {
  project = project_with([("private/names", "Ann")])
  expect find(project, ["private", "privat"]) fails Problem.nothing_sensitive("privat")
}

test "an accented letter matches in either case, and however it's encoded" {
  spellings: List<Str> = ["données", "DONNÉES", "donne\u{301}es", "DONNE\u{301}ES"]
  (typed, other) = (each(spellings), each(spellings))
  project = project_with([("{typed}1", "Ann"), ("{other}2", "Bob"), ("donnees3", "4")])
  expect find(project, ["{typed}*"]) == Set.of(["{typed}1", "{other}2"])
}

const backup_endings: List<Str> = [
  ".gz", ".bz2", ".xz", ".zst", ".lz4", ".br", ".Z", ".zip", ".7z", ".tar", ".tgz", ".tar.gz",
  ".tar.Z", ".tar.zst", ".bak", ".old", ".orig", "~",
]

table Stem    | path: Str            | is_covered: Bool {
  file        | "data/responses.csv" | true
  elsewhere   | "old/RESPONSES.csv"  | true
  folder      | "old/private"        | true
  wildcard    | "wave1.sav"          | true
  anchored    | "raw/names"          | true
  credential  | "docs/upload.pem"    | true
  history     | ".git"               | true
  unanchored  | "old/raw/names"      | false
  parent      | "data"               | false
  longer      | "privateer"          | false
  other_kind  | "responses.csv.md"   | false
  second_copy | "responses.csv.bak"  | false
  nameless    | "data/"              | false
}

test "a file is sensitive if a pattern would match it without one ending, in any case" {
  (stem, ending) = (each(Stem.all), each(backup_endings))
  name = stem.path + each(Text(ending), ending.upper_ascii(), ending.lower_ascii())
  project = project_with([
    ("data/responses.csv", "1"),
    ("private/rows", "2"),
    ("wave2.sav", "3"),
    ("raw/names", "4"),
    (name, each("", "5")),
  ])

  found = find(project, ["responses.csv", "private/", "*.sav", "./raw/names"])
  expect found.has(name) == stem.is_covered
}

test "a backup is known by its other names, as any sensitive file is" {
  write_link("survey", "private.old", "attic")
  project = project_with([
    ("disk/names", "Ann"),
    ("disk/names.bak", "Bob"),
    ("draft", "Bob"),
    ("private/rows", "1"),
    ("attic/rows", "2"),
  ])

  found = find(project, ["disk/names", "private/"])
  expect found.has_all(Set.of(["disk/names.bak", "draft", "private.old", "attic/rows"]))
}

import system { FakeDisk }
import ./candidates { Candidates }
import ./fixtures { project_with, write_files, write_link }
import ./patterns { Patterns }
import ./study { Needed }

with Fs, Disk, FileInfo, FileControl = FakeDisk.new()

fn save_all(project: Project) {
  findings = Findings {
    needed: project.entries.map(entry => Needed { entry, evidence: :differed([]) }),
    candidates: Candidates.among(project.entries, Patterns.empty()),
    sensitive: Set(),
    outputs: [],
    run_count: 3,
  }

  save("share", project, findings, "report")
}

test "the list has one line for each file, and none for a folder" {
  save_all(project_with([("-C", ""), ("data/a\nb", "1"), (`c\n`, "2")]))
  expect io.read_text("share/files.txt").lines() == ["./-C", `c\\n`, `data/a\nb`]
}

test "tar can't take a name for an option by skipping its white space" {
  save_all(project_with([("\r-v", "")]))
  expect io.read_text("share/files.txt") == "./\r-v\n"
}

type Name = data | data_2 | results
type Leaf = file | link | nothing
data Branch { folders: List<Name>, leaf: Leaf } where folders.size <= 3

test "the two lists give the whole set, and only name a folder if it's empty" (
  branches: List<Branch>,
) {
  folder = io.Folder.open_or_create("survey")
  for branch in branches {
    above = branch.folders.map(one => "{one.name}/").join("")
    path = "{above}{branch.leaf.name}"
    if above != "" { folder.make_folders(above.trim_suffix("/")) }
    if branch.leaf is :file { folder.save(path, "1") }
    if branch.leaf is :link and folder.stat(path) is none { write_link("survey", path, "data") }
  }

  save_all(Project.open("survey"))
  saved = io.Folder.open_to_read("share/files")
  entries = tree.list(saved)
  files = entries.filter(entry => entry.kind is not :folder)
  empty = entries.filter(entry => entry.kind is :folder and saved.list_names(entry.path).is_empty())
  expect io.read_text("share/files.txt") == files.map(entry => "{entry.path}\n").join("")
  expect io.read_text("share/folders.txt") == empty.map(entry => "{entry.path}\n").join("")
}

test "a folder that's already there is left alone" {
  write_files("share", [("mine", "1")])
  expect save_all(project_with([("a", "1")])) fails io.Error { reason: :exists, .. }
  expect io.list_names("share") == ["mine"]
}

test "whenever the power fails, a folder that has its list is complete" {
  io.make_folders("survey/results")
  project = project_with([("data/a", "1")])
  Disk.power_loss_after = each(0..60)
  save_all(project) catch _ {}
  Disk.restart(each(0..4))
  if io.exists("share/files.txt") {
    expect io.read_text("share/files/data/a") == "1"
      and io.read_text("share/report.txt") == "report"
      and io.read_text("share/folders.txt") == "results\n"
  }
}

test "a full disk leaves no part behind" {
  project = project_with([("a", "1".repeat(100))])
  Fs.free_bytes = 10
  expect save_all(project) fails io.Error { reason: :full, .. }
  expect not io.exists("share")
}

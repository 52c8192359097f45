// Saves the final set where it can be reviewed and shared.
import file_details
import io
import system
import ./problem { Problem }
import ./project { Project }
import ./staging
import ./study { Findings }
import ./tree { Entry }

// Tries the destination before the search has spent any time.
pub fn check_destination(destination: Path, project: Project) {
  if io.is_within(destination, project.path) { fail Problem.overlaps_project("--save") }
  if io.exists(destination) { fail Problem.destination_taken }
  file_details.make_folder(destination, 0o700, durable: false)
  io.remove(destination, durable: false)
}

// Makes the new folder `destination`, which only this user can open. files.txt is written last, so
// a folder that has it is complete.
pub fn save(destination: Path, project: Project, findings: Findings, report: Str) {
  // What's copied is the set that was tested.
  claim before staging.stage(_, candidates, paths, _) {
    identical(candidates, findings.candidates) and paths == findings.paths()
  }

  claim if succeeds { staging.stage returned _ }

  file_details.make_folder(destination, 0o700)
  fill(io.Folder.open_to_edit(destination), project, findings, report) catch e {
    as_cleanup(() => io.remove_tree(destination))
    fail e
  }
}

fn fill(folder: io.Folder, project: Project, findings: Findings, report: Str) {
  paths = findings.paths()
  folder.make_folders("files")
  staging.stage(staging.Source(project), findings.candidates, paths, folder.subfolder("files"))
  folder.sync_tree()
  folder.save("report.txt", report)

  // Folders have their own list, since by default tar takes all that the original has in them.
  listed = study.without_implied_folders(findings.needed).map(needed => needed.entry)
  folder.save("folders.txt", name_list(listed.filter(entry => entry.kind is :folder)))
  folder.save("files.txt", name_list(findings.files()))
}

fn name_list(entries: [Entry]) -> List<u8> {
  entries.flat_map(entry => system.raw_name_bytes("{escaped(entry.path)}\n"))
}

// Otherwise a line break in one name could list another file, and tar could take one for an option.
fn escaped(path: Str) -> Text {
  lead = if path.get(0) is '-' | ' ' | '\t'..='\r' { "./" } else { "" }
  lead + path.replace(`\`, `\\`).replace("\n", `\n`)
}

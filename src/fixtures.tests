// Helpers for the tests that use a fake disk.
import file_details
import io
import ./project { Project }
import ./templates { Templates }
import ./tree

pub fn write_files(top: Path, files: [(Str, Str)]) {
  folder = io.Folder.open_or_create(top)
  for (path, contents) in files {
    if tree.folders_above(path).last() is some(parent) { folder.make_folders(parent) }
    folder.save(path, contents)
  }
}

pub fn write_link(top: Path, path: Str, target: Str) {
  file_details.make_symlink_below(io.Folder.open_or_create(top), path, target)
}

pub fn project_with(files: [(Str, Str)]) -> Project {
  write_files("survey", files)
  Project.open("survey")
}

pub fn dated_templates() -> Templates { Templates.parse(["@#", "<*>"]) }

// The parts of a generated result. Those with a D are matches of `dated_templates`.
pub table Token | spelling: Str {
  letter        | "a"
  other_letter  | "b"
  line_end      | "\n"
  number        | "@D"
  bracket       | "<D>"
}

pub fn spelled(tokens: [Token], date: Str) -> Text {
  tokens.map(token => token.spelling.replace("D", date)).join("")
}

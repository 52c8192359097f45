// Helpers that several modules' tests share. Those that write files need a fake disk.
import file_details
import io
import ./analysis { Analysis }
import ./patterns { Patterns }
import ./plan { Plan }
import ./project { Project }
import ./templates { Templates }
import ./tree

pub fn write_files(top: Path, files: [(Str, Str)]) {
  folder = io.Folder.open_or_create(top)
  for (path, contents) in files {
    if tree.folders_above(path).last() is some(parent) { folder.make_folders(parent) }
    folder.save(path, contents)
  }
}

pub fn write_link(top: Path, path: Str, target: Str) {
  file_details.make_symlink_below(io.Folder.open_or_create(top), path, target)
}

pub fn project_with(files: [(Str, Str)]) -> Project {
  write_files("survey", files)
  Project.open("survey")
}

// What `--stdout --unfenced -- make` asks for.
pub fn plain_plan() -> Plan {
  Plan {
    analysis: Analysis { command: ["make"], compares_stdout: true },
    outputs: Patterns.empty(),
    inputs: Patterns.empty(),
    stale: Patterns.empty(),
    sensitive: Set(),
  }
}

pub fn dated_templates() -> Templates { Templates.parse(["@#", "<*>"]) }

// The parts of a generated result. Those with a D are matches of `dated_templates`.
pub table Token | spelling: Str {
  letter        | "a"
  other_letter  | "b"
  line_end      | "\n"
  number        | "@D"
  bracket       | "<D>"
}

pub fn spelled(tokens: [Token], date: Str) -> Text {
  tokens.map(token => token.spelling.replace("D", date)).join("")
}

// Decides which of a project's entries may be staged at all.
import ./patterns { Patterns }
import ./tree { Entry }

// `old_outputs` are the paths that the `outputs` patterns have ruled out, and `copies` are the
// files that hold an output under another name.
pub type Candidates {
  pub readonly outputs: Patterns,
  pub readonly old_outputs: Set<Text>,
  pub readonly copies: Set<Text>,
  pub readonly entries: List<Entry>,
}
  claim every entry in @entries { not is_output_or_copy(entry, @outputs, @copies) }

// An output's folder is neither, since many programs expect to find it there, empty or not.
pub spec fn is_output_or_copy(entry: Entry, outputs: Patterns, copies: Set<Text>) -> Bool {
  (entry.kind is not :folder and outputs.cover(entry)) or copies.has(entry.path)
}

pub fn Candidates.among(entries: [Entry], outputs: Patterns) -> Candidates {
  // Nothing else that can be copied is left out.
  claim every entry in entries {
    if entry.kind is not :unusable and not outputs.cover(entry) { result.entries.has(entry) }
  }

  var old_outputs = Set<Text>(), usable = List<Entry>()
  for entry in entries {
    if entry.kind is not :folder and outputs.cover(entry) {
      old_outputs.add(entry.path)
    } else if entry.kind is not :unusable {
      usable.push(entry)
    }
  }

  Candidates { outputs, old_outputs, copies: Set(), entries: usable }
}

pub fn Candidates.paths(self) -> List<Text> { @entries.map(entry => entry.path) }

// Returns those that have one of these paths, in the project's order.
pub fn Candidates.named(self, paths: [Text]) -> List<Entry> {
  wanted = Set.of(paths)
  @entries.filter(entry => wanted.has(entry.path))
}

pub fn Candidates.rule_out_copies(edit self, paths: [Text]) {
  claim every path in paths { @copies.has(path) }
  claim every path in old @copies { @copies.has(path) }

  copies = @copies.union(Set.of(paths))
  @entries.retain(entry => not copies.has(entry.path))
  @copies = copies
}

// Returns false if there were none.
pub fn Candidates.rule_out_output_folders(edit self) -> Bool {
  folders = @entries.filter(entry => @outputs.cover(entry)).map(entry => entry.path)
  @old_outputs.extend(folders)
  @entries.retain(entry => not @old_outputs.has(entry.path))
  not folders.is_empty()
}

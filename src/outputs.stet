// Gathers what a run wrote, and compares it with what the reference run wrote.
import io
import ./evidence { Change, Difference }
import ./fingerprint { Fingerprint }
import ./mismatch
import ./patterns { Patterns }
import ./tree { Entry }

pub data Output { file: Path, fingerprint: Fingerprint }

// A run's outputs, by their paths in its folder.
pub type Outputs = Map<Text, Output>

pub fn Output.at(file: Path) -> Output {
  Output { file, fingerprint: Fingerprint.of(io.open(file)) }
}

// A link counts as the file that it leads to, but only inside the folder. Otherwise a link to an
// old result would pass for a new one.
pub fn collect(top: Path, entries: [Entry], patterns: Patterns) -> Outputs {
  var found: Outputs = Map()
  for entry in entries {
    if entry.kind is not :file | :link or not patterns.cover(entry) { continue }
    destination = tree.follow_inside(top, entry.path) else continue
    if top.inside(destination) is some(file) and io.stat(file)?.kind is :file {
      found[entry.path] = Output.at(file)
    }
  }

  found
}

// Copies the outputs into `folder`, so that they outlive their run.
pub fn keep(take outputs: Outputs, folder: Path) -> Outputs {
  claim if succeeds { are_same(old outputs, result) }

  io.make_folders(folder, durable: false)
  for _, edit output in outputs {
    kept: Path = "{folder}/{output.fingerprint.sha256}"
    if not io.exists(kept) { io.copy_file(output.file, kept, durable: false) }
    output.file = kept
  }

  outputs
}

pub spec fn are_same(expected: Outputs, actual: Outputs) -> Bool {
  (every name, output in expected { actual.get(name)?.fingerprint == output.fingerprint })
    and (every name, _ in actual { expected.has(name) })
}

pub fn compare(expected: Outputs, actual: Outputs) -> List<Difference> {
  claim if succeeds { result.is_empty() == are_same(expected, actual) }

  var differences = List<Difference>()
  for name, output in expected {
    if change_in(output, actual.get(name)) is some(change) {
      differences.push(Difference { output: name, change })
    }
  }

  for name, _ in actual {
    if not expected.has(name) {
      differences.push(Difference { output: name, change: :unexpected })
    }
  }

  differences
}

fn change_in(expected: Output, actual: read Output?) -> Change? {
  written = actual else return :missing
  if written.fingerprint == expected.fingerprint { return none }
  :altered(mismatch.find(io.open(expected.file), io.open(written.file)))
}

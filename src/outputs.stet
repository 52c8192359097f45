// Gathers what a run wrote, and compares it with what the reference run wrote.
import io
import ./digest { Digest, Excused }
import ./evidence { Change, Difference }
import ./fingerprint { Fingerprint }
import ./links { Links }
import ./mismatch
import ./patterns { Patterns }
import ./templates { Templates }
import ./tree { Entry, Kind }

// `fingerprint` stands for all its bytes, and `digest` for what's compared.
pub data Output { file: Path, fingerprint: Fingerprint, digest: Digest, excused: Excused }

// A run's outputs, by their paths in its folder.
pub type Outputs = Map<Text, Output>

pub fn Output.at(file: Path, varies: Templates) -> Output {
  claim before digest.scan(_, used) { identical(used, varies) }

  opened = io.open(file)
  fingerprint = Fingerprint.of(opened)
  (compared, excused) = if varies.is_empty() {
    (Digest { size: fingerprint.size, sha256: fingerprint.sha256 }, Excused {})
  } else {
    digest.scan(opened, varies)
  }

  Output { file, fingerprint, digest: compared, excused }
}

// What's `uncomparable` has an output's name, but isn't a readable file in the run's folder.
pub data Collected {
  outputs: Outputs = Map(),
  ignored: List<Ignored> = [],
  uncomparable: Set<Text> = Set(),
}

// An output that isn't to be compared. It has no `file` if it couldn't have been.
pub data Ignored { entry: Entry, file: Path? }

// A link counts as the file or the folder that it leads to, but only inside the run's folder.
// Otherwise a link to an old output would pass for a new one.
pub fn collect(
  top: Path,
  entries: [Entry],
  patterns: Patterns,
  ignore: Patterns,
  varies: Templates,
) -> Collected {
  // An output is only set aside if the user's patterns name it.
  claim if succeeds {
    every one in result.ignored { ignore.cover(one.entry) }
  }

  links = Links.among(entries, top)
  kinds = Map.of(entries, entry => (entry.path, entry.kind))
  var collected = Collected {}
  for entry in entries {
    if entry.kind is :folder { continue }
    real: Text? = if entry.kind is :link {
      links.destination_inside(entry.path)
    } else {
      entry.path
    }

    kind: Kind = if real is some(path) { kinds.get(path) else :unusable } else { :unusable }

    // A link that can't be followed may be one to a folder, which more patterns match.
    seeming = Entry { ..entry, kind: if kind is :file { :file } else { :folder } }
    for name in output_names(seeming, links, patterns, ignore) {
      if kind is :folder and name == entry.path { continue }
      named = Entry { path: name, kind: seeming.kind }
      file: Path? = if kind is :file and real is some(path) {
        some(top.inside(path) else panic("it was listed there"))
      } else {
        none
      }

      if ignore.cover(named) {
        collected.ignored.push(Ignored { entry: named, file })
      } else if file is some(readable) {
        collected.outputs[name] = Output.at(readable, varies)
      } else {
        collected.uncomparable.add(name)
      }
    }
  }

  collected
}

// These go through one link at most, so a linked folder inside another is uncomparable. A file
// that's ignored under its own name is still compared under any other.
fn output_names(entry: Entry, links: Links, patterns: Patterns, ignore: Patterns) -> List<Text> {
  if patterns.cover(entry) and not ignore.cover(entry) { return [entry.path] }
  names = [entry.path] + links.other_names(entry.path).map(((_, name)) => name)
  names.filter(name => patterns.cover(Entry { ..entry, path: name }))
}

// Copies the outputs into `folder`, so that they outlive their run.
pub fn preserve(take outputs: Outputs, folder: Path) -> Outputs {
  claim if succeeds {
    are_same(old outputs, result) and result.size == (old outputs).size
  }

  io.make_folders(folder, durable: false)
  for _, edit output in outputs {
    preserved: Path = "{folder}/{output.fingerprint.sha256}"
    if not io.exists(preserved) { io.copy_file(output.file, preserved, durable: false) }
    output.file = preserved
  }

  outputs
}

pub spec fn are_same(expected: Outputs, actual: Outputs) -> Bool {
  (every name, output in expected { actual.get(name)?.digest == output.digest })
    and (every name, _ in actual { expected.has(name) })
}

pub fn compare(expected: Outputs, actual: Outputs, varies: Templates) -> List<Difference> {
  claim if succeeds { result.is_empty() == are_same(expected, actual) }

  var differences = List<Difference>()
  for name, output in expected {
    if change_in(output, actual.get(name), varies) is some(change) {
      differences.push(Difference { output: name, change })
    }
  }

  for name, _ in actual {
    if not expected.has(name) {
      differences.push(Difference { output: name, change: :unexpected })
    }
  }

  differences
}

pub fn change_in(expected: Output, actual: read Output?, varies: Templates) -> Change? {
  written = actual else return :missing
  if written.digest == expected.digest { return none }
  :altered(mismatch.find(io.open(expected.file), io.open(written.file), varies))
}

// Gathers what a run wrote, and compares it with what the reference run wrote.
import io
import ./digest { Digest, Excused }
import ./evidence { Change, Difference }
import ./fingerprint { Fingerprint }
import ./links { Links }
import ./mismatch
import ./patterns { Name, Patterns }
import ./templates { Templates }
import ./tree { Entry, Kind }

// `fingerprint` stands for all its bytes, and `digest` for what's compared.
pub data Output { file: Path, fingerprint: Fingerprint, digest: Digest, excused: Excused }

// A run's outputs, by their paths in its folder.
pub type Outputs = Map<Text, Output>

pub fn Output.at(file: Path, varies: Templates) -> Output {
  claim before digest.scan(_, used) { identical(used, varies) }

  opened = io.open(file)
  fingerprint = Fingerprint.of(opened)
  (compared, excused) = if varies.is_empty() {
    (Digest { size: fingerprint.size, sha256: fingerprint.sha256 }, Excused {})
  } else {
    digest.scan(opened, varies)
  }

  Output { file, fingerprint, digest: compared, excused }
}

// What's `uncomparable` has an output's name, but isn't a readable file in the run's folder.
pub data Collected {
  outputs: Outputs = Map(),
  ignored: List<Located> = [],
  uncomparable: Set<Text> = Set(),
}

// An output's name, and the readable file in the run's folder that it stands for, if there is one.
pub data Located { name: Name, file: Path? }

// Reads the outputs among the `entries` of the folder `top`, apart from those that are ignored.
pub fn collect(
  top: Path,
  entries: [Entry],
  patterns: Patterns,
  ignore: Patterns,
  varies: Templates,
) -> Collected {
  // An output is only set aside if the user's patterns name it.
  claim if succeeds {
    every one in result.ignored { ignore.cover_name(one.name) }
  }

  var collected = Collected {}
  for one in locate(top, entries, patterns, ignore) {
    if ignore.cover_name(one.name) {
      collected.ignored.push(one)
    } else if one.file is some(file) {
      collected.outputs[one.name.path] = Output.at(file, varies)
    } else {
      collected.uncomparable.add(one.name.path)
    }
  }

  collected
}

fn locate(top: Path, entries: [Entry], patterns: Patterns, ignore: Patterns) -> List<Located> {
  links = Links.among(entries, top)
  kinds = Map.of(entries, entry => (entry.path, entry.kind))
  var located = List<Located>()
  for entry in entries {
    if entry.kind is :folder { continue }
    target = target_of(entry, links, kinds)
    for name in output_names(
      Name { path: entry.path, kind: target.kind },
      links,
      patterns,
      ignore,
    ) {
      // A link to a folder is no output itself. It gives names to the files in there.
      if target.kind is :folder and name.path == entry.path { continue }
      located.push(Located { name, file: file_at(target, top) })
    }
  }

  located
}

// A link counts as the file or the folder that it leads to, but only inside the run's folder.
// Otherwise a link to an old output would pass for a new one.
fn target_of(entry: Entry, links: Links, kinds: Map<Text, Kind>) -> Name {
  path: Text? = if entry.kind is :link { links.destination_inside(entry.path) } else { entry.path }
  inside = path else return Name.unknown(entry.path)
  match kinds.get(inside) {
    some(:file) => Name.file(inside)
    some(:folder) => Name.folder(inside)
    else => Name.unknown(inside)
  }
}

fn file_at(target: Name, top: Path) -> Path? {
  if target.kind is not :file { return none }
  some(top.inside(target.path) else panic("it was listed there"))
}

// These go through one link at most, so a linked folder inside another is uncomparable. A file
// that's ignored under its own name is still compared under any other.
fn output_names(own: Name, links: Links, patterns: Patterns, ignore: Patterns) -> List<Name> {
  if patterns.cover_name(own) and not ignore.cover_name(own) { return [own] }
  names = [own] + links.other_names(own.path).map(((_, path)) => Name { path, kind: own.kind })
  names.filter(name => patterns.cover_name(name))
}

// Copies the outputs into `folder`, so that they outlive their run.
pub fn preserve(take outputs: Outputs, folder: Path) -> Outputs {
  claim if succeeds {
    are_same(old outputs, result) and result.size == (old outputs).size
  }

  io.make_folders(folder, durable: false)
  for _, edit output in outputs {
    preserved: Path = "{folder}/{output.fingerprint.sha256}"
    if not io.exists(preserved) { io.copy_file(output.file, preserved, durable: false) }
    output.file = preserved
  }

  outputs
}

pub spec fn are_same(expected: Outputs, actual: Outputs) -> Bool {
  (every name, output in expected { actual.get(name)?.digest == output.digest })
    and (every name, _ in actual { expected.has(name) })
}

pub fn compare(expected: Outputs, actual: Outputs, varies: Templates) -> List<Difference> {
  claim if succeeds { result.is_empty() == are_same(expected, actual) }

  var differences = List<Difference>()
  for name, output in expected {
    if change_in(output, actual.get(name), varies) is some(change) {
      differences.push(Difference { output: name, change })
    }
  }

  for name, _ in actual {
    if not expected.has(name) {
      differences.push(Difference { output: name, change: :unexpected })
    }
  }

  differences
}

pub fn change_in(expected: Output, actual: read Output?, varies: Templates) -> Change? {
  written = actual else return :missing
  if written.digest == expected.digest { return none }
  :altered(mismatch.find(io.open(expected.file), io.open(written.file), varies))
}

// Finds what the project holds under other names. A file is a copy of an output if
// - an old output is a link that leads to it (`behind_links`),
// - it has the output's bytes, even if either has been gzipped (`with_contents`),
// - it's the same result, apart from the text that --varies excuses (`with_results`), or
// - it has the output's name, or its folder's, and a backup's ending (`Originals.backup_names`).
// What --input names is never one. The first two ways also find a sensitive file's copies.
import io
import ./backup_names
import ./candidates { Candidates }
import ./digest { Digest }
import ./fingerprint { Fingerprint }
import ./gzip_trailer { GzipTrailer }
import ./old_outputs { OldOutputs }
import ./patterns { Name, Patterns }
import ./plan { Plan }
import ./project { Project }
import ./templates { Templates }
import ./tree { Entry }
import ./workshop { Finished }

// Returns the candidates that are copies of the outputs in the project, however out of date.
pub fn of_old_outputs(
  old_outputs: OldOutputs,
  candidates: Candidates,
  project: Project,
  plan: Plan,
) -> List<Text> {
  linked = behind_links(project, name => plan.outputs.cover_name(name)).filter(entry => {
    entry.kind is :file | :link and not plan.outputs.cover(entry) and not plan.inputs.cover(entry)
  })

  files = project.entries.filter(entry => candidates.old_outputs.has(entry.path)) + linked
  ignored = old_outputs.ignored_digests(plan.ignore)
  originals = Originals {
    paths: files.map(entry => entry.path),
    contents: fingerprints(files, project),
    results: dated_digests(files, project, plan.varies).filter(one => not ignored.has(one)),
  }

  linked_paths = Set.of(linked.map(entry => entry.path))
  others = candidates.entries.filter(entry => not linked_paths.has(entry.path))
  linked_paths.keys() + originals.copies_among(others, project, plan)
}

// Returns the candidates that are copies of what a run has just written.
pub fn of_fresh_outputs(
  run: Finished,
  candidates: Candidates,
  project: Project,
  plan: Plan,
) -> List<Text> {
  originals = Originals {
    paths: run.outputs.keys() + run.ignored.map(one => one.name.path),
    contents: run.outputs.map((_, output) => output.fingerprint)
      + run.ignored.filter_map(one => some(Fingerprint.of(io.open(try one.file)))),
    results: run.outputs.map((_, output) => output.digest),
  }

  originals.copies_among(candidates.entries, project, plan)
}

// Returns the files among `others` that have the bytes of one of `originals`, plain or gzipped.
pub fn of_files(originals: [Entry], others: [Entry], project: Project) -> List<Text> {
  with_contents(fingerprints(originals, project), others, project)
}

// What the copies of some outputs are recognized by. Only those that are compared have `results`.
data Originals { paths: List<Text>, contents: List<Fingerprint>, results: List<Digest> }

fn Originals.copies_among(self, entries: [Entry], project: Project, plan: Plan) -> List<Text> {
  suspects = entries.filter(entry => entry.kind is not :folder and not plan.inputs.cover(entry))
  backups = @backup_names(plan.outputs)
  named = suspects.filter(entry => backups.has(entry.path))
  others = suspects.filter(entry => not backups.has(entry.path))

  var alike = Set.of(with_contents(@contents, others, project))
  alike.extend(with_results(@results, others, project, plan.varies))
  (named + others.filter(entry => alike.has(entry.path))).map(entry => entry.path)
}

// A name gives away even a copy that's out of date.
fn Originals.backup_names(self, outputs: Patterns) -> Set<Text> {
  folders = tree.with_folders(@paths).filter(path => outputs.cover_name(Name.folder(path)))
  backup_names.of(@paths + folders.keys())
}

// Returns the entries that a link gives another name, one that `is_marked`. That includes all
// that's in a linked folder, and whatever the links in there lead to. What's outside the project
// has no entry, so each link that leads to it stands for it.
pub fn behind_links(project: Project, is_marked: fn(Name) -> Bool) -> List<Entry> {
  var found = paths_behind_links(project, is_marked)
  marked_links = project.entries.filter(entry => {
    entry.kind is :link and (found.has(entry.path) or is_marked(Name.unknown(entry.path)))
  })

  found.extend(project.links.sharing_outside_with(marked_links.map(entry => entry.path)))
  project.entries.filter(entry => found.has(entry.path))
}

fn paths_behind_links(project: Project, is_marked: fn(Name) -> Bool) -> Set<Text> {
  var found = Set<Text>()
  loop {
    behind = project.entries.filter(entry => {
      project.links.other_names(entry.path)
        .any(((link, path)) => found.has(link) or is_marked(Name { ..Name.of(entry), path }))
    })

    if behind.size == found.size { return found }
    found = Set.of(behind.map(entry => entry.path))
  }
}

// Returns the files among `entries` that have one of these contents, even if either has been
// gzipped. An empty file is no copy of anything.
fn with_contents(originals: [Fingerprint], entries: [Entry], project: Project) -> List<Text> {
  wanted = Set.of(originals.filter(original => original.size > 0))
  largest = wanted.map(original => original.max_unpacked_size()).max() else return []

  // Only a file whose size gives it a chance is read in full.
  packed = Set.of(wanted.filter_map(original => original.packed).filter(held => held.size > 0))
  trailers = packed.union(Set.of(wanted.map(original => original.trailer_if_gzipped())))
  sizes = Set.of(trailers.map(trailer => trailer.size))
  entries.filter_map(entry => {
    file = try open(entry, project)
    if GzipTrailer.in_file(file, largest) is some(trailer) and trailers.has(trailer) {
      return entry.path
    }

    if not sizes.has(u32.wrap(file.size())) { return none }

    contents = Fingerprint.of(file)
    is_copy = wanted.has(contents) or packed.has(contents.trailer_if_gzipped())
    if is_copy { entry.path } else { none }
  })
}

// Returns the files among `entries` that are the same result as one of these, whatever their
// matches hold. An original with no match only has exact copies, which `with_contents` finds.
fn with_results(
  originals: [Digest],
  entries: [Entry],
  project: Project,
  varies: Templates,
) -> List<Text> {
  wanted = Set.of(originals.filter(original => original.match_count > 0))
  smallest = wanted.map(original => original.min_file_size()).min() else return []
  largest = wanted.map(original => original.max_file_size()).max() else return []
  entries.filter_map(entry => {
    file = try open(entry, project)
    is_copy = smallest <= file.size() <= largest and wanted.has(digest.scan(file, varies).0)
    if is_copy { entry.path } else { none }
  })
}

fn fingerprints(entries: [Entry], project: Project) -> List<Fingerprint> {
  map_files(entries, project, file => Fingerprint.of(file))
}

// Returns the digests of the files that have a match.
fn dated_digests(entries: [Entry], project: Project, varies: Templates) -> List<Digest> {
  if varies.is_empty() { return [] }
  map_files(entries, project, file => digest.scan(file, varies).0)
    .filter(one => one.match_count > 0)
}

// Reduces these files, and the files outside the project that these links lead to.
fn map_files<T: Owned>(
  entries: [Entry],
  project: Project,
  reduce: fn(io.File) -> T fails io.Error,
) -> List<T> {
  var found = List<T>()
  for entry in entries {
    if open(entry, project) is some(file) {
      found.push(reduce(file))
    } else if entry.kind is :link
        and project.links.open_outside_folder(entry.path) is some(folder) {
      files = tree.list(folder).filter(inner => inner.kind is :file)
      found.append(files.map(inner => reduce(folder.open(inner.path))))
    }
  }

  found
}

// Returns none for a link to one of the project's files, since that has an entry of its own.
fn open(entry: Entry, project: Project) -> io.File? {
  match entry.kind {
    :file => project.folder.open(entry.path)
    :link => project.links.open_outside_file(entry.path)
    :folder | :unusable => none
  }
}

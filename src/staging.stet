// Copies a choice of the project's entries into an empty folder.
import file_details
import io
import system
import unix { FileControl }
import ./candidates { Candidates, is_output_or_copy }
import ./links { Links }
import ./problem { Problem }
import ./project { Project }
import ./tree { Entry }

// What it takes to copy from a project.
pub type Source { folder: io.Folder, links: Links }

pub fn Source.new(project: Project) -> Source {
  Source { folder: io.Folder.open_to_read(project.path), links: project.links }
}

// Stages the candidates that `paths` names, and the folders that they're in.
pub fn stage(from: Source, candidates: Candidates, paths: [Text], into: io.Folder) {
  // Whatever is chosen, no old output is staged.
  claim before copy_entry(_, entry, _) {
    not is_output_or_copy(entry, candidates.outputs, candidates.copies)
  }

  // Nothing is staged that wasn't chosen, and nothing that was is left out.
  claim before copy_entry(source, entry, target) {
    candidates.entries.has(entry)
      and is_chosen(entry.path, paths)
      and identical(source, from)
      and target == into
  }

  claim if succeeds {
    every entry in candidates.entries {
      if is_chosen(entry.path, paths) { copy_entry(entry: entry) returned _ }
    }
  }

  claim never uses files except [copy_entry]

  wanted = tree.with_folders(paths)
  for entry in candidates.entries {
    if wanted.has(entry.path) { copy_entry(from, entry, into) }
  }
}

spec fn is_chosen(path: Text, paths: [Text]) -> Bool {
  paths.has(path) or tree.leads_to_any(path, paths)
}

// Returns what has been read or made in a staged folder, and the folders that it's in. That's only
// a hint, since a disk that's mounted with noatime doesn't record reads.
pub fn used_paths(staged: [Entry]) -> Set<Text> {
  used = staged.filter(entry => entry.kind is not :folder and entry.accessed != tree.epoch)
  tree.with_folders(used.map(entry => entry.path))
}

fn copy_entry(from: Source, entry: Entry, into: io.Folder) {
  match entry.kind {
    :file => copy_file(from, entry, into)
    :link => copy_link(from, entry, into)
    :folder => into.make_folders(entry.path, durable: false)
    :unusable => panic("an unusable entry is never a candidate")
  }
}

// A hard link would be quicker, but an analysis that edits its input would then edit the original.
fn copy_file(from: Source, entry: Entry, into: io.Folder) {
  source = from.folder.open(entry.path)
  target = into.create_new(entry.path, replacing: none, mode: 0o600)
  copy_bytes(source, target, entry.size)

  details = file_details.metadata_of(source)
  if details.changed != entry.changed or details.size != entry.size {
    fail Problem.project_changed([entry.path])
  }

  // Tools such as make go by the modification time. The access time is cleared for `used_paths`.
  file_details.set_metadata(
    target,
    mode: details.mode & 0o777,
    modified: details.modified,
    accessed: tree.epoch,
  )
  target.close()
}

// The kernel copies what it can, sharing blocks on a disk that allows that. The rest goes by reads
// and writes, which also report whatever stopped the kernel.
fn copy_bytes(source: io.File, target: io.File, size: Int) {
  var at = 0
  while at < size {
    :ok(count) = Disk.copy_range(source.handle, at, target.handle, at, size - at) else break
    if count == 0 { break }
    at += count
  }

  if at == size { return }
  source.read_with(at: at, chunk => {
    target.write_at_yielding(at, chunk)
    at += chunk.size
  })
}

fn copy_link(from: Source, entry: Entry, into: io.Folder) {
  target = system.raw_name_bytes(from.links.target_in_copy(entry.path))
  if file_details.metadata_in(from.folder, entry.path)?.changed != entry.changed {
    fail Problem.project_changed([entry.path])
  }

  into.with_parent(entry.path, (parent, name) => {
    made = FileControl.any_link_in(target, parent.handle, system.raw_name_bytes(name))
    if made is :failed(reason) { fail reason }
  })
}

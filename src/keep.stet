// Decides what --keep puts beyond the search's reach.
import ./plan { Plan }
import ./tree { Entry }

// What's `pinned` is in every run, and what's `searched` may be withheld.
pub data Split { pinned: List<Entry>, searched: List<Entry> }

// A pinned file's folders are pinned too, since withholding one would withhold the file.
pub fn split(candidates: [Entry], plan: Plan) -> Split {
  claim is_pinned_as_asked(result.pinned, candidates, plan)

  files = candidates.filter(entry => is_pinned_file(entry, plan))
  paths = tree.with_folders(files.map(entry => entry.path))
  folders = candidates.filter(entry => entry.kind is :folder and paths.has(entry.path))
  Split { pinned: folders + files, searched: candidates.filter(entry => not paths.has(entry.path)) }
}

// The pinned files and links are just the candidates that were asked for and aren't sensitive.
pub spec fn is_pinned_as_asked(pinned: [Entry], candidates: [Entry], plan: Plan) -> Bool {
  (every entry in candidates {
    if entry.kind is :file | :link and plan.keep.cover(entry) {
      pinned.has(entry) or plan.sensitive.has(entry.path)
    }
  })
    and every entry in pinned {
      candidates.has(entry)
        and (entry.kind is :folder
          or (plan.keep.cover(entry) and not plan.sensitive.has(entry.path)))
    }
}

// A wide pattern such as docs/ mustn't let out a sensitive file that the analysis can do without.
fn is_pinned_file(entry: Entry, plan: Plan) -> Bool {
  entry.kind is :file | :link and plan.keep.cover(entry) and not plan.sensitive.has(entry.path)
}

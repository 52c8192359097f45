// Decides what --keep puts beyond the search's reach.
import ./plan { Plan }
import ./tree { Entry }

// What's `pinned` is in every run, and what's `searched` may be withheld.
pub data Split { pinned: List<Entry>, searched: List<Entry> }

// A pinned file's folders are pinned too, since withholding one would withhold the file.
pub fn split(candidates: [Entry], plan: Plan) -> Split {
  files = candidates.filter(entry => is_pinned_file(entry, plan))
  paths = tree.with_folders(files.map(entry => entry.path))
  Split {
    pinned: candidates.filter(entry => paths.has(entry.path)),
    searched: candidates.filter(entry => not paths.has(entry.path)),
  }
}

// A wide pattern such as docs/ mustn't let out a sensitive file that the analysis can do without.
fn is_pinned_file(entry: Entry, plan: Plan) -> Bool {
  entry.kind is :file | :link and plan.keep.cover(entry) and not plan.sensitive.has(entry.path)
}

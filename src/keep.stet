// Decides what --keep puts beyond the search's reach, and which of those links won't work.
import ./plan { Plan }
import ./project { Project }
import ./tree { Entry }

// What's `pinned` is in every run, and what's `searched` may be withheld.
pub data Split { pinned: List<Entry>, searched: List<Entry> }

// A pinned file's folders are pinned too, since withholding one would withhold the file.
pub fn split(candidates: [Entry], plan: Plan) -> Split {
  claim is_pinned_as_asked(result.pinned, candidates, plan)

  files = candidates.filter(entry => is_pinned_file(entry, plan))
  paths = tree.with_folders(files.map(entry => entry.path))
  folders = candidates.filter(entry => entry.kind is :folder and paths.has(entry.path))
  Split { pinned: folders + files, searched: candidates.filter(entry => not paths.has(entry.path)) }
}

// The pinned files and links are just the candidates that were asked for and aren't sensitive.
pub spec fn is_pinned_as_asked(pinned: [Entry], candidates: [Entry], plan: Plan) -> Bool {
  (every entry in candidates {
    if entry.kind is :file | :link and plan.keep.cover(entry) {
      pinned.has(entry) or plan.sensitive.has(entry.path)
    }
  })
    and every entry in pinned {
      candidates.has(entry)
        and (entry.kind is :folder
          or (plan.keep.cover(entry) and not plan.sensitive.has(entry.path)))
    }
}

// A wide pattern such as docs/ mustn't let out a sensitive file that the analysis can do without.
fn is_pinned_file(entry: Entry, plan: Plan) -> Bool {
  entry.kind is :file | :link and plan.keep.cover(entry) and not plan.sensitive.has(entry.path)
}

// A link, and the target that it's saved with.
pub data BrokenLink { path: Text, target: Text }

// Returns the pinned links that can't be followed in the final set, or that lead to a folder which
// has lost more than empty folders. Those that lead outside the project are left out.
pub fn broken_links(project: Project, pinned: [Entry], final_set: [Text]) -> List<BrokenLink> {
  present = tree.with_folders(final_set)
  lost = project.entries.filter(entry => entry.kind is not :folder and not present.has(entry.path))
  incomplete = tree.with_folders(lost.map(entry => entry.path))
  links = project.links
  pinned.filter_map(entry => {
    link = entry.path
    if entry.kind is not :link or links.destination_outside(link) is not none { return none }

    is_broken = links.is_dead(link)
      or not links.steps_in_copy(link).all(step => present.has(step))
      or match links.destination_inside(link) {
        some(destination) => incomplete.has(destination)
        none => not lost.is_empty()  // It leads to the project's top.
      }

    if is_broken {
      BrokenLink { path: link, target: links.target_in_copy(link) }
    } else {
      none
    }
  })
}

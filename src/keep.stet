// Decides what --keep puts beyond the search's reach, and which of those links won't work.
import ./plan { Plan }
import ./project { Project }
import ./tree { Entry }

// What's `kept` is in every run, and what's `searched` may be withheld.
pub data Split { kept: List<Entry>, searched: List<Entry> }

// A kept file's folders are kept too, since withholding one would withhold the file.
pub fn split(candidates: [Entry], plan: Plan) -> Split {
  claim is_kept_as_asked(result.kept, candidates, plan)

  files = candidates.filter(entry => is_kept_file(entry, plan))
  paths = tree.with_folders(files.map(entry => entry.path))
  folders = candidates.filter(entry => entry.kind is :folder and paths.has(entry.path))
  Split { kept: folders + files, searched: candidates.filter(entry => not paths.has(entry.path)) }
}

// The kept files and links are just the candidates that were asked for and aren't sensitive.
pub spec fn is_kept_as_asked(kept: [Entry], candidates: [Entry], plan: Plan) -> Bool {
  (every entry in candidates {
    if entry.kind is :file | :link and plan.keep.cover(entry) {
      kept.has(entry) or plan.sensitive.has(entry.path)
    }
  })
    and every entry in kept {
      candidates.has(entry)
        and (entry.kind is :folder
          or (plan.keep.cover(entry) and not plan.sensitive.has(entry.path)))
    }
}

// A wide pattern such as docs/ mustn't let out a sensitive file that the analysis can do without.
fn is_kept_file(entry: Entry, plan: Plan) -> Bool {
  entry.kind is :file | :link and plan.keep.cover(entry) and not plan.sensitive.has(entry.path)
}

// A link, and the target that it's saved with.
pub data BrokenLink { path: Text, target: Text }

// Returns the kept links that can't be followed in the final set, or that lead to a folder which
// has lost more than empty folders. Those that lead outside the project are left out.
pub fn broken_links(project: Project, kept: [Entry], final_set: [Text]) -> List<BrokenLink> {
  present = tree.with_folders(final_set)
  lost = project.entries.filter(entry => entry.kind is not :folder and not present.has(entry.path))
  incomplete = tree.with_folders(lost.map(entry => entry.path))
  links = project.links
  kept.filter_map(entry => {
    link = entry.path
    if entry.kind is not :link or links.destination_outside(link) is not none { return none }

    is_broken = links.is_dead(link)
      or not links.steps_in_copy(link).all(step => present.has(step))
      or match links.destination_inside(link) {
        some(destination) => incomplete.has(destination)
        none => not lost.is_empty()  // It leads to the project's top.
      }

    if is_broken {
      BrokenLink { path: link, target: links.target_in_copy(link) }
    } else {
      none
    }
  })
}

// The outputs that are already in the project. They may just be out of date, but they're also the
// only sign that the reference run itself fell back on a default.
import io
import ./digest { Digest }
import ./evidence { Difference }
import ./outputs { Output, Outputs }
import ./patterns { Patterns }
import ./plan { Plan }
import ./problem { Problem }
import ./project { Project }
import ./templates { Templates }
import ./tree { Entry }

// `names` has every old output, even one that's ignored or holds no result, such as a link to
// nowhere. What's `unread` may hold some, and is taken for a folder, which more patterns match.
pub data OldOutputs { names: Set<Text>, files: Outputs, unread: List<Entry> = [] }

pub fn OldOutputs.find(project: Project, plan: Plan) -> OldOutputs {
  Plan { outputs: patterns, ignore, varies, .. } = plan
  matched = project.entries.filter(entry => entry.kind is not :folder and patterns.cover(entry))
  collected = outputs.collect(project.path, project.entries, patterns, ignore, varies)
  names = Set.of(matched.map(entry => entry.path) + collected.outputs.keys())
  var found = OldOutputs { names, files: collected.outputs }

  // A run's outputs have to be in its folder, but the user may have theirs on another disk.
  for name in collected.uncomparable.keys() + collected.ignored.map(one => one.entry.path) {
    match contents_of(project, name, varies) {
      :folder(held) => for inner in held { found.add(inner, contents_of(project, inner, varies)) }
      :file(_) if not patterns.cover(Entry { path: name }) => {}  // Only a folder would match.
      contents => found.add(name, contents)
    }
  }

  found
}

fn OldOutputs.add(edit self, name: Str, contents: Contents) {
  @names.add(name)
  match contents {
    :file(output) => @files[name] = output
    :nothing => {}

    // A linked folder inside another isn't entered, since it could lead round in a circle.
    :folder(_) | :unknown => @unread.push(Entry { path: name, kind: :folder })
  }
}

// What an old output leads to. A folder has the names that it gives to what it holds.
type Contents = file(Output) | folder(names: List<Text>) | nothing | unknown

fn contents_of(project: Project, name: Str, varies: Templates) -> Contents {
  follow(project, name, varies) catch e {
    match e.reason {
      :denied => :unknown
      :invalid => :nothing  // The links form a loop.
      else => fail e
    }
  }
}

fn follow(project: Project, name: Str, varies: Templates) -> Contents {
  path = (project.path.inside(name) else panic("it was listed there")).any_links()
  details = io.stat(path) else return :nothing
  match details.kind {
    :file => :file(Output.at(path, varies) catch e {
      if e.reason is :denied and details.size == 0 { return :nothing }
      fail e
    })
    :folder if tree.overlap(io.real_path(path), project.root) => :unknown
    :folder => {
      held = tree.list(io.Folder.open_to_read(path)).filter(entry => entry.kind is not :folder)
      if held.is_empty() { :nothing } else { :folder(held.map(entry => "{name}/{entry.path}")) }
    }
    else => :nothing
  }
}

pub fn OldOutputs.entries(self) -> List<Entry> { @names.map(path => Entry { path }) + @unread }

// A pattern that has no effect is probably a typo.
pub fn OldOutputs.check_stale(self, stale: Patterns) {
  if stale.first_unused(@entries()) is some(pattern) { fail Problem.nothing_stale(pattern) }
}

// Whether `patterns` match one that's ignored, and no other that holds anything.
pub fn OldOutputs.are_only_ignored(self, patterns: Patterns, ignore: Patterns) -> Bool {
  nonempty =
    @files.filter((_, output) => output.fingerprint.size > 0).map((path, _) => Entry { path })
  @entries().any(entry => patterns.cover(entry) and ignore.cover(entry))
    and (nonempty + @unread).all(entry => not patterns.cover(entry) or ignore.cover(entry))
}

// Returns the digests that only ignored ones have.
pub fn OldOutputs.ignored_digests(self, ignore: Patterns) -> Set<Digest> {
  compared = @files.filter((path, _) => not ignore.cover(Entry { path }))
  digests_of(@files).difference(digests_of(compared))
}

fn digests_of(files: Outputs) -> Set<Digest> { Set.of(files.map((_, output) => output.digest)) }

// Returns those that aren't ignored, and that a run didn't write, or wrote differently.
pub fn OldOutputs.unmatched(self, fresh: Outputs, ignore: Patterns) -> List<Text> {
  unlike = @files.filter((name, output) => fresh.get(name)?.digest != output.digest).keys()
  unlike.filter(path => not ignore.cover(Entry { path }))
}

pub spec fn are_reproduced(found: OldOutputs, fresh: Outputs, plan: Plan) -> Bool {
  (every entry in found.unread { plan.stale.cover(entry) or plan.ignore.cover(entry) })
    and every path, output in found.files {
      fresh.get(path)?.digest == output.digest
        or output.fingerprint.size == 0
        or plan.stale.cover(Entry { path })
        or plan.ignore.cover(Entry { path })
    }
}

// Returns how a run differs from the old outputs that it has to match.
pub fn OldOutputs.objections_to(self, fresh: Outputs, plan: Plan) -> List<Difference> {
  claim if succeeds { result.is_empty() == are_reproduced(self, fresh, plan) }

  var differences = List<Difference>()
  for path, output in @files {
    if output.fingerprint.size == 0 or is_let_off(Entry { path }, plan) { continue }
    if outputs.change_in(output, fresh.get(path), plan.varies) is some(change) {
      differences.push(Difference { output: path, change })
    }
  }

  for entry in @unread {
    if not is_let_off(entry, plan) {
      differences.push(Difference { output: entry.path, change: :uncomparable })
    }
  }

  differences
}

fn is_let_off(entry: Entry, plan: Plan) -> Bool {
  plan.stale.cover(entry) or plan.ignore.cover(entry)
}

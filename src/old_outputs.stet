// The outputs that are already in the project. They may just be out of date, but they're also the
// only sign that the reference run itself fell back on a default.
import io
import ./digest { Digest }
import ./evidence { Difference }
import ./outputs { Output, Outputs }
import ./patterns { Name, Patterns }
import ./plan { Plan }
import ./problem { Problem }
import ./project { Project }
import ./templates { Templates }
import ./tree

// `paths` has every old output, even one that's ignored or holds no result, such as a link to
// nowhere. What's `unread` may hold some.
pub data OldOutputs { paths: Set<Text>, files: Outputs, unread: List<Name> = [] }

// `matched` has those that go by their own paths. Links may give the patterns more to match.
pub fn OldOutputs.find(project: Project, plan: Plan, matched: Set<Text>) -> OldOutputs {
  Plan { outputs: patterns, ignore, varies, .. } = plan
  collected = outputs.collect(project.path, project.entries, patterns, ignore, varies)
  paths = matched.union(Set.of(collected.outputs.keys()))
  var found = OldOutputs { paths, files: collected.outputs }

  // A run's outputs have to be in its folder, but the user may have theirs on another disk.
  for path in collected.uncomparable.keys() + collected.ignored.map(one => one.name.path) {
    match contents_of(project, path, varies) {
      :folder(held) => for inner in held { found.add(inner, contents_of(project, inner, varies)) }
      :file(_) if not patterns.cover_name(Name.file(path)) => {}  // Only a folder would match.
      contents => found.add(path, contents)
    }
  }

  found
}

fn OldOutputs.add(edit self, path: Str, contents: Contents) {
  @paths.add(path)
  match contents {
    :file(output) => @files[path] = output
    :nothing => {}

    // A linked folder inside another isn't entered, since it could lead round in a circle.
    :folder(_) | :unknown => @unread.push(Name.unknown(path))
  }
}

// What an old output leads to. A folder has the names that it gives to what it holds.
type Contents = file(Output) | folder(names: List<Text>) | nothing | unknown

fn contents_of(project: Project, name: Str, varies: Templates) -> Contents {
  follow(project, name, varies) catch e {
    match e.reason {
      :denied => :unknown
      :invalid => :nothing  // The links form a loop.
      else => fail e
    }
  }
}

fn follow(project: Project, name: Str, varies: Templates) -> Contents {
  path = (project.path.inside(name) else panic("it was listed there")).any_links()
  details = io.stat(path) else return :nothing
  match details.kind {
    :file => :file(Output.at(path, varies) catch e {
      if e.reason is :denied and details.size == 0 { return :nothing }
      fail e
    })
    :folder if tree.overlap(io.real_path(path), project.root) => :unknown
    :folder => {
      held = tree.list(io.Folder.open_to_read(path)).filter(entry => entry.kind is not :folder)
      if held.is_empty() { :nothing } else { :folder(held.map(entry => "{name}/{entry.path}")) }
    }
    else => :nothing
  }
}

pub fn OldOutputs.names(self) -> List<Name> { @paths.map(path => Name.file(path)) + @unread }

// A pattern that has no effect is probably a typo.
pub fn OldOutputs.check_stale(self, stale: Patterns) {
  if stale.first_unused(@names()) is some(pattern) { fail Problem.nothing_stale(pattern) }
}

// Whether `patterns` match one that's ignored, and no other that holds anything.
pub fn OldOutputs.are_only_ignored(self, patterns: Patterns, ignore: Patterns) -> Bool {
  nonempty =
    @files.filter((_, output) => output.fingerprint.size > 0).map((path, _) => Name.file(path))
  @names().any(name => patterns.cover_name(name) and ignore.cover_name(name))
    and (nonempty + @unread).all(name => not patterns.cover_name(name) or ignore.cover_name(name))
}

// Returns the digests that only ignored ones have.
pub fn OldOutputs.ignored_digests(self, ignore: Patterns) -> Set<Digest> {
  compared = @files.filter((path, _) => not ignore.cover_name(Name.file(path)))
  digests_of(@files).difference(digests_of(compared))
}

fn digests_of(files: Outputs) -> Set<Digest> { Set.of(files.map((_, output) => output.digest)) }

// Returns those that aren't ignored, and that a run didn't write, or wrote differently.
pub fn OldOutputs.unmatched(self, fresh: Outputs, ignore: Patterns) -> List<Text> {
  unlike = @files.filter((path, output) => fresh.get(path)?.digest != output.digest).keys()
  unlike.filter(path => not ignore.cover_name(Name.file(path)))
}

pub spec fn are_reproduced(found: OldOutputs, fresh: Outputs, plan: Plan) -> Bool {
  (every name in found.unread { plan.stale.cover_name(name) or plan.ignore.cover_name(name) })
    and every path, output in found.files {
      fresh.get(path)?.digest == output.digest
        or output.fingerprint.size == 0
        or plan.stale.cover_name(Name.file(path))
        or plan.ignore.cover_name(Name.file(path))
    }
}

// Returns how a run differs from the old outputs that it has to match.
pub fn OldOutputs.objections_to(self, fresh: Outputs, plan: Plan) -> List<Difference> {
  claim if succeeds { result.is_empty() == are_reproduced(self, fresh, plan) }

  var differences = List<Difference>()
  for path, output in @files {
    if output.fingerprint.size == 0 or is_let_off(Name.file(path), plan) { continue }
    if outputs.change_in(output, fresh.get(path), plan.varies) is some(change) {
      differences.push(Difference { output: path, change })
    }
  }

  for name in @unread {
    if not is_let_off(name, plan) {
      differences.push(Difference { output: name.path, change: :uncomparable })
    }
  }

  differences
}

fn is_let_off(name: Name, plan: Plan) -> Bool {
  plan.stale.cover_name(name) or plan.ignore.cover_name(name)
}

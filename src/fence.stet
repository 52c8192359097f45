// Has the kernel keep an analysis away from the original project. Without that, a script with an
// absolute path in it would read the files that were withheld, and write over the real results.
//
// A process can only restrict itself. So this program starts another copy of itself, which enters
// the fence and then becomes the analysis.
import exec
import io
import json { Json }
import system
import ./landlock { Landlock }
import ./problem { Problem }
import ./tree
import ./veil { Veil }

// Earlier versions can't stop a file from being truncated.
const needed_landlock_version = 3

pub const entry_flag = "--enter-fence"
const failure_prefix = "only-needed couldn't enter its fence: "
const failure_exit_code: u8 = 125
const not_started_exit_code: u8 = 127

// The veil's own process ends just after the one that it watches.
const tracer_grace = 2s

// These are absolute paths with no links in them. Nothing in `project` can be read or written. A
// run can write in its own folder in `scratch`, and in the `shared` places, where it could leave
// something for the next. It can't read the rest of `scratch`, or the shared places that have been
// `closed`.
//
// If it `has_veil`, the project seems to have been moved away, and all else can be read. Otherwise
// Landlock has to limit reading too. It can't allow a folder above the project to be listed, and it
// allows all of `scratch` if a shared place holds that.
pub data Fence is Json {
  project: Text,
  scratch: Text,
  shared: List<Text>,
  closed: List<Text> = [],
  has_veil: Bool = true,
}

// Programs need this for their worker processes.
pub const shared_memory = "/dev/shm"

pub fn is_available() -> Bool { Landlock.version() >= needed_landlock_version }

// Has another copy of this program enter the fence. Returns what stopped it, or none if it got in.
pub fn Fence.find_obstacle(self) -> Text? {
  words = @around(@scratch, [])
  start = exec.Start { group: :tree(tracer_grace) }
  ran = exec.run(exec.any_program(words[0], words[1..]), start) catch exec.RunError(e) { e.result }
  match ran.status {
    :exited(0) => none
    :canceled => fail Problem.interrupted
    else => failure_in(ran) else "it couldn't be tried"
  }
}

// The shared places that can still be read.
pub fn Fence.open_places(self) -> List<Text> { @shared.filter(place => not @closed.has(place)) }

// Stops later runs from reading in the shared places that hold these files.
pub fn Fence.close_places_of(edit self, files: [Text]) {
  @closed.append(@open_places().filter(place => files.any(file => tree.is_within(file, place))))
}

// Returns a command line that runs `command` inside this fence, with `own` as its folder.
pub fn Fence.around(self, own: Str, command: [Text]) -> List<Text> {
  launcher: List<Text> = ["/proc/self/exe", entry_flag, json.encode(self), own]
  launcher + command
}

// Takes the arguments that follow `entry_flag`. It only returns, with an exit code, if it fails or
// has no command to run.
pub fn enter_and_run(arguments: [Text]) -> u8 {
  // The analysis never starts outside the fence.
  claim before exec.replace(_, _) { Landlock.restrict returned _ }

  [encoded, own, ..] = arguments else return report_failure("it needs more arguments")
  json.decode<Fence>(encoded).enter(own) catch e { return report_failure("{e}") }
  program = arguments.get(2) else return 0
  reason = exec.replace(exec.any_program(program, arguments[3..]))
  io.print_error("{program} couldn't be started: {reason}")
  not_started_exit_code
}

fn report_failure(reason: Str) -> u8 {
  io.print_error("{failure_prefix}{reason}")
  failure_exit_code
}

// Returns the reason if it was the fence that failed, which mustn't be blamed on a withheld file.
pub fn failure_in(ran: exec.RunResult) -> Text? {
  if ran.code() != failure_exit_code { return none }
  Text((try ran.error.utf8_lossy().strip_prefix(failure_prefix)).trim())
}

fn Fence.enter(self, own: Text) {
  claim before Landlock.restrict(readable, writable) {
    any Fence.grants returned grants {
      readable == raw_names([own] + grants.readable)
        and writable == raw_names([own] + grants.writable)
    }
  }

  claim before Landlock.restrict(_, _) {
    not @has_veil
      or any Veil.draw(hidden, closed, open) returned _ {
        hidden == system.raw_name_bytes(@project)
          and closed == raw_names([@scratch] + @closed)
          and open == system.raw_name_bytes(own)
      }
  }

  grants = @grants()
  if @has_veil {
    unreadable = raw_names([@scratch] + @closed)
    Veil.draw(system.raw_name_bytes(@project), unreadable, system.raw_name_bytes(own))
  }

  Landlock.restrict(raw_names([own] + grants.readable), raw_names([own] + grants.writable))
}

fn raw_names(paths: [Text]) -> List<List<u8>> { paths.map(system.raw_name_bytes) }

// The trees that Landlock lets a run use, besides its own folder.
data Grants { readable: List<Text>, writable: List<Text> }

fn Fence.grants(self) -> Grants {
  // No part of the project can be written.
  claim if succeeds {
    every path in result.writable { not tree.overlap(path, @project) }
  }

  // Unless the veil sees to it, no part of the project or of a closed place can be read.
  claim if succeeds and not @has_veil {
    every path in result.readable {
      not tree.overlap(path, @project) and every place in @closed { not tree.overlap(path, place) }
    }
  }

  // Programs need /dev/null and its like. Shared memory is granted as any other shared place is.
  var writable = all_except("/dev", [@project, @scratch, shared_memory])
  for place in @shared { writable.append(all_except(place, [@project])) }
  if @has_veil { return Grants { readable: ["/"], writable } }

  hidden = [@project] + @closed
  var readable = all_except("/", hidden + [@scratch])
  for place in @shared { readable.append(all_except(place, hidden)) }
  Grants { readable, writable }
}

// Landlock can only allow whole trees. So this returns the trees that branch off on the way from
// `top` down to the hidden folders.
fn all_except(top: Str, hidden: [Text]) -> List<Text> {
  claim if succeeds {
    every path in result {
      every folder in hidden {
        not tree.is_within(path, folder) and not tree.is_within(folder, path)
      }
    }
  }

  var allowed = List<Text>(), pending: List<Text> = [top]
  while pending.pop() is some(path) {
    if hidden.any(folder => tree.is_within(path, folder)) { continue }
    if hidden.any(folder => tree.is_within(folder, path)) {
      pending.append(children_of(path, hidden))
    } else {
      allowed.push(path)
    }
  }

  allowed
}

// A folder such as /home may be one that can't be listed. The way to what's hidden is still known.
fn children_of(folder: Str, hidden: [Text]) -> List<Text> {
  prefix = "{folder.trim_suffix("/")}/"
  names = io.list_names(system.any_path(folder)) catch io.Error { reason: :denied, .. } {
    hidden.filter_map(path => Text((try path.strip_prefix(prefix)).cut('/').0))
  }

  names.map(name => "{prefix}{name}")
}

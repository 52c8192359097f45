// only-needed PROJECT --output PATTERN [--sensitive PATTERN] -- COMMAND...
import cli
import io
import sockets
import tasks
import ./analysis { Analysis, CommandLine }
import ./candidates { Candidates }
import ./delivery
import ./fence { Fence }
import ./leftovers
import ./lines
import ./patterns { Name, Patterns }
import ./plan { Plan }
import ./problem { Problem }
import ./project { Project }
import ./report
import ./sensitivity
import ./study { Findings }
import ./templates { Templates }
import ./tree

const sensitive_exit_code: u8 = 3

// Removing a large staged folder can take a while, and it may hold sensitive files.
const cleanup_grace = 5m

// Reruns an analysis with parts of its folder withheld, to find a small set of files that still
// reproduces its results. Put the analysis's command after --. Patterns are as in .gitignore.
data Options {
  project: cli.File,
  command: CommandLine,
  output: List<Text>,  // files that the analysis writes, which have to come out the same
  stdout: Bool,  // what it prints has to come out the same
  varies: List<Text>,  // text that may differ between runs: # is digits, * is anything in a line
  ignore: List<Text>,  // outputs that aren't compared, such as logs
  sensitive: List<Text>,  // files to withhold first, and to flag if they're needed
  keep: List<Text>,  // files to have in the set even if they aren't needed, such as a README
  save: cli.File?,  // a new folder for the lists, the report and a copy of the files
  input: List<Text>,  // real inputs that would be taken for old copies of an output
  stale: List<Text>,  // old outputs that are out of date, which the reference run needn't match
  timeout: Timeout?,  // the limit for one run (default: 10 times the reference run, plus 30s)
  writable: List<cli.File>,  // a place outside the project that the analysis may write to
  unfenced: Bool,  // don't have the kernel keep the analysis away from the project
} where stdout or not output.is_empty(), "name the results to compare, with --output or --stdout"

type Timeout = Duration where it > 0s, "has to be more than 0s"

Options is cli.Cli {
  project as "PROJECT"
  command as "ANALYSIS"
  output as "-o --output PATTERN"
  varies as "--varies TEMPLATE"
  ignore as "--ignore PATTERN"
  sensitive as "-s --sensitive PATTERN"
  keep as "--keep PATTERN"
  save as "--save FOLDER"
  input as "--input PATTERN"
  stale as "--stale PATTERN"
  writable as "--writable PATH"
}

fn run(options: Options) -> u8 {
  // The project is fenced off unless the user said otherwise.
  claim before study.conduct(studied, plan, _) {
    options.unfenced or plan.analysis.fence?.project == studied.root
  }

  // It's veiled too, unless the user has been warned.
  claim before study.conduct(_, plan, _) {
    options.unfenced or plan.analysis.fence?.has_veil == true or warn_of_no_veil called
  }

  // The study runs the user's command, compares what they named, and knows what's stale and what's
  // sensitive.
  claim before study.conduct(_, plan, _) {
    plan.analysis.command == options.command
      and plan.analysis.compares_stdout == options.stdout
      and (any Patterns.parse(texts) returned parsed {
        texts == options.output and identical(parsed, plan.outputs)
      })
      and (any Patterns.parse(texts) returned parsed {
        texts == options.stale and identical(parsed, plan.stale)
      })
      and (any sensitivity.find(_, texts) returned found {
        texts == options.sensitive and identical(found, plan.sensitive)
      })
  }

  // Nothing is excused but what the user described.
  claim before study.conduct(_, plan, _) {
    (any Templates.parse(texts) returned parsed {
      texts == options.varies and identical(parsed, plan.varies)
    })
      and (any Patterns.parse(texts) returned parsed {
        texts == options.ignore and identical(parsed, plan.ignore)
      })
  }

  // It knows what the user asked to keep.
  claim before study.conduct(_, plan, _) {
    any Patterns.parse(texts) returned parsed {
      texts == options.keep and identical(parsed, plan.keep)
    }
  }

  // The exit code is 3 exactly when something that's needed is sensitive.
  claim if succeeds {
    any study.conduct returned findings {
      result == if findings.needed.any(needed => needed.is_sensitive) { 3 } else { 0 }
    }
  }

  outputs = Patterns.parse(options.output)
  inputs = Patterns.parse(options.input)
  stale = Patterns.parse(options.stale)
  varies = Templates.parse(options.varies)
  ignore = Patterns.parse(options.ignore)
  keep = Patterns.parse(options.keep)
  original = Project.open(options.project.path())
  if io.is_within(io.temp_folder(), original.path) { fail Problem.overlaps_project("TMPDIR") }
  destination = options.save?.path()
  if destination is some(folder) { delivery.check_destination(folder, original) }

  check_inputs(inputs, outputs, original)
  check_keep(keep, original)
  sensitive = sensitivity.find(original, options.sensitive)
  findings = io.with_temp_folder(scratch => {
    command = Analysis {
      command: options.command,
      compares_stdout: options.stdout,
      fence: fence_for(options, original, scratch),
    }

    study.conduct(
      original,
      Plan {
        analysis: command,
        outputs,
        inputs,
        stale,
        varies,
        ignore,
        keep,
        sensitive,
        timeout: options.timeout,
      },
      scratch,
    )
  })

  deliver(original, findings, destination)
  if findings.needed.any(needed => needed.is_sensitive) { sensitive_exit_code } else { 0 }
}

// If a real input were left out all the same, the reference run might fall back on a default.
fn check_inputs(inputs: Patterns, outputs: Patterns, original: Project) {
  candidates = Candidates.among(original.entries, outputs)
  files = candidates.entries.filter(entry => entry.kind is not :folder).map(Name.of)
  if inputs.first_unused(files) is some(pattern) { fail Problem.no_input(pattern) }
}

// A typo would otherwise leave a file out with no warning.
fn check_keep(keep: Patterns, original: Project) {
  files = original.entries.filter(entry => entry.kind is :file | :link).map(Name.of)
  if keep.first_unused(files) is some(pattern) { fail Problem.nothing_to_keep(pattern) }
}

// A search can take hours, so the report is printed even if it can't be saved.
fn deliver(original: Project, findings: Findings, destination: Path?) {
  text = report.write(findings, original.entries)
  if destination is some(folder) {
    delivery.save(folder, original, findings, text) catch e {
      io.write_stdout(text)
      fail e
    }
  }

  io.write_stdout(text)
}

fn fence_for(options: Options, original: Project, scratch: Path) -> Fence? {
  if options.unfenced { return none }
  if not fence.is_available() { fail Problem.no_fence }

  writable = options.writable.map(place => io.real_path(place.path()))
  if writable.any(path => tree.overlap(path, original.root)) {
    fail Problem.overlaps_project("--writable")
  }

  places = Fence {
    project: original.root,
    scratch: io.real_path(scratch),
    shared: writable + [fence.shared_memory],
  }

  // The kernel goes by where a name is, and not by which file it names.
  hard_links = original.hard_links_among(leftovers.list(places))
  if not hard_links.is_empty() { fail Problem.writable_hard_links(hard_links) }

  if places.find_obstacle() is some(reason) {
    warn_of_no_veil(reason)
    return Fence { ..places, has_veil: false }
  }

  places
}

fn warn_of_no_veil(reason: Str) {
  warning: List<Text> = [
    "only-needed: warning: this machine can't hide the project completely ({reason}).",
    "By an absolute path, a run can still find and measure the project's files, follow its links,",
    "and read a file that has a hard link beside it. Try the set with the project moved away.",
    "Nor can a run list a folder above the project, or read through one that you can't list.",
  ]
  io.print_error(lines.printable(warning))
}

fn run_and_explain(options: Options) -> u8 {
  run(options) catch e {
    stopped_by: Problem = match e {
      _ if tasks.is_canceled() => :interrupted
      Problem(found) => found
      io.Error(cause) => :file(cause)
    }

    io.print_error("only-needed: {lines.printable(stopped_by.explain())}")
    stopped_by.exit_code()
  }
}

fn main() -> u8 {
  arguments = Env.args().map(argument => "{argument}")
  if arguments.first() == fence.entry_flag { return fence.enter_and_run(arguments[1..]) }

  options = cli.read<Options>("only-needed") catch e { return cli.report(e) }
  (exit_code, received) =
    sockets.until_signal([:int, :term, :hup], cleanup_grace, () => { run_and_explain(options) })

  if received is some(signal) { Signals.exit_with_signal(signal) }
  exit_code
}

// Runs the user's command, and says how it ended.
import exec
import io
import ./evidence { Ending, Failure }
import ./fence { Fence }
import ./problem { Problem }

// What a run leaves in the background gets this long to finish. Then it's killed, so that a server
// can't hang the study.
const background_job_grace = 2s

const quoted_error_lines = 3

pub type CommandLine = List<Text> where it.size > 0

// The places that belong to one run, all inside `top`. Its folders are numbered so that an analysis
// can't rely on their names, which will be different for whoever receives the files.
pub data RunFolder { top: Path, number: Int }

pub fn RunFolder.stage(self) -> Path { "{@top}/project-{@number}" }
pub fn RunFolder.temporary(self) -> Path { "{@top}/tmp-{@number}" }
pub fn RunFolder.stdout(self) -> Path { "{@top}/stdout" }

pub data Analysis { command: CommandLine, compares_stdout: Bool = false, fence: Fence? = none }

// Returns none if the command exits with 0, and leaves nothing that has to be killed.
pub fn Analysis.run(self, folder: RunFolder, timeout: Duration) -> Failure? {
  // A run only counts if it exited with 0, and no part of it was cut short.
  claim if succeeds and result is none {
    last exec.run_streaming returned whole and whole.status is :exited(0) and whole.complete
  }

  stdout = io.create_new(folder.stdout(), replacing: none)
  stage = io.real_path(folder.stage())
  words = @command_in(folder)
  command = exec.any_program(words[0], words[1..])
  ran = exec.run_streaming(command, start_in(folder), timeout: timeout, chunk => {
    if @compares_stdout { stdout.add(chunk) }
  }) catch exec.RunError(e) {
    exec.RunResult { ..e.result, complete: false }
  }

  if fence.failure_in(ran) is some(reason) { fail Problem.cannot_launch(reason) }
  ending: Ending = match ran.status {
    :exited(0) if ran.complete => return none
    :exited(0) => :left_job
    :exited(code) => :exited(code)
    :killed(signal) => :killed(signal)
    :timed_out => :timed_out(timeout)
    :needs_terminal => :needed_terminal
    :not_runnable | :failed(:missing) | :failed(:denied) => :not_started
    :failed(reason) => fail Problem.cannot_launch("{reason}")
    :canceled => fail Problem.interrupted
    :too_large => panic("streamed output has no limit")
  }

  Failure { ending, last_errors: last_lines(ran.error, stage) }
}

fn Analysis.command_in(self, folder: RunFolder) -> List<Text> {
  (@fence else return @command).around(io.real_path(folder.top), @command)
}

// Each run has its own temporary folder and cache. With shared ones, what an earlier run left there
// could stand in for a file that's withheld.
fn start_in(folder: RunFolder) -> exec.Start {
  temporary = io.real_path(folder.temporary())
  exec.Start {
    folder: folder.stage().any_links(),
    group: :tree(background_job_grace),
    env: [
      exec.Variable { name: "TMPDIR", value: temporary },
      exec.Variable { name: "XDG_CACHE_HOME", value: temporary },
    ],
  }
}

// The staged folder will be gone when anyone reads this, so paths in it are made relative.
fn last_lines(errors: [u8], stage: Str) -> List<Text> {
  text = errors.utf8_lossy().replace("{stage}/", "").replace("\t", " ")
  lines = text.lines().filter(line => not line.is_blank())
  lines.last_items(quoted_error_lines).map(line => Text(line))
}

// Why a run doesn't count as reproducing the reference.
import json
import ./lines { abridged, indented }

pub type Evidence =
  | failed(Failure)
  | differed(List<Difference>)  // The analysis reported success, but its outputs aren't the same.

// `last_errors` is the end of what the analysis wrote to standard error, by lines.
pub data Failure { ending: Ending, last_errors: List<Text> = [] }

pub type Ending =
  | exited(code: Int)
  | killed(signal: Int)
  | timed_out(Duration)
  | left_job  // It exited with 0, but a process that it had started had to be killed.
  | needed_terminal
  | not_started

pub data Difference { output: Text, change: Change }

pub type Change = missing | unexpected | altered(Mismatch) | uncomparable

// Where two versions of an output first part ways. Lines and bytes are counted from 1, and an
// excerpt is none if that version has ended before the line.
pub type Mismatch = at_line(number: Int, expected: Text?, actual: Text?) | at_byte(number: Int)

pub fn Evidence.explain(self) -> List<Text> {
  match self {
    :failed(failure) => failure.explain()
    :differed(differences) => ["The analysis reported success, but its outputs changed."]
      + indented(abridged(differences.map(difference => difference.explain())))
  }
}

pub fn Failure.explain(self) -> List<Text> {
  how: Text = match @ending {
    :exited(code) => "exited with code {code}"
    :killed(signal) => "was killed by signal {signal}"
    :timed_out(limit) => "was still running after {limit}"
    :left_job => "left a background job running"
    :needed_terminal => "tried to ask a question at the terminal"
    :not_started => "couldn't be started, as its program is missing or can't be run"
  }

  ["The analysis {how}."] + indented(@last_errors)
}

pub fn Difference.explain(self) -> Text {
  match @change {
    :missing => "{@output} wasn't written"
    :unexpected => "{@output} is new"
    :uncomparable => "{@output} can't be compared"
    :altered(:at_byte(number)) => "{@output} differs at byte {number}"
    :altered(:at_line(number, expected, actual)) =>
      "{@output}, line {number}: {quoted(expected)} became {quoted(actual)}"
  }
}

pub fn quoted(excerpt: Str?) -> Text { json.quote(excerpt else return "the end of the file") }

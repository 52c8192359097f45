// Why a run doesn't count as reproducing the reference.

pub type Evidence =
  | failed(Failure)
  | differed(List<Difference>)  // The analysis reported success, but its outputs aren't the same.

// `last_errors` is the end of what the analysis wrote to standard error, by lines.
pub data Failure { ending: Ending, last_errors: List<Text> = [] }

pub type Ending =
  | exited(code: Int)
  | killed(signal: Int)
  | timed_out(Duration)
  | needed_terminal
  | not_started

pub data Difference { output: Text, change: Change }

pub type Change = missing | unexpected | altered(Mismatch)

// Where two versions of an output first part ways. Lines and bytes are counted from 1, and an
// excerpt is none if that version has ended before the line.
pub type Mismatch = at_line(number: Int, expected: Text?, actual: Text?) | at_byte(number: Int)

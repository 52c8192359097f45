// The reasons for which the tool stops without a list of files.
import io
import ./evidence { Evidence, Failure }

pub type Problem =
  | bad_pattern(Text)
  | nothing_sensitive(pattern: Text)
  | project_changed(paths: List<Text>)
  | reference_failed(Failure)
  | no_output(pattern: Text)
  | unrepeatable(Evidence)  // A second run with every candidate disagreed with the first.
  | unconfirmed(Evidence)   // The final set didn't reproduce the reference in its last run.
  | cannot_launch(reason: Text)
  | file(io.Error)
  | interrupted

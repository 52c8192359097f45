import ./analysis { Analysis }
import ./patterns { Patterns }
import ./templates { Templates }

// What the user has asked for. `inputs` are files to stage even if they look like old outputs,
// and `stale` are the old outputs that are known to be out of date. `varies` is the text that may
// differ between runs, and `ignore` names the outputs that aren't compared. `keep` names the files
// that are wanted in the set even if the analysis can do without them.
pub data Plan {
  analysis: Analysis,
  outputs: Patterns,
  inputs: Patterns,
  stale: Patterns,
  varies: Templates = Templates.empty(),
  ignore: Patterns = Patterns.empty(),
  keep: Patterns = Patterns.empty(),
  sensitive: Set<Text>,
  timeout: Duration? = none,
}

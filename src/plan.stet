import ./analysis { Analysis }
import ./patterns { Patterns }

// What the user has asked for. `inputs` are files to stage even if they look like old outputs,
// and `stale` are the old outputs that are known to be out of date.
pub data Plan {
  analysis: Analysis,
  outputs: Patterns,
  inputs: Patterns,
  stale: Patterns,
  sensitive: Set<Text>,
  timeout: Duration? = none,
}

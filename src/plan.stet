import ./analysis { Analysis }
import ./patterns { Patterns }

// What the user has asked for. `inputs` are files to stage even if they look like old outputs.
pub data Plan {
  analysis: Analysis,
  outputs: Patterns,
  inputs: Patterns,
  sensitive: Set<Text>,
  timeout: Duration? = none,
}

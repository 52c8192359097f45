// The reasons for which the tool stops without a list of files.
import io
import ./evidence { Evidence, Failure }
import ./lines { abridged, indented, section }

pub const copies_heading =
  "Left out as copies of outputs. If one is an input, name it with --input:"

pub type Problem =
  | bad_pattern(Text)
  | nothing_sensitive(pattern: Text)
  | overlaps_project(setting: Text)
  | destination_taken
  | no_fence
  | project_changed(paths: List<Text>)
  | reference_failed(failure: Failure, copies: List<Text>)
  | no_output(pattern: Text, copies: List<Text>)
  | needs_copies(copies: List<Text>, evidence: Evidence)
  | unrepeatable(Evidence)  // A second run with every candidate disagreed with the first.
  | unconfirmed(Evidence)   // The final set didn't reproduce the reference in its last run.
  | cannot_launch(reason: Text)
  | file(io.Error)
  | interrupted

pub fn Problem.explain(self) -> List<Text> {
  match self {
    :bad_pattern(pattern) => ["'{pattern}' isn't a valid pattern."]
    :nothing_sensitive(pattern) => ["--sensitive '{pattern}' matches nothing in the project."]
    :overlaps_project(setting) => [
      "{setting} has to be apart from the project, which is never changed.",
    ]
    :destination_taken => ["--save has to name a folder that doesn't exist yet."]
    :no_fence => [
      "keeping the analysis away from the project takes Landlock, from Linux 6.2 or later.",
      "If the analysis only uses relative paths, you can pass --unfenced.",
    ]
    :project_changed(paths) =>
      headed("the project changed while it was being tested.", abridged(paths))
    :reference_failed(failure, copies) =>
      headed("the reference run failed.", failure.explain()) + about_copies(copies)
    :no_output(pattern, copies) => headed(
      "the reference run wrote no file that matches --output '{pattern}'.",
      [],
    ) + about_copies(copies)
    :needs_copies(copies, evidence) => headed(
      "a second run didn't reproduce the reference.",
      evidence.explain(),
    ) + about_copies(copies)
    :unrepeatable(evidence) => headed(
      "a second run didn't reproduce the reference.",
      evidence.explain(),
    ) + ["Outputs can't depend on the time, on chance or on the folder's path."]
    :unconfirmed(evidence) =>
      headed("the final set passed once, but not again.", evidence.explain())
    :cannot_launch(reason) => ["the analysis couldn't be launched: {reason}"]
    :file(cause) => [cause.unquoted()]
    :interrupted => ["interrupted."]
  }
}

fn headed(heading: Str, details: [Text]) -> List<Text> { [Text(heading)] + indented(details) }

fn about_copies(copies: [Text]) -> List<Text> { section(copies_heading, abridged(copies)) }

// It's 2 if the command line is at fault.
pub fn Problem.exit_code(self) -> u8 {
  if self is :bad_pattern(_) | :nothing_sensitive(_) | :overlaps_project(_) | :destination_taken {
    2
  } else {
    1
  }
}

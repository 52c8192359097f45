// The reasons for which the tool stops without a list of files.
import io
import ./evidence { Difference, Evidence, Failure }
import ./lines { abridged, indented, section }
import ./templates { Flaw }

pub const copies_heading =
  "Left out as copies of outputs. If one is an input, name it with --input:"

const leftovers_advice =
  "Have it write such files in its own folder or in $TMPDIR, and keep its inputs out of --writable."

const fallback_advice =
  "The analysis may have fallen back on a default. It has to read the project by relative paths."

const excusing_advice =
  "Describe a date in an output with --varies, and name an output such as a log with --ignore."

pub type Problem =
  | bad_pattern(Text)
  | bad_template(template: Text, flaw: Flaw)
  | nothing_sensitive(pattern: Text)
  | no_input(pattern: Text)
  | nothing_stale(pattern: Text)
  | nothing_to_keep(pattern: Text)
  | overlaps_project(setting: Text)
  | writable_hard_links(paths: List<Text>)
  | destination_taken
  | no_fence
  | project_changed(paths: List<Text>)
  | reference_failed(failure: Failure, copies: List<Text>)
  | no_output(pattern: Text, unused_ignore: Text?, copies: List<Text>)
  | nothing_ignored(pattern: Text)
  | nothing_compared(patterns: List<Text>, wrote_nothing: Bool)
  | nothing_varies(template: Text)
  | uncomparable(outputs: List<Text>)
  | needs_copies(copies: List<Text>, evidence: Evidence)
  | unrepeatable(Evidence)  // A second run with every candidate disagreed with the first.
  | unconfirmed(Evidence)   // The final set didn't reproduce the reference in its last run.
  | unlike_old_outputs(differences: List<Difference>, copies: List<Text>)
  | needs_leftovers(paths: List<Text>, evidence: Evidence)
  | cannot_watch(reason: Text)
  | cannot_launch(reason: Text)
  | file(io.Error)
  | interrupted

pub fn Problem.explain(self) -> List<Text> { [@headline()] + @details() }

fn Problem.headline(self) -> Text {
  match self {
    :bad_pattern(pattern) => "'{pattern}' isn't a valid pattern."
    :bad_template(template, flaw) => "--varies '{template}' {flaw.wording}."
    :nothing_sensitive(pattern) => "--sensitive '{pattern}' matches nothing in the project."
    :no_input(pattern) => "--input '{pattern}' matches no file that can be staged."
    :nothing_stale(pattern) => "--stale '{pattern}' matches no old output in the project."
    :nothing_to_keep(pattern) =>
      "--keep '{pattern}' covers no readable file or link in the project."
    :overlaps_project(setting) => "{setting} has to be apart from the project."
    :writable_hard_links(_) => "the analysis could change the project through these hard links."
    :destination_taken => "--save has to name a folder that doesn't exist yet."
    :no_fence => "keeping the analysis away from the project takes Linux 6.2, with Landlock."
    :project_changed(_) => "the project changed while it was being tested."
    :reference_failed(_, _) => "the reference run failed."
    :no_output(pattern, _, _) =>
      "the reference run wrote no file that matches --output '{pattern}'."
    :nothing_ignored(pattern) => "--ignore '{pattern}' matches no output, old or new."
    :nothing_compared(_, _) => "--ignore leaves nothing to compare."
    :nothing_varies(template) => "--varies '{template}' matches nothing in the compared outputs."
    :uncomparable(_) => "some of the reference run's outputs can't be compared."
    :needs_copies(_, _) | :unrepeatable(_) => "a second run didn't reproduce the reference."
    :unlike_old_outputs(_, _) => "the reference run didn't match these old outputs in the project."
    :unconfirmed(_) => "the final set passed once, but not again."
    :needs_leftovers(_, _) => "the analysis reads files that an earlier run may have left for it."
    :cannot_watch(reason) => "the places that the runs share couldn't be watched: {reason}"
    :cannot_launch(reason) => "the analysis couldn't be launched: {reason}"
    :file(cause) => cause.unquoted()
    :interrupted => "interrupted."
  }
}

fn Problem.details(self) -> List<Text> {
  match self {
    :no_input(_) => [
      "What --output matches is never staged, so that pattern may have to be narrower.",
    ]
    :no_fence => ["If the analysis only uses relative paths, you can pass --unfenced."]
    :project_changed(paths) | :writable_hard_links(paths) => indented(abridged(paths))
    :reference_failed(failure, copies) =>
      indented(failure.explain()) + advice_on(failure) + about_copies(copies)
    :no_output(_, none, copies) => about_copies(copies)
    :no_output(_, some(pattern), copies) =>
      [Problem.nothing_ignored(pattern).headline()] + about_copies(copies)
    :nothing_ignored(_) => ["It only applies to what --output matches."]
    :nothing_compared(patterns, _) => indented(patterns.map(pattern => "--ignore '{pattern}'"))
    :uncomparable(outputs) => indented(abridged(outputs)) + [
      "Have the analysis write them as plain files in its folder, or leave them out of --output.",
    ]
    :needs_copies(copies, evidence) =>
      indented(evidence.explain()) + [excusing_advice] + about_copies(copies)
    :unrepeatable(evidence) => indented(evidence.explain())
      + ["Outputs can't depend on the time, on chance or on the folder's path.", excusing_advice]
    // Each of these has to be dealt with, so neither list is abridged.
    :unlike_old_outputs(differences, copies) => indented(differences.map(one => one.explain()))
      + section(copies_heading, copies)
      + ["", fallback_advice, "If an old output is just out of date, name it with --stale."]
    :unconfirmed(evidence) => indented(evidence.explain())
    :needs_leftovers(paths, evidence) => indented(abridged(paths))
      + section("They could stand in for a withheld file. Without them:", evidence.explain())
      + ["", leftovers_advice]
    else => []
  }
}

fn advice_on(failure: Failure) -> List<Text> {
  if failure.ending is not :left_job { return [] }
  ["Have the analysis wait for its background jobs, and stop its servers."]
}

fn about_copies(copies: [Text]) -> List<Text> { section(copies_heading, abridged(copies)) }

// It's 2 if the command line is at fault.
pub fn Problem.exit_code(self) -> u8 {
  match self {
    :bad_pattern(_) | :bad_template(_, _) => 2
    :nothing_sensitive(_) | :no_input(_) | :nothing_stale(_) | :nothing_to_keep(_) => 2
    :overlaps_project(_) | :writable_hard_links(_) | :destination_taken => 2
    else => 1
  }
}

// Words a study's findings.
import printf
import ./candidates { Candidates }
import ./evidence { quoted }
import ./lines { abridged, indented, section }
import ./patterns { Name, Patterns }
import ./problem { copies_heading }
import ./study { Findings, Needed, Reproduced }
import ./tree { Entry }

// `entries` is the whole project. A list of what's in the set, was asked for or wasn't compared is
// never abridged.
pub fn write(findings: Findings, entries: [Entry]) -> Text {
  needed = study.without_implied_folders(findings.needed)
  kept = findings.kept.filter(is_file).sorted_by(entry => entry.path[..])
  (outside, redirected) = (findings.outside_links, findings.redirected_links)
  compared = findings.outputs.map(output => "{output.digest.sha256}  {output.name}")
  report = [summary(findings, entries)]
    + section("SENSITIVE AND NEEDED. Don't share these without a review:", flagged_names(needed))
    + section("Needed, with what happened when each was withheld:", needed.flat_map(justify))
    + section("Kept as asked, and never withheld:", kept.map(entry => label(entry)))
    + section("NOT KEPT, though --keep covers them:", not_kept(findings, entries))
    + section("Kept links that lead to something missing from the set:", broken_links(findings))
    + section("Links that are needed but lead to nothing in the project:", outside)
    + section("Links that were given new targets. Share the copies that --save makes:", redirected)
    + section(
      "Old outputs that the reference run didn't match. Check why:",
      abridged(findings.unlike_old_outputs),
    )
    + section("Changed in the project during the search:", abridged(findings.changed_meanwhile))
    + section(
      "Changed outside the project. Check that the analysis doesn't go by whether these exist:",
      abridged(findings.changed_outside),
    )
    + left_out(findings, entries)
    + section("Not compared. Check that no result is here:", not_compared(findings))
    + section("The outputs, by SHA-256:", abridged(compared))
  "{lines.printable(report)}\n"
}

fn summary(findings: Findings, entries: [Entry]) -> Text {
  all = entries.filter(is_file)
  in_set = findings.files()
  "Reproduced {findings.outputs.size.with_noun("output", "outputs")} in a fresh folder "
    + "with {in_set.size.with_commas()} of {all.size.with_noun("file", "files")} "
    + "({total_size(in_set)} of {total_size(all)}), after {findings.run_count} runs."
}

fn flagged_names(needed: [Needed]) -> List<Text> {
  needed.filter(one => one.is_sensitive).map(one => name_of(one.entry))
}

fn justify(needed: Needed) -> List<Text> {
  [label(needed.entry, needed.is_sensitive)] + indented(needed.evidence.explain())
}

fn label(entry: Entry, is_sensitive: Bool = false) -> Text {
  what: Text = if entry.kind is :file { total_size([entry]) } else { entry.kind.name }
  flag = if is_sensitive { ", SENSITIVE" } else { "" }
  "{name_of(entry)} ({what}{flag})"
}

fn not_kept(findings: Findings, entries: [Entry]) -> List<Text> {
  // Each file or link that was asked for is one that's staged for the final set, or has a line.
  claim every entry in entries {
    if entry.kind is :file | :link and findings.keep.cover(entry) {
      (findings.paths().has(entry.path) and findings.candidates.paths().has(entry.path))
        or result.has(explain_absence(entry, findings.candidates))
    }
  }

  in_set = Set.of(findings.files().map(entry => entry.path))
  missed =
    entries.filter(entry => was_asked_to_keep(entry, findings.keep) and not in_set.has(entry.path))
  missed
    .sorted_by(entry => entry.path[..])
    .map(entry => explain_absence(entry, findings.candidates))
}

fn was_asked_to_keep(entry: Entry, keep: Patterns) -> Bool {
  match entry.kind {
    :file | :link => keep.cover(entry)
    :unusable => keep.cover_name(Name.unknown(entry.path))
    :folder => false
  }
}

fn explain_absence(entry: Entry, candidates: Candidates) -> Text {
  reason = match entry.kind {
    :unusable => "unreadable, or not a file"
    _ if candidates.old_outputs.has(entry.path) => "an old output"
    _ if candidates.copies.has(entry.path) => "a copy of an output"
    else => "sensitive, and not needed"
  }

  "{entry.path} ({reason})"
}

fn broken_links(findings: Findings) -> List<Text> {
  findings.broken_links.sorted_by(link => link.path[..]).map(link => "{link.path} -> {link.target}")
}

fn left_out(findings: Findings, entries: [Entry]) -> List<Text> {
  Candidates { old_outputs, copies, .. } = findings.candidates
  usable_old_outputs =
    entries.filter(entry => entry.kind is not :unusable and old_outputs.has(entry.path))

  // A folder that can't be read may hide a file that --keep would have covered.
  unusable = entries.filter(entry => entry.kind is :unusable).map(name_of)
  shown_unusable = if findings.keep.is_empty() { abridged(unusable) } else { unusable }

  section("Sensitive, and not needed:", abridged(spared(findings).map(name_of)))
    + section("Left out as old outputs:", abridged(usable_old_outputs.map(name_of)))
    + section(copies_heading, abridged(copies.keys()))
    + section("Left out as unreadable, or not a file:", shown_unusable)
}

// A folder that went whole stands for all that's in it.
fn spared(findings: Findings) -> List<Entry> {
  dropped = findings.sensitive.difference(Set.of(findings.paths()))
  findings.candidates.entries.filter(entry => {
    dropped.has(entry.path) and not tree.folders_above(entry.path).any(above => dropped.has(above))
  })
}

fn not_compared(findings: Findings) -> List<Text> {
  // Each output that wasn't compared in full has a line.
  claim every name in findings.ignored { result.has(name) }
  claim every output in findings.outputs {
    if output.digest.match_count > 0 { result.has(describe_matches(output)) }
  }

  with_matches = findings.outputs.filter(output => output.digest.match_count > 0)
  named_lines = with_matches.map(output => (output.name, describe_matches(output)))
    + findings.ignored.map(name => (name, name))
  named_lines.sorted().map(((_, line)) => line)
}

fn describe_matches(output: Reproduced) -> Text {
  count = output.digest.match_count.with_noun("match", "matches")
  "{output.name}, {count}, the longest {quoted(output.longest_match.utf8_lossy())}"
}

fn is_file(entry: Entry) -> Bool { entry.kind is not :folder }

fn name_of(entry: Entry) -> Text {
  if is_file(entry) { entry.path } else { "{entry.path}/" }
}

fn total_size(entries: [Entry]) -> Text {
  printf.format_size(entries.sum(entry => entry.size), :decimal)
}

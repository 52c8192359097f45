// Finds a small set of paths that still reproduces the reference, by trying to do without the rest.
// A folder is withheld with all that it holds, but it stays when only its files are withheld.
import ./evidence { Evidence }
import ./problem { Problem }
import ./tree

pub port Trials {
  // Runs the analysis in a fresh folder that holds just these paths, and compares its outputs.
  run(staged: [Text]) within forever -> reproduced | refuted(Evidence) | broke(Problem)
}

// A path that has to stay, and what happened when it alone was withheld from the final set.
pub data NeededPath { path: Text, evidence: Evidence }

// Withholds the groups in order, so where either of two paths would do, the earlier one goes.
pub fn minimize(candidates: [Text], groups: [List<Text>]) -> List<NeededPath> {
  // The last run had exactly the paths that are returned, and it reproduced the reference.
  claim if succeeds {
    last Trials.run(staged) returned :reproduced and staged == result.map(each => each.path)
  }

  // Each path's evidence comes from a run of the final set without that one path.
  claim if succeeds {
    every one in result { is_justified(one, result.map(each => each.path)) }
  }

  var paths = withhold_groups(candidates, groups)
  loop {
    needed = withhold_each(paths)
    if needed.size == paths.size {
      if attempt(paths) is some(evidence) { fail Problem.unconfirmed(evidence) }
      return needed
    }

    // Dropping one path can free another, as when a manifest names it, so the evidence is stale.
    paths = needed.map(each => each.path)
  }
}

spec fn is_justified(needed: NeededPath, paths: [Text]) -> Bool {
  any Trials.run(staged) returned :refuted(evidence) {
    evidence == needed.evidence
      and staged == paths.filter(path => not tree.is_within(path, needed.path))
  }
}

// Drops each group that can go as a whole, and tries the two halves of each that can't.
fn withhold_groups(candidates: [Text], groups: [List<Text>]) -> List<Text> {
  var paths = copy candidates, pending = groups.reversed()
  while pending.pop() is some(group) {
    withheld = Set.of(group)
    rest = paths.filter(path => not tree.is_within_any(path, withheld))
    if rest.size == paths.size { continue }  // It all went with an earlier group.
    if attempt(rest) is none {
      paths = rest
    } else if group.size > 1 {
      pending.push(group[group.size / 2..])
      pending.push(group[..group.size / 2])
    }
  }

  paths
}

// Withholds the paths one at a time, and returns those that were missed.
fn withhold_each(paths: [Text]) -> List<NeededPath> {
  claim if succeeds and result.size == paths.size {
    result.map(each => each.path) == paths and every each in result { is_justified(each, paths) }
  }

  var remaining = copy paths, needed = List<NeededPath>()
  for at, withheld in paths {
    invariant if needed.size == at {
      remaining == paths
        and needed.map(each => each.path) == paths[..at]
        and every each in needed { is_justified(each, paths) }
    }

    if not remaining.has(withheld) { continue }  // It went with its folder.
    rest = remaining.filter(path => not tree.is_within(path, withheld))
    if attempt(rest) is some(evidence) {
      needed.push(NeededPath { path: withheld, evidence })
    } else {
      remaining = rest
    }
  }

  needed
}

// Returns none if these paths reproduce the reference.
fn attempt(paths: [Text]) -> Evidence? {
  match Trials.run(paths) {
    :reproduced => none
    :refuted(evidence) => evidence
    :broke(problem) => fail problem
    :timed_out | :canceled | :malformed => fail Problem.interrupted
  }
}

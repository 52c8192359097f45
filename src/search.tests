import ./evidence { Failure }

// An analysis that works whenever `works` says so of what's staged.
type FakeTrials { works: fn([Text]) -> Bool }

FakeTrials is Trials {
  fn run(self, staged: [Text]) -> Trials.run {
    if @works(staged) { :reproduced } else { :refuted(failure_with(staged)) }
  }
}

// The evidence names what was staged, so that a test can tell which run it came from.
fn failure_with(staged: [Text]) -> Evidence {
  :failed(Failure { ending: :exited(1), last_errors: staged })
}

fn needed_paths(groups: [List<Text>]) -> List<Text> {
  minimize(groups.flat_map(group => group), groups).map(one => one.path)
}

fn needs_nothing(_staged: [Text]) -> Bool { true }
fn needs_either(staged: [Text]) -> Bool { staged.has("private") or staged.has("public") }
fn needs_two(staged: [Text]) -> Bool { staged.has("17") and staged.has("700") }
fn follows_manifest(staged: [Text]) -> Bool { staged.has("listed") or not staged.has("manifest") }

test "of two files that would do, the earlier goes"
    with Trials = FakeTrials { works: needs_either } {
  expect needed_paths([["private"], ["public"]]) == ["public"]
  expect needed_paths([["public", "private"]]) == ["private"]
}

test "clutter is dropped by the group" with Trials = FakeTrials { works: needs_two } {
  expect needed_paths([List.filled_by(1000, number => "{number}")]) == ["17", "700"]
  expect Trials.run.calls.size <= 42
}

test "a file goes once nothing asks for it" with Trials = FakeTrials { works: follows_manifest } {
  expect needed_paths([["listed"], ["manifest"]]) == []
}

test "a group that has already gone costs no run"
    with Trials = FakeTrials { works: needs_nothing } {
  expect minimize(["a", "b"], [["a", "b"], ["a"], ["b"]]) == []
  expect Trials.run.calls.size == 2
}

fn needs_data(staged: [Text]) -> Bool { staged.has("data/a") }

test "a file's evidence is from a run that still had its folder"
    with Trials = FakeTrials { works: needs_data } {
  expect minimize(["data", "data/a", "old", "old/b"], []) == [
    NeededPath { path: "data", evidence: failure_with([]) },
    NeededPath { path: "data/a", evidence: failure_with(["data"]) },
  ]
}

test "even an empty set is tested" with Trials = FakeTrials { works: needs_nothing } {
  expect needed_paths([]) == []
  expect Trials.run.calls.size == 1
}

test "a set that fails its last run isn't returned" with Trials = FakeTrials { works: needs_two } {
  Trials.run.answer_next(:reproduced)
  expect minimize(["17", "700"], [["17", "700"]]) fails :unconfirmed(_)
}

test "an interrupted run isn't evidence" with Trials = FakeTrials { works: needs_nothing } {
  Trials.run.answer_next(each(:canceled, :broke(:interrupted)))
  expect minimize(["a"], [["a"]]) fails :interrupted
}

const names: List<Text> = ["a", "b", "c", "d", "e"]

// Each bit of `outcomes` says whether one subset of `names` works. The whole set always does.
fn works_by_table(staged: [Text], outcomes: u32) -> Bool {
  subset = staged.sum(name => 1 << (names.find(name) else panic("{name} isn't a candidate")))
  staged.size == names.size or ((outcomes >> subset) & 1) == 1
}

test "whatever the analysis does, the set works and has nothing to spare" (outcomes: u32) {
  split = each(1..5)
  with Trials = FakeTrials { works: works_by_table(_, outcomes) } {
    needed = minimize(names, [names[..split], names[split..]])
    paths = needed.map(one => one.path)
    expect works_by_table(paths, outcomes)
    for one in needed {
      rest = paths.filter(path => path != one.path)
      expect not works_by_table(rest, outcomes)
      expect one.evidence == failure_with(rest)
    }
  }
}

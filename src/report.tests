import ./candidates { Candidates }
import ./digest { Digest }
import ./evidence { Difference, Failure }
import ./patterns { Patterns }

const plain_table = Reproduced { name: "table.csv", digest: Digest { size: 2, sha256: "5eed" } }

fn report_of(
  needed: [Needed],
  others: [Entry],
  dated: [Reproduced] = [],
  ignored: [Text] = [],
) -> Text {
  entries = needed.map(one => one.entry) + others
  findings = Findings {
    needed,
    candidates: Candidates.among(entries, Patterns.parse(["table.csv"])),
    sensitive: Set.of(["names", "phones"]),
    outputs: [plain_table] + dated,
    run_count: 9,
    ignored,
  }

  write(findings, entries)
}

test "a report gives each file's reason, and flags the sensitive ones" {
  failure = Failure { ending: :exited(2), last_errors: ["no logs"] }
  difference = Difference { output: "table.csv", change: :altered(:at_line(2, "4\n", none)) }
  needed = [
    Needed { entry: Entry { path: "logs", kind: :folder }, evidence: :failed(failure) },
    Needed {
      entry: Entry { path: "names", size: 1500 },
      evidence: :differed([difference]),
      is_sensitive: true,
    },
  ]
  others = [
    Entry { path: "phones", size: 500 },
    Entry { path: "pipe", kind: :unusable },
    Entry { path: "table.csv" },
  ]
  expect report_of(needed, others).lines() == [
    "Reproduced 1 output in a fresh folder with 1 of 4 files (1.5 kB of 2.0 kB), after 9 runs.",
    "",
    "SENSITIVE AND NEEDED. Don't share these without a review:",
    "  names",
    "",
    "Needed, with what happened when each was withheld:",
    "  logs/ (folder)",
    "    The analysis exited with code 2.",
    "      no logs",
    "  names (1.5 kB, SENSITIVE)",
    "    The analysis reported success, but its outputs changed.",
    `      table.csv, line 2: "4\n" became the end of the file`,
    "",
    "Sensitive, and not needed:",
    "  phones",
    "",
    "Left out as old outputs:",
    "  table.csv",
    "",
    "Left out as unreadable, or not a file:",
    "  pipe",
    "",
    "The outputs, by SHA-256:",
    "  5eed  table.csv",
  ]
}

test "every sensitive file that's needed is named, however many there are" {
  needed = List.filled_by(25, number => Needed {
    entry: Entry { path: "wave-{number}" },
    evidence: :failed(Failure { ending: :killed(11) }),
    is_sensitive: true,
  })

  names = List.filled_by(25, number => "  wave-{number}\n").join("")
  expect report_of(needed, []).contains("without a review:\n{names}\n")
}

fn dated_output(name: Str, match_count: Int, longest_match: [u8]) -> Reproduced {
  Reproduced { name, digest: Digest { size: 2, sha256: "5eed", match_count }, longest_match }
}

test "every output with a match is listed by name, with its longest match whole" {
  long = "x".repeat(197)
  dated =
    List.filled_by(25, number => dated_output("{99 - number}", 1, concat([long, "\"\t", [0xff]])))
  listed = List.filled_by(25, number => {
    "  {75 + number}, 1 match, the longest \"{long}\\\"\\t\u{fffd}\"\n"
  })

  expect report_of([], [], dated).contains("no result is here:\n{listed.join("")}\nThe outputs, by")
}

test "ignored outputs are sorted among those by name, and are neither counted nor hashed" {
  report = report_of([], [], [dated_output("b", 2, "day 1")], ["c", "b log", "a"]).lines()
  expect report[0].starts_with("Reproduced 2 outputs")
  expect report[2..] == [
    "Not compared. Check that no result is here:",
    "  a",
    `  b, 2 matches, the longest "day 1"`,
    "  b log",
    "  c",
    "",
    "The outputs, by SHA-256:",
    "  5eed  table.csv",
    "  5eed  b",
  ]
}

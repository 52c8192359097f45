import file_details
import system { FakeDisk }
import ./fixtures { write_files, write_link }

with Fs, Disk, FileInfo, FileControl = FakeDisk.new()

fn outputs_of(top: Path, files: [(Str, Str)]) -> Outputs { collected_from(top, files).outputs }

fn collected_from(top: Path, files: [(Str, Str)]) -> Collected {
  write_files(top, files)
  collect(
    top,
    tree.list(io.Folder.open_to_read(top)),
    Patterns.parse(["*.csv"]),
    Patterns.parse(["time*"]),
    Templates.empty(),
  )
}

test "altered, missing and unexpected outputs are differences, and other files aren't" {
  expected = outputs_of("one", [("a.csv", "1"), ("b.csv", ""), ("same.csv", "3"), ("log", "x")])
  actual = outputs_of("two", [("a.csv", "2"), ("c.csv", ""), ("same.csv", "3"), ("log", "y")])
  expect compare(expected, actual, Templates.empty()) == [
    Difference { output: "a.csv", change: :altered(:at_line(1, "1", "2")) },
    Difference { output: "b.csv", change: :missing },
    Difference { output: "c.csv", change: :unexpected },
  ]
}

test "preserved outputs can be compared once their run is gone" {
  expected = preserve(outputs_of("one", [("a.csv", "1"), ("b.csv", "1")]), "reference")
  io.remove_tree("one")
  expect compare(expected, outputs_of("two", [("a.csv", "1"), ("b.csv", "2")]), Templates.empty())
    == [Difference { output: "b.csv", change: :altered(:at_line(1, "1", "2")) }]
}

test "a link is an output only if it leads to a file of the run" {
  write_files("elsewhere", [("old", "1")])
  write_link("one", "dangling.csv", "withheld")
  write_link("one", "inside.csv", "table")
  file_details.make_symlink("../elsewhere/old", "one/outside.csv")
  collected = collected_from("one", [("table", "1")])
  expect collected.outputs.keys() == ["inside.csv"]
  expect collected.uncomparable == Set.of(["dangling.csv", "outside.csv"])
}

test "an ignored output may change, go missing, appear or lead nowhere" {
  write_link("one", "time-link.csv", "withheld")
  first =
    collected_from("one", [("a.csv", "1"), ("time-1.csv", "3"), ("time-2.csv", ""), ("times", "")])
  second = outputs_of("two", [("a.csv", "1"), ("time-1.csv", "4"), ("time-3.csv", "")])
  expect compare(first.outputs, second, Templates.empty()) == []
  expect first.outputs.keys() == ["a.csv"] and first.uncomparable.is_empty()
  expect first.ignored.map(one => one.name.path) == ["time-1.csv", "time-2.csv", "time-link.csv"]
}

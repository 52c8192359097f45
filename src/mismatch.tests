import system { FakeDisk }

with Fs, Disk, FileInfo, FileControl = FakeDisk.new()

fn between(expected: [u8], actual: [u8]) -> Mismatch {
  io.save("expected", expected)
  io.save("actual", actual)
  find(io.open("expected"), io.open("actual"))
}

test "the first line that differs is shown" {
  expect between("n,5\nmean,4.2\nx\n", "n,5\nmean,3\ny\n") == :at_line(2, "mean,4.2\n", "mean,3\n")
  expect between("a\nb\n", "a\n") == :at_line(2, "b\n", none)
  expect between("", "a") == :at_line(1, none, "a")
  expect between("a\n", "a") == :at_line(1, "a\n", "a")
}

test "lines are counted across chunks" {
  common = "row\n".repeat(40_000)
  expect between(common + "1\n", common + "2\n") == :at_line(40_001, "1\n", "2\n")
}

test "a long line is cut around the difference" {
  long = "x".repeat(200)
  (before, after) = ("x".repeat(48), "x".repeat(47))
  expect between("{long}1{long}", "{long}2{long}")
    == :at_line(1, "…{before}1{after}…", "…{before}2{after}…")
}

test "a binary file's difference is a position" (common: List<u8>, rest: List<u8>) {
  expect between(common + [0] + rest, common + [1]) == :at_byte(common.size + 1)
}

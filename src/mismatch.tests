import system { FakeDisk }
import ./fixtures { Token, dated_templates, spelled }

with Fs, Disk, FileInfo, FileControl = FakeDisk.new()

fn between(expected: [u8], actual: [u8], varies: Templates = Templates.empty()) -> Mismatch {
  io.save("expected", expected)
  io.save("actual", actual)
  find(io.open("expected"), io.open("actual"), varies)
}

test "the first line that differs is shown" {
  expect between("n,5\nmean,4.2\nx\n", "n,5\nmean,3\ny\n") == :at_line(2, "mean,4.2\n", "mean,3\n")
  expect between("a\nb\n", "a\n") == :at_line(2, "b\n", none)
  expect between("", "a") == :at_line(1, none, "a")
  expect between("a\n", "a") == :at_line(1, "a\n", "a")
}

test "lines are counted across chunks" {
  common = "row\n".repeat(40_000)
  expect between(common + "1\n", common + "2\n") == :at_line(40_001, "1\n", "2\n")
}

test "a long line is cut around the difference" {
  long = "x".repeat(200)
  (before, after) = ("x".repeat(48), "x".repeat(47))
  expect between("{long}1{long}", "{long}2{long}")
    == :at_line(1, "…{before}1{after}…", "…{before}2{after}…")
}

test "a binary file's difference is a position" (common: List<u8>, rest: List<u8>) {
  expect between(common + [0] + rest, common + [1]) == :at_byte(common.size + 1)
}

fn between_dated(expected: [u8], actual: [u8]) -> Mismatch {
  between(expected, actual, dated_templates())
}

test "the first difference that counts is quoted with each file's own dates" {
  expect between_dated("@1\n<May> 4\n", "@22\n<June> 5\n") == :at_line(2, "<May> 4\n", "<June> 5\n")
  expect between_dated("@1\n@2\n", "@22\n\n") == :at_line(2, "@2\n", "\n")
  expect between_dated("@1\n", "@22\n@3") == :at_line(2, none, "@3")
  expect between_dated("@1", "<>") == :at_line(1, "@1", "<>")
}

test "each file's long line is cut around its own place" {
  long = "x".repeat(48)
  expect between_dated("<>4", "<{long}>5") == :at_line(1, "<>4", "…{long[1..]}>5")
}

test "what spoils a long match is shown" {
  long = "x".repeat(48)
  expect between_dated("<{long}>\n", "<{long}]\n") == :at_line(1, "…{long}>\n", "…{long}]\n")
}

test "files stay in step across chunks, however far their matches move them apart" {
  (short, long) = ("@1 row\n".repeat(12_000), "@20270108093012 row\n".repeat(12_000))
  expect between_dated(short + "1\n", long + "2\n") == :at_line(12_001, "1\n", "2\n")
  expect between_dated("\0{short}1", "\0{long}2") == :at_byte(short.size + 2)
  expect between_dated("\0{long}1", "\0{short}2") == :at_byte(long.size + 2)
}

test "a difference is numbered as in the earlier file" (
  common: List<Token>,
  one: Token,
  other: Token,
) {
  if one == other { return }
  (earlier, later) = (spelled(common + [one], "1"), spelled(common + [other], "2027"))
  expect between_dated("{earlier}\0", later) == :at_byte(spelled(common, "1").size + 1)
  expect between_dated(earlier, later) is :at_line(number, _, _)
    and number == 1 + common.count(token => token is :line_end)
}

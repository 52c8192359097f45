import codec
import gzip
import random
import system { FakeDisk }
import ./digest { chunk_bytes }
import ./fixtures { Token, dated_templates, project_with, spelled, write_files }

with Fs, Disk, FileInfo, FileControl = FakeDisk.new()

fn project_of_two(first: [u8], second: [u8]) -> Project {
  io.make_folders("survey")
  io.save("survey/a", first)
  io.save("survey/b", second)
  Project.open("survey")
}

fn is_copy(original: [u8], other: [u8]) -> Bool {
  project = project_of_two(original, other)
  of_files(project.entries[..1], project.entries[1..], project) == ["b"]
}

fn from_hex(text: Str) -> List<u8> { codec.from_hex(text) else panic("it's hex") }

test "a copy has the same bytes, and isn't empty" {
  project = project_with([("a", "mean 4"), ("b", ""), ("c", "mean 4"), ("d", "mean 5"), ("e", "")])
  expect of_files(project.entries[..2], project.entries[2..], project) == ["c"]
}

// What `printf 'mean 4' | gzip` writes, and the same for nothing at all.
const gzipped_mean = "1f8b0800000000000003cb4d4dcc5330010041e3992106000000"
const gzipped_nothing = "1f8b080000000000000303000000000000000000"

test "a gzipped copy is a copy too" {
  write_files("survey", [("a", "mean 4"), ("b", ""), ("c", "mean 5")])
  io.save("survey/d", from_hex(gzipped_mean))
  io.save("survey/e", from_hex(gzipped_nothing))
  io.save("survey/f", [0x1f, 0x8b, 0x08])
  project = Project.open("survey")
  expect of_files(project.entries[..2], project.entries[3..], project) == ["d"]
  expect of_files(project.entries[2..3], project.entries[3..], project) == []
}

// The same as `gzipped_mean`, but with a name and a time in its header.
const regzipped_mean = "1f8b08080100000000036d00cb4d4dcc5330010041e3992106000000"

table Sample    | holds: Str | hex: Str {
  plain         | "mean 4"   | "6d65616e2034"
  gzipped       | "mean 4"   | gzipped_mean
  regzipped     | "mean 4"   | regzipped_mean
  other         | "mean 5"   | "6d65616e2035"
  other_gzipped | "mean 5"   | "1f8b0800000000000203cb4d4dcc53300500d7d39e5606000000"
  empty         | ""         | ""
  empty_gzipped | ""         | gzipped_nothing
}

test "two files are copies if they hold the same, whichever of them is gzipped" {
  (first, second) = (each(Sample.all), each(Sample.all))
  is_identical = first == second and first.hex != ""
  expect is_copy(from_hex(first.hex), from_hex(second.hex))
    == (is_identical or (first.holds == second.holds and first.holds != ""))
}

fn gzipped(parts: [List<u8>], level: gzip.Level = :default) -> List<u8> {
  parts.flat_map(part => gzip.compress(part, :gzip, level))
}

test "a gzip file in any number of parts is a copy of all that it holds, and of nothing less" (
  before: List<List<u8>>,
  after: List<List<u8>>,
  level: gzip.Level,
) {
  // A part may be empty, or hold a gzip file of its own.
  middle: List<u8> = each(copy "4".bytes, gzipped([copy "4".bytes]))
  parts = before + [middle] + after
  (whole, packed) = (parts.flatten(), gzipped(parts, level))
  for other in [whole, gzipped([whole]), gzipped([[], whole, []])] {
    expect is_copy(packed, other) and is_copy(other, packed)
  }

  longer = gzipped([copy "0".bytes] + parts, level)
  expect not is_copy(whole, longer) and not is_copy(longer, whole) and not is_copy(packed, longer)
}

test "a part may begin on either side of a chunk's end" {
  var rng = random.new(1)
  first = List.filled_by(chunk_bytes - each(16..40), _ => u8.wrap(rng.below(256)))
  expect is_copy(concat([first, "4"]), gzipped([first, copy "4".bytes], :stored))
}

test "a gzip file may hold far more than any file's size" {
  zeros = List.filled(1 << 20, u8(0))
  expect is_copy(gzipped([zeros + zeros], :best), gzipped([zeros, zeros], :best))
}

test "a gzip file that's cut short is no copy, and doesn't stop the search for them" {
  packed = gzipped([copy "mean".bytes, copy " 4".bytes])
  cut = packed[..each(0..packed.size)]
  expect not is_copy("mean 4", cut) and not is_copy(cut, "mean 4")
}

fn is_dated_copy(original: Str, other: Str, varies: Templates) -> Bool {
  project = project_of_two(original, other)
  originals = dated_digests(project.entries[..1], project, varies)
  with_results(originals, project.entries[1..], project, varies) == ["b"]
}

test "a copy is found whatever its dates, and a file that differs elsewhere isn't" (
  rest: List<Token>,
  extra: Token,
) {
  tokens = rest + [:number]
  dates: List<Text> = ["1", "2027", "9".repeat(198)]
  (original, date) = (spelled(tokens, each(dates)), each(dates))
  expect is_dated_copy(original, spelled(tokens, date), dated_templates())
  expect not is_dated_copy(original, spelled(tokens + [extra], date), dated_templates())
}

test "a copy's matches may be the shortest or the longest that there can be" {
  texts: List<Text> = ["4@\n@", "4@{"x".repeat(199)}\n@{"x".repeat(199)}"]
  expect is_dated_copy(each(texts), each(texts), Templates.parse(["@*"]))
}

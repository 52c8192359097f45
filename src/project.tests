import codec
import file_details
import gzip
import random
import system { FakeDisk }
import ./digest { chunk_bytes }
import ./fixtures { Token, dated_templates, project_with, spelled, write_files, write_link }

with Fs, Disk, FileInfo, FileControl = FakeDisk.new()

test "everything is listed, and no link is followed" {
  write_link("survey", "latest", "data")
  file_details.make_pipe("survey/pipe", 0o600)
  project = project_with([(".hidden", ""), ("data/waves.csv", "1,2")])
  expect project.entries.map(entry => "{entry.path} {entry.kind.name} {entry.size}") == [
    ".hidden file 0",
    "data folder 0",
    "data/waves.csv file 3",
    "latest link 0",
    "pipe unusable 0",
  ]
}

test "additions, edits and removals are noticed, and reads aren't" {
  project = project_with([("a/edited", "1"), ("a/read", "1"), ("removed", "1")])
  _ = project.fingerprints(project.entries)
  expect project.changes() == []

  write_files("survey", [("a/edited", "12"), ("a/new", "")])
  io.remove("survey/removed")
  expect project.changes() == ["a/edited", "a/new", "removed"]
}

test "a copy has the same bytes, and isn't empty" {
  project = project_with([("a", "mean 4"), ("b", ""), ("c", "mean 4"), ("d", "mean 5"), ("e", "")])
  originals = project.fingerprints(project.entries[..2])
  expect project.copies_of(originals, project.entries[2..]) == ["c"]
}

test "what can't be read is listed as unusable" {
  write_files("survey", [("locked", "1"), ("shelf/names", "Ann"), ("vault/names", "Ann")])
  file_details.chmod("survey/locked", 0)
  file_details.chmod("survey/shelf", 0o444)
  file_details.chmod("survey/vault", 0)
  expect Project.open("survey").entries.map(entry => "{entry.path} {entry.kind.name}")
    == ["locked unusable", "shelf folder", "shelf/names unusable", "vault unusable"]
}

test "a change to a folder's mode is noticed, even to the top's or to one that can't be read" {
  write_files("survey", [("private/names", "Ann"), ("vault/names", "Ann")])
  file_details.chmod("survey/vault", 0)
  project = Project.open("survey")
  file_details.chmod("survey", 0o777)
  file_details.chmod("survey/private", 0o777)
  file_details.chmod("survey/vault", 0o007)
  expect project.changes() == [".", "private", "vault"]
}

// What `printf 'mean 4' | gzip` writes, and the same for nothing at all.
const gzipped_mean = "1f8b0800000000000003cb4d4dcc5330010041e3992106000000"
const gzipped_nothing = "1f8b080000000000000303000000000000000000"

test "a gzipped copy is a copy too" {
  write_files("survey", [("a", "mean 4"), ("b", ""), ("c", "mean 5")])
  io.save("survey/d", codec.from_hex(gzipped_mean) else panic("it's hex"))
  io.save("survey/e", codec.from_hex(gzipped_nothing) else panic("it's hex"))
  io.save("survey/f", [0x1f, 0x8b, 0x08])
  project = Project.open("survey")
  expect project.copies_of(project.fingerprints(project.entries[..2]), project.entries[3..])
    == ["d"]
  expect project.copies_of(project.fingerprints(project.entries[2..3]), project.entries[3..]) == []
}

// The same as `gzipped_mean`, but with a name and a time in its header.
const regzipped_mean = "1f8b08080100000000036d00cb4d4dcc5330010041e3992106000000"

table Sample    | holds: Str | hex: Str {
  plain         | "mean 4"   | "6d65616e2034"
  gzipped       | "mean 4"   | gzipped_mean
  regzipped     | "mean 4"   | regzipped_mean
  other         | "mean 5"   | "6d65616e2035"
  other_gzipped | "mean 5"   | "1f8b0800000000000203cb4d4dcc53300500d7d39e5606000000"
  empty         | ""         | ""
  empty_gzipped | ""         | gzipped_nothing
}

test "two files are copies if they hold the same, whichever of them is gzipped" {
  (first, second) = (each(Sample.all), each(Sample.all))
  io.make_folders("survey")
  io.save("survey/a", codec.from_hex(first.hex) else panic("it's hex"))
  io.save("survey/b", codec.from_hex(second.hex) else panic("it's hex"))
  project = Project.open("survey")
  found = project.copies_of(project.fingerprints(project.entries[..1]), project.entries[1..])
  is_identical = first == second and first.hex != ""
  expect found.has("b") == (is_identical or (first.holds == second.holds and first.holds != ""))
}

fn gzipped(parts: [List<u8>], level: gzip.Level = :default) -> List<u8> {
  parts.flat_map(part => gzip.compress(part, :gzip, level))
}

fn is_copy(original: [u8], other: [u8]) -> Bool {
  io.make_folders("survey")
  io.save("survey/a", original)
  io.save("survey/b", other)
  project = Project.open("survey")
  project.copies_of(project.fingerprints(project.entries[..1]), project.entries[1..]) == ["b"]
}

test "a gzip file in any number of parts is a copy of all that it holds, and of nothing less" (
  before: List<List<u8>>,
  after: List<List<u8>>,
  level: gzip.Level,
) {
  // A part may be empty, or hold a gzip file of its own.
  middle: List<u8> = each(copy "4".bytes, gzipped([copy "4".bytes]))
  parts = before + [middle] + after
  (whole, packed) = (parts.flatten(), gzipped(parts, level))
  for other in [whole, gzipped([whole]), gzipped([[], whole, []])] {
    expect is_copy(packed, other) and is_copy(other, packed)
  }

  longer = gzipped([copy "0".bytes] + parts, level)
  expect not is_copy(whole, longer) and not is_copy(longer, whole) and not is_copy(packed, longer)
}

test "a part may begin on either side of a chunk's end" {
  var rng = random.new(1)
  first = List.filled_by(chunk_bytes - each(16..40), _ => u8.wrap(rng.below(256)))
  expect is_copy(concat([first, "4"]), gzipped([first, copy "4".bytes], :stored))
}

test "a gzip file may hold far more than any file's size" {
  zeros = List.filled(1 << 20, u8(0))
  expect is_copy(gzipped([zeros + zeros], :best), gzipped([zeros, zeros], :best))
}

test "a gzip file that's cut short is no copy, and doesn't stop the search for them" {
  packed = gzipped([copy "mean".bytes, copy " 4".bytes])
  cut = packed[..each(0..packed.size)]
  expect not is_copy("mean 4", cut) and not is_copy(cut, "mean 4")
}

fn is_dated_copy(original: Str, other: Str, varies: Templates) -> Bool {
  project = project_with([("a", original), ("b", other)])
  originals = project.dated_digests(project.entries[..1], varies)
  project.dated_copies_of(originals, project.entries[1..], varies) == ["b"]
}

test "a copy is found whatever its dates, and a file that differs elsewhere isn't" (
  rest: List<Token>,
  extra: Token,
) {
  tokens = rest + [:number]
  dates: List<Text> = ["1", "2027", "9".repeat(198)]
  (original, date) = (spelled(tokens, each(dates)), each(dates))
  expect is_dated_copy(original, spelled(tokens, date), dated_templates())
  expect not is_dated_copy(original, spelled(tokens + [extra], date), dated_templates())
}

test "a copy's matches may be the shortest or the longest that there can be" {
  texts: List<Text> = ["4@\n@", "4@{"x".repeat(199)}\n@{"x".repeat(199)}"]
  expect is_dated_copy(each(texts), each(texts), Templates.parse(["@*"]))
}

import system { FakeDisk }
import ./fixtures { Token, dated_templates, spelled }

with Fs, Disk, FileInfo, FileControl = FakeDisk.new()

fn scan_text(text: Str) -> (Digest, Excused) {
  io.save("report", text)
  scan(io.open("report"), dated_templates())
}

fn digest_of(text: Str) -> Digest { scan_text(text).0 }

test "the hash is of the bytes with the matches cut out" {
  expect digest_of("<Friday>4@12\n").sha256
    == "7de1555df0c2700329e815b93b32c571c3ea54dc967b89e81ab73b9972b72d1d"
}

test "a match that's missing, extra, moved or another template's is a difference" {
  expect digest_of("a@1b") == digest_of("a@2027b")
  expect digest_of("a@1b") != digest_of(each("ab", "a@1@1b", "@1ab", "a<>b", "a@1c"))
  expect digest_of("@1<>") != digest_of("<>@1")
}

test "the longest match is quoted, or the first of equals" {
  expect scan_text("<> @12 <a> @3").1 == Excused { templates: [1, 0], longest: "@12".bytes }
}

test "only what's inside matches may differ" (start: List<Token>, one: Token?, other: Token?) {
  (first, second) = (start + [one].filter_map(it => it), start + [other].filter_map(it => it))
  expect (digest_of(spelled(first + start, "1")) == digest_of(spelled(second + start, "2027")))
    == (one == other)
}

test "a chunk's end neither cuts a match nor lets a longer one pass" {
  padding = "x".repeat(chunk_bytes - each(0, 1, 2, 199, 200, 201))
  digits = "1".repeat(199)
  expect digest_of("{padding}@{digits}y") == digest_of("{padding}@2y")
  expect digest_of("{padding}@{digits}y").size == padding.size + 1
  expect digest_of("{padding}@{digits}1y").match_count == 0
}

// Reduces a file to what's compared of it, without holding it in memory.
import codec
import io
import sha256 { Sha256 }
import ./templates { Templates, lookahead_bytes, max_match_bytes }

pub const chunk_bytes = 64 << 10

// Two files are the same result if they have the same digest. `size` and `sha256` are of the bytes
// with the matches cut out, and `layout` stands for where each cut was, and which template made it.
pub data Digest { size: Int, sha256: Text, match_count: Int = 0, layout: [u8; 32]? = none }

// The sizes that a file with this digest can have lie between these two.
pub fn Digest.min_file_size(self) -> Int { @size + @match_count }
pub fn Digest.max_file_size(self) -> Int { @size + @match_count * max_match_bytes }

// What was cut out of a file. `templates` has the positions of those that matched.
pub data Excused { templates: List<Int> = [], longest: List<u8> = [] }

pub fn scan(file: io.File, varies: Templates) -> (Digest, Excused) {
  var compared = Sha256.new(), layout = Sha256.new(), excused = Excused {}, match_count = 0, at = 0
  loop {
    window = read_window(file, at)
    if window.is_empty() { break }
    for piece in varies.split(window, chunk_bytes) {
      compared.add(piece.plain)
      at += piece.plain.size

      found = piece.excused else continue
      at += found.text.size
      match_count += 1
      layout.add(u64(compared.size()).le_bytes())
      layout.add(u64(found.template).le_bytes())
      excused.templates.push_unique(found.template)
      if found.text.size > excused.longest.size { excused.longest = found.text }
    }
  }

  digest = Digest {
    size: compared.size(),
    sha256: codec.hex(compared.digest()),
    match_count,
    layout: if match_count > 0 { layout.digest() } else { none },
  }

  (digest, excused)
}

// Returns a chunk, and enough of what follows to settle any match that begins in it.
pub fn read_window(file: io.File, at: Int) -> List<u8> {
  read_up_to(file, at, chunk_bytes + lookahead_bytes)
}

pub fn read_up_to(file: io.File, at: Int, size: Int) -> List<u8> {
  var bytes = List.filled(size, u8(0))
  count = file.read_at(at, edit bytes)
  bytes.truncate(count)
  bytes
}

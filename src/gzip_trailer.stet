// Finds out what a gzip file holds, if possible without unpacking it.
import crc
import gzip
import io
import ./digest { chunk_bytes, read_up_to }

const gzip_start: List<u8> = [0x1f, 0x8b, 0x08]
const gzip_trailer_bytes = 8

// The format can't pack more bytes than this into one.
pub const max_gzip_ratio = 1032

// A gzip file ends with the checksum of what it holds, and the low 32 bits of its size. One that
// has been appended to has several parts, each with a trailer of its own.
pub data GzipTrailer { crc32: u32, size: u32 }

// The trailer that a gzip file would have if it were in one part. Returns none if it's no gzip
// file, or is found to hold more than `max_bytes`.
pub fn GzipTrailer.in_file(file: io.File, max_bytes: Size = Size.largest()) -> GzipTrailer? {
  if file.read_exact(0, gzip_start.size) != gzip_start { return none }
  trailer = try file.read_exact(try Size.of(file.size() - gzip_trailer_bytes), gzip_trailer_bytes)
  last = GzipTrailer { crc32: try trailer.le32(0), size: try trailer.le32(4) }
  if Int(last.size) > max_bytes { return none }
  if not may_have_parts(file) { return last }

  // A damaged file is judged by its end, however many parts it has.
  unpack(file, max_bytes) catch gzip.Error(e) {
    if e is :too_big { none } else { last }
  }
}

// Looking for a second part is much quicker than unpacking the first.
fn may_have_parts(file: io.File) -> Bool {
  for start in 1..file.size() by chunk_bytes {
    window = read_up_to(file, start, chunk_bytes + gzip_start.size - 1)
    var from = 0
    while window[from..].find_bytes(gzip_start) is some(found) {
      if may_begin_part(read_up_to(file, start + from + found, chunk_bytes)) { return true }
      from += found + 1
    }
  }

  false
}

// A large part has `gzip_start` in it by chance, but what follows there makes no sense.
fn may_begin_part(bytes: [u8]) -> Bool {
  _ = gzip.decompress(bytes, chunk_bytes, :gzip) catch e { return e is not :corrupt }
  true
}

fn unpack(file: io.File, max_bytes: Size) -> GzipTrailer? {
  var unpacker = gzip.Decompressor.new(:gzip, max_bytes), at: Size = 0
  var trailer = GzipTrailer { crc32: 0, size: 0 }
  while unpacker.next(() => file.next_at(edit at)) is some(chunk) {
    trailer.crc32 = crc.crc32(trailer.crc32, chunk)
    trailer.size = trailer.size +% u32.wrap(chunk.size)
  }

  trailer
}

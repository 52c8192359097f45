// Recognizes a compressed copy of a file, without unpacking it.
import io
import ./fingerprint { Fingerprint }

const compressions: List<Text> = [".gz", ".bz2", ".xz", ".zst", ".lz4", ".br", ".Z", ".zip", ".7z"]
const archives: List<Text> = [".tar", ".tgz"] + compressions.map(ending => ".tar{ending}")
const backups: List<Text> = [".bak", ".old", ".orig", "~"]
pub const suffixes = compressions + archives + backups

const gzip_start: List<u8> = [0x1f, 0x8b, 0x08]
const gzip_trailer_bytes = 8

// A gzip file ends with the checksum of what it holds, and the low 32 bits of its size.
pub data GzipTrailer { crc32: u32, size: u32 }

// The trailer that these contents would have if they were gzipped.
pub fn GzipTrailer.for_contents(contents: Fingerprint) -> GzipTrailer {
  GzipTrailer { crc32: contents.crc32, size: u32.wrap(contents.size) }
}

// Returns none if it isn't a gzip file.
pub fn GzipTrailer.in_file(file: io.File) -> GzipTrailer? {
  if file.read_exact(0, gzip_start.size) != gzip_start { return none }
  trailer = try file.read_exact(try Size.of(file.size() - gzip_trailer_bytes), gzip_trailer_bytes)
  GzipTrailer { crc32: try trailer.le32(0), size: try trailer.le32(4) }
}

// The names that copies of these files or folders would be given by gzip, tar or an editor.
pub fn names_for(paths: [Text]) -> Set<Text> {
  Set.of(paths.flat_map(path => suffixes.map(suffix => path + suffix)))
}

import codec
import crc
import io
import sha256 { Sha256 }
import ./gzip_trailer { GzipTrailer, max_gzip_ratio }

// Stands for a file's contents. `crc32` is there to recognize them in a gzip file, and `packed`
// stands for what they hold if they're one themselves.
pub data Fingerprint { size: Int, sha256: Text, crc32: u32, packed: GzipTrailer? = none }

pub fn Fingerprint.of(file: io.File) -> Fingerprint {
  var hash = Sha256.new(), crc32 = u32(0)
  file.read_with(chunk => {
    hash.add(chunk)
    crc32 = crc.crc32(crc32, chunk)
  })

  Fingerprint {
    size: hash.size(),
    sha256: codec.hex(hash.digest()),
    crc32,
    packed: GzipTrailer.in_file(file),
  }
}

// The trailer that these contents would have if they were gzipped.
pub fn Fingerprint.trailer_if_gzipped(self) -> GzipTrailer {
  GzipTrailer { crc32: @crc32, size: u32.wrap(@size) }
}

// The most bytes that a copy of these contents can hold, once it's unpacked.
pub fn Fingerprint.max_unpacked_size(self) -> Size {
  Size(if @packed is none { @size } else { @size * max_gzip_ratio })
}

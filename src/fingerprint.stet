import codec
import crc
import io
import sha256 { Sha256 }
import ./compressed { GzipTrailer }

// Stands for a file's contents. `crc32` is there to recognize them in a gzip file, and `packed`
// stands for what they hold if they're one themselves.
pub data Fingerprint { size: Int, sha256: Text, crc32: u32, packed: GzipTrailer? = none }

pub fn Fingerprint.of(file: io.File) -> Fingerprint {
  var hash = Sha256.new(), crc32 = u32(0)
  file.read_with(chunk => {
    hash.add(chunk)
    crc32 = crc.crc32(crc32, chunk)
  })

  Fingerprint {
    size: hash.size(),
    sha256: codec.hex(hash.digest()),
    crc32,
    packed: GzipTrailer.in_file(file),
  }
}

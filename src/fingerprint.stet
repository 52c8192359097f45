import codec
import crc
import io
import sha256 { Sha256 }

// Stands for a file's contents. `crc32` is there to recognize them in a gzip file.
pub data Fingerprint { size: Int, sha256: Text, crc32: u32 }

pub fn Fingerprint.of(file: io.File) -> Fingerprint {
  var hash = Sha256.new(), crc32 = u32(0)
  file.read_with(chunk => {
    hash.add(chunk)
    crc32 = crc.crc32(crc32, chunk)
  })

  Fingerprint { size: hash.size(), sha256: codec.hex(hash.digest()), crc32 }
}

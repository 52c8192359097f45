import codec
import io
import sha256 { Sha256 }

// Stands for a file's contents.
pub data Fingerprint { size: Int, sha256: Text }

pub fn Fingerprint.of(file: io.File) -> Fingerprint {
  var hash = Sha256.new()
  file.read_with(chunk => hash.add(chunk))
  Fingerprint { size: hash.size(), sha256: codec.hex(hash.digest()) }
}

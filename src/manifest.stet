// The bytes of a database's manifest: its generation, the stack of trials, and a checksum of both.
// The generation goes up by one with each commit.
import bytes
import crc
import error
import io
import ./file_names
import ./stack { Stack }

const generation_size = 8
const checksum_size = 4

pub fn encode(generation: u64, layers: Stack) -> List<u8> {
  var encoded = List<u8>()
  encoded.put_le64(generation)
  bytes.encode_to(layers, edit encoded)
  encoded.put_le32(crc.crc32c(0, encoded))
  encoded
}

pub fn open(folder: io.Folder) -> io.File {
  folder.open(file_names.manifest) catch io.Error { reason: :missing, .. } {
    fail no_database(folder.name)
  }
}

// Reads just the generation, and so can't check it against the checksum.
pub fn peek_generation(folder: io.Folder) -> u64 {
  start = open(folder).read_exact(0, generation_size) else fail damaged(folder)
  start.load_le64(0)
}

pub fn load(folder: io.Folder) -> (u64, Stack) {
  saved = open(folder).read_all()
  end = saved.size - checksum_size
  if end < generation_size or saved.le32(end) != crc.crc32c(0, saved[..end]) {
    fail damaged(folder)
  }

  layers = bytes.try_decode<Stack>(saved[generation_size..end])
    else fail error.other("the manifest in {folder.name} is from another version")
  (saved.load_le64(0), layers)
}

pub fn no_database(path: Str) -> error.Error { error.other("there's no database in {path}") }

fn damaged(folder: io.Folder) -> error.Error {
  error.other("the manifest in {folder.name} is damaged")
}

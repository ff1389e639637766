// An index as it's saved: a signature, the index in the Bytes format, and then a little-endian
// CRC-32C of both.

import bytes
import crc
import ./index { Index }

pub const signature = "spending index\n"
const checksum_size = 4

pub table Unreadable | message: LogLine {
  not_an_index       | "this isn't an index. Make one with `spending build`"
  damaged            | "the index is damaged. Build it again"
}

pub Unreadable is Shown {
  fn text(self) -> LogLine { @message }
}

pub fn encode(index: Index) -> List<u8> {
  var file = copy signature.bytes
  bytes.encode_to(index, edit file)
  file.put_le32(crc.crc32c(0, file))
  file
}

pub fn decode(file: [u8]) -> Index {
  claim if succeeds {
    file.size >= 4 and file.load_le32(file.size - 4) == crc.crc32c(0, file[..file.size - 4])
  }

  if not file.starts_with(signature) { fail Unreadable.not_an_index }
  end = file.size - checksum_size
  if end < signature.size or file.load_le32(end) != crc.crc32c(0, file[..end]) {
    fail Unreadable.damaged
  }

  bytes.try_decode<Index>(file[signature.size..end]) else fail Unreadable.damaged
}

// Tells bytes that were written whole from those that are torn or damaged.
import crc

pub const size = 4

pub fn append_to(take body: List<u8>) -> List<u8> {
  body.put_le32(crc.crc32c(0, body))
  body
}

// Returns the bytes before the checksum, or none if it doesn't match them.
pub fn verified(stored: [u8]) -> [u8]? {
  if stored.size < size { return none }
  body = stored[..stored.size - size]
  if stored.le32(body.size) == crc.crc32c(0, body) { body } else { none }
}

expect verified(append_to([1, 2])) == [1, 2]
expect verified([1, 3] + append_to([1, 2])[2..]) is none
expect verified([1, 2]) is none

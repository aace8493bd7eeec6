// Tells bytes that were written whole from those that are torn or damaged.
import crc

pub const size = 4

pub spec fn with_checksum(body: [u8]) -> [u8] {
  claim result.size == body.size + size and result[..body.size] == body

  sum = crc.crc32c_of(0, body)
  body + [u8.wrap(sum), u8.wrap(sum >> 8), u8.wrap(sum >> 16), u8.wrap(sum >> 24)]
}

pub spec fn is_intact(stored: [u8]) -> Bool {
  stored.size >= size and stored == with_checksum(stored[..stored.size - size])
}

pub fn append_to(take body: List<u8>) -> List<u8> {
  claim result == with_checksum(body)

  body.put_le32(crc.crc32c(0, body))
  body
}

// Returns the bytes before the checksum, or none if it doesn't match them.
pub fn verified(stored: [u8]) -> [u8]? {
  claim (result is not none) == is_intact(stored)
  claim if result is some(body) { stored == with_checksum(body) }

  if stored.size < size { return none }
  body = stored[..stored.size - size]
  if stored.le32(body.size) == crc.crc32c(0, body) { body } else { none }
}

expect verified(append_to([1, 2])) == [1, 2]
expect verified([1, 3] + append_to([1, 2])[2..]) is none
expect verified([1, 2]) is none

// The store's small files each end with a CRC-32 of the rest.
import crc

const checksum_size = 4

internal fn add(take body: List<u8>) -> List<u8> {
  claim strip(result) == body

  var saved = body
  saved.put_le32(crc.crc32(0, saved))
  saved
}

// Returns what came before the checksum, or none if it doesn't match.
internal fn strip(saved: [u8]) -> [u8]? {
  body = try saved.slice(0, saved.size - checksum_size)
  if saved.le32(body.size) != crc.crc32(0, body) { return none }
  body
}

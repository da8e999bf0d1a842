// Both the log and a table's blocks are runs of records, with a checksum that's kept elsewhere.
import bytes { Bytes }
import crc

// Returns none if the bytes are damaged.
pub fn decode<T: Bytes<bytes.Anywhere>>(encoded: [u8], checksum: u32) -> List<T>? {
  claim if result is not none { crc.crc32c(0, encoded) == checksum }

  if crc.crc32c(0, encoded) != checksum { return none }

  var items = List<T>(), at = 0
  while at < encoded.size { items.push(try bytes.try_decode_at<T>(encoded, edit at)) }
  items
}

// The log holds the newest entries, one after another in the order that they were written. Its size
// and checksum are in the manifest, so a write can check it without decoding it, and a torn end
// can't pass for data.
import bytes
import crc
import io
import ./chains { Entry }
import ./manifests { Damaged, LogExtent }
import ./records
import ./stored

// Returns none as soon as the entries take more than `room` bytes.
fn encode(entries: [Entry], room: Int) -> List<u8>? {
  var encoded = List<u8>()
  for entry in entries {
    bytes.encode_to(entry, edit encoded)
    if encoded.size > room { return none }
  }

  encoded
}

// Returns the longer extent. The entries only count once that's in a committed manifest. If they
// would take the log past `limit` bytes, it writes nothing and returns none.
pub fn append(folder: io.Folder, log: LogExtent, entries: [Entry], limit: Size) -> LogExtent? {
  // The new bytes are synced before it returns.
  claim if succeeds and result is not none {
    io.Appender.add returned _
      and after io.Appender.add(_, _) returned _ { io.Appender.sync returned _ }
  }

  // It never adds to a damaged log, since nothing in that can be read.
  claim if succeeds and result is some(longer) { longer == log or stored.is_found_intact(log) }

  // It keeps what was committed, and adds to exactly that.
  claim before io.Appender.cut_to(_, size) { size == log.size }
  claim before io.Appender.add(appender, _) { appender.size == log.size }

  claim if succeeds and result is some(longer) {
    longer.number == log.number and longer.size >= log.size
  }

  encoded = try encode(entries, room: limit - log.size)

  // This comes before the appender, which would make a missing file.
  if not encoded.is_empty() { fail_if_damaged(folder, log) }

  var appender = folder.open_appender(log.name())
  if appender.size < log.size { fail Damaged { name: log.name() } }

  appender.cut_to(log.size)
  appender.add(encoded)
  appender.sync()
  LogExtent { ..log, size: appender.size, checksum: crc.crc32c(log.checksum, encoded) }
}

// Returns the entries, oldest first.
pub fn read(folder: io.Folder, log: LogExtent) -> List<Entry> {
  encoded = read_committed(folder, log)
  records.decode<Entry>(encoded, log.checksum) else fail Damaged { name: log.name() }
}

pub fn fail_if_damaged(folder: io.Folder, log: LogExtent) {
  if crc.crc32c(0, read_committed(folder, log)) != log.checksum {
    fail Damaged { name: log.name() }
  }
}

fn read_committed(folder: io.Folder, log: LogExtent) -> List<u8> {
  if log.size == 0 { return [] }  // The file is made by the first append.

  damaged = Damaged { name: log.name() }
  file = folder.open(log.name()) catch io.Error { reason: :missing, .. } { fail damaged }
  file.read_exact(0, log.size) else fail damaged
}

// The manifest says which files, and how much of the log, make up the store. Every change ends by
// renaming a new manifest into place, so whatever else is in the folder doesn't count. It has the
// feeds' positions too, so that same rename moves a position along with its writes.
import bytes { Bytes }
import crc
import io

const manifest_name = "manifest"
const staged_name = "manifest.new"  // A manifest is written here, and then renamed into place.

pub data Manifest {
  // Once a manifest has named a file, its number is never used again.
  next_number: Size = 2,
  log: LogExtent = LogExtent { number: 1 },
  tables: List<TableInfo> = [],              // oldest first
  positions: Map<Text, LineNumber> = Map(),  // A feed that's at 0 is left out.
}

pub Manifest is Bytes { is_saved = true }

// A feed's lines are numbered from 1. Its position is the last that was taken, or 0.
pub type LineNumber = Int where it >= 1, "has to be at least 1"
pub type Position = Int where it >= 0, "can't be negative"

pub fn Manifest.position(self, feed: Str) -> Position { @positions.get(feed) else 0 }

pub fn Manifest.set_position(edit self, feed: Str, position: Position) {
  // The feed reads back as it was set, and no other has moved.
  claim every name: Text {
    @position(name) == if name == feed { position } else { (old self).position(name) }
  }

  if position == 0 { _ = @positions.swap_remove(feed) } else { @positions[feed] = position }
}

pub fn Manifest.take_number(edit self) -> Size {
  @next_number += 1
  @next_number - 1
}

// So a file that's made from now on can't be one that it names.
pub spec fn Manifest.is_numbered(self) -> Bool {
  @log.number < @next_number and every info in @tables { info.number < @next_number }
}

// The next manifest keeps to that, and takes no number back. Its log is new, or has only grown.
pub spec fn Manifest.follows(self, was: Manifest) -> Bool {
  @next_number >= was.next_number
    and (@is_numbered() or not was.is_numbered())
    and @log.is_past(was)
}

pub fn Manifest.names(self, number: Size) -> Bool {
  // A file that's in use is never taken for a leftover.
  claim if number == @log.number { result }
  claim every info in @tables {
    if number == info.number { result }
  }

  @log.number == number or @tables.any(info => info.number == number)
}

// Puts a merge's output in place of the tables from `first` on, in the same manifest.
pub fn Manifest.replace_tables(edit self, first: Size, merged: TableInfo?) {
  require first <= @tables.size
  claim @tables == (old @tables)[..first] + if merged is some(info) { [info] } else { [] }

  @tables.truncate(first)
  if merged is some(info) { @tables.push(info) }
}

// The part of a log that has been committed. Anything past `size` is from an unfinished write.
pub data LogExtent { number: Size, size: Size = 0, checksum: u32 = 0 }

// What's written from this extent's end on is none of the log that the manifest names.
pub spec fn LogExtent.is_past(self, manifest: Manifest) -> Bool {
  @number >= manifest.next_number or (@number == manifest.log.number and @size >= manifest.log.size)
}

fn log_name(number: Size) -> Text { "{number.zero_pad(6)}.log" }

pub fn LogExtent.name(self) -> Text { log_name(@number) }

pub data TableInfo { number: Size, key_count: Size, root: BlockExtent }
pub data BlockExtent { offset: Size, size: Size, checksum: u32, height: Size }

pub fn table_name(number: Size) -> Text { "{number.zero_pad(6)}.table" }

pub fn TableInfo.name(self) -> Text { table_name(@number) }

// The root is the last block in the file.
pub fn TableInfo.size(self) -> Int { @root.offset + @root.size }

// Returns none unless this is the name of a log or a table.
pub fn file_number(name: Str) -> Size? {
  number = try Size.of(try name.cut('.').0.to_int())
  if name == log_name(number) or name == table_name(number) { number } else { none }
}

pub data NoStore {}
pub data Damaged { name: Text }

// The disk failed just as a change was being committed, so it may or may not have been kept.
pub data Uncertain { cause: io.Error }

// A command opens the store's folder once, and reaches every file through that. The path may come
// to lead to another store, whose files have the same names.
pub fn open_to_read(path: Path) -> io.Folder {
  io.Folder.open_to_read(path) catch io.Error { reason: :missing, .. } { fail NoStore {} }
}

pub fn open_to_edit(path: Path) -> io.Folder {
  io.Folder.open_to_edit(path) catch io.Error { reason: :missing, .. } { fail NoStore {} }
}

pub fn load(folder: io.Folder) -> Manifest {
  // It gives what the manifest's file holds, and never makes one up.
  claim if succeeds {
    any io.Folder.read(_, name) returned contents {
      name == manifest_name and decode(contents) == result
    }
  }

  claim if fails NoStore(_) { io.Folder.read failed io.Error { reason: :missing, .. } }

  saved = folder.read(manifest_name) catch io.Error { reason: :missing, .. } { fail NoStore {} }

  decode(saved) else fail Damaged { name: manifest_name }
}

// For a command that reads nothing but the manifest.
pub fn load_at(path: Path) -> Manifest { load(open_to_read(path)) }

// The caller has to hold the folder's lock, and to have synced the files that the manifest names.
pub fn commit(folder: io.Folder, manifest: Manifest) {
  // Only a whole copy of this manifest is renamed into place, and that rename is durable.
  claim before io.Folder.rename(_, from, to, durable) {
    durable and to == manifest_name and any io.Folder.stage(_, _, saved, at) returned _ {
      at == from and saved == encode(manifest)
    }
  }

  claim succeeds == (io.Folder.rename returned _)

  // Any other failure comes before the rename, so it has changed nothing.
  claim if fails io.Error(_) { io.Folder.rename never called }

  folder.remove(staged_name, durable: false)
  folder.stage(manifest_name, encode(manifest), at: staged_name, durable: false)
  folder.rename(staged_name, manifest_name) catch cause { fail Uncertain { cause } }
}

// Makes an empty store, unless the folder has one already.
pub fn create(path: Path) {
  // It never puts an empty manifest in place of one that's there, even if that can't be read.
  claim before commit(_, manifest) {
    (last load returned loaded and loaded == manifest)
      or (load failed NoStore(_) and manifest == Manifest {})
  }

  claim before load(_) { io.Folder.lock returned _ }

  folder = io.Folder.open_or_create(path)
  _lock = folder.lock()
  manifest = load(folder) catch NoStore(_) {
    // These could be someone else's files, or those of a store that has lost its manifest.
    if folder.list_names().any(name => name != staged_name) { fail io.error(path, :not_empty) }
    Manifest {}
  }

  commit(folder, manifest)
}

fn encode(manifest: Manifest) -> List<u8> {
  claim decode(result) == manifest

  body = bytes.encode(manifest)
  concat([crc.crc32c(0, body).le_bytes(), body])
}

fn decode(saved: [u8]) -> Manifest? {
  checksum = try saved.le32(0)
  if checksum != crc.crc32c(0, saved[4..]) { return none }
  bytes.try_decode<Manifest>(saved[4..])
}

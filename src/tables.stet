// A table is a file of entries in key order, one for each key, which never changes once written.
//
// It's a tree of blocks. A block of height 0 holds entries, and a higher one lists the blocks below
// it. A block's checksum is kept in its parent, and the root's in the manifest.
import bytes { Bytes }
import crc
import io
import ./chains { Chain, Entry }
import ./manifests { BlockExtent, Damaged, TableInfo }
import ./meaning { State }
import ./records
import ./stored { Files }

const usual_block_size = 8192

data Child { last_key: Text, block: BlockExtent }

Child is Bytes { is_saved = true }

// Writes a table, and keeps only one block of each height in memory.
pub type Builder {
  folder: read io.Folder,
  pub readonly number: Size,
  file: io.File,
  block_size: Size,
  size: Size = 0,
  pub readonly key_count: Size = 0,
  open_blocks: List<OpenBlock> = [],  // by height
  pub readonly added: ProofOnly<List<Entry>> = proof_only([]),
}

type OpenBlock { encoded: List<u8> = [], count: Size = 0, last_key: Text = "" }

pub fn Builder.create(
  folder: io.Folder,
  number: Size,
  block_size: Size = usual_block_size,
) -> Builder {
  claim if succeeds {
    result.added.is_empty() and result.key_count == 0 and result.number == number
  }

  claim never uses files except [io.Folder.create_new]

  file = folder.create_new(manifests.table_name(number), replacing: none)
  Builder { folder, number, file, block_size }
}

pub fn Builder.add(edit self, entry: Entry) {
  require @open_blocks.first() is not some(leaf) or leaf.last_key < entry.key
  claim if succeeds { identical(@added, old @added + [entry]) and @key_count > 0 }

  @add_item(0, entry.key, bytes.encode(entry))
  @key_count += 1
  @added = proof_only(@added + [entry])
}

// Makes the file and its name durable. Returns none if it has no entries.
pub fn Builder.finish(edit self) -> TableInfo? {
  // The file is synced after its last write, and so is the folder that has its name.
  claim if succeeds and result is not none {
    io.File.write_at never failed
      and (after io.File.write_at(_, _, _) returned _ {
        any io.File.sync(file) returned _ { file.name == @file.name }
      })
      and any io.Folder.sync(folder, path) returned _ { folder.name == @folder.name and path == "" }
  }

  claim identical(@added, old @added)
  claim if succeeds { (result is none) == (old @key_count == 0) }
  claim if succeeds and result is some(info) { info.number == old @number }

  if @key_count == 0 { return none }

  var height = 0
  while height + 1 < @open_blocks.size {
    @end_block(height)
    height += 1
  }

  root = @write_block(height)
  @file.sync()
  @folder.sync()
  TableInfo { number: @number, key_count: @key_count, root }
}

fn Builder.add_item(edit self, height: Size, key: Str, item: [u8]) {
  claim @file.name == old @file.name and @folder == old @folder and @number == old @number
  claim if succeeds { io.File.write_at never failed }

  if height == @open_blocks.size { @open_blocks.push(OpenBlock {}) }

  // A large entry gets a block to itself. A parent needs two children, or the tree would never end.
  min_count = if height == 0 { 1 } else { 2 }
  is_full = @open_blocks[height].encoded.size + item.size > @block_size
  if is_full and @open_blocks[height].count >= min_count { @end_block(height) }

  edit block = @open_blocks[height]
  block.encoded.extend(item)
  block.count += 1
  block.last_key.clear()
  block.last_key.add(key)
}

fn Builder.end_block(edit self, height: Size) {
  claim @file.name == old @file.name and @folder == old @folder and @number == old @number
  claim if succeeds { io.File.write_at never failed }

  block = @write_block(height)
  child = Child { last_key: replace(edit @open_blocks[height], OpenBlock {}).last_key, block }
  @add_item(height + 1, child.last_key, bytes.encode(child))
}

fn Builder.write_block(edit self, height: Size) -> BlockExtent {
  encoded = @open_blocks[height].encoded
  block = BlockExtent {
    offset: @size,
    size: encoded.size,
    checksum: crc.crc32c(0, encoded),
    height,
  }

  @file.write_at(block.offset, encoded)
  @size += block.size
  block
}

// An open table. It can still be read after a merge has removed its name.
pub type Table { pub readonly info: TableInfo, file: io.File }

pub fn Table.open(folder: io.Folder, info: TableInfo) -> Table {
  claim if succeeds { result.info == info }

  file = folder.open(info.name()) catch io.Error { reason: :missing, .. } {
    fail Damaged { name: info.name() }
  }

  Table { info, file }
}

pub fn Table.get(self, key: Str) -> Chain? {
  claim every files: Files, beneath: State, tag: Text {
    if succeeds and stored.agree(files) {
      meaning.after_entries(beneath, files.table(@info), key, tag)
        == if result is some(chain) { meaning.after_chain(beneath, chain, tag) } else { beneath }
    }
  }

  var cursor = @cursor(key)
  prove every files: Files, beneath: State, tag: Text {
    if stored.agree(files) {
      meaning.after_entries(beneath, files.table(@info), key, tag)
        == if files.table_from(@info, key).first() is some(first) {
          meaning.after_entry(beneath, first, key, tag)
        } else {
          beneath
        }
    }
  } by {
    meaning.own_entry_decides(beneath, files.table(@info), key, tag)
    meaning.other_keys_are_skipped(beneath, files.table(@info), key, tag)
  }

  entry = try cursor.next_entry()
  if entry.key == key { entry.chain } else { none }
}

// Goes through the entries in order, from the first whose key is at least `start`.
pub fn Table.cursor(self, start: Str) -> Cursor {
  claim every files: Files {
    identical(result.rest(files), files.table_from(@info, start))
  }

  Cursor { source: self, start, blocks: [@info.root], entries: [] }
}

fn Table.read_block<T: Bytes<bytes.Anywhere> + Owned>(self, block: BlockExtent) -> List<T> {
  encoded = @file.read_exact(block.offset, block.size) else fail Damaged { name: @info.name() }
  records.decode<T>(encoded, block.checksum) else fail Damaged { name: @info.name() }
}

// Both lists are stacks, with what comes next at the end.
pub type Cursor {
  pub readonly source: read Table,
  pub readonly start: Text,
  blocks: List<BlockExtent>,
  entries: List<Entry>,
  pub readonly steps: ProofOnly<Steps> = proof_only(Steps { count: 0 }),
}
  claim @steps.count >= 0

// How many times a cursor has been asked for an entry.
pub spec data Steps { count: Int }

// The entries that it has yet to give.
pub spec fn Cursor.rest(self, files: Files) -> [Entry] {
  entries = files.table_from(@source.info, @start)
  entries[min(@steps.count, entries.size)..]
}

pub fn Cursor.next_entry(edit self) -> Entry? {
  claim @source.info == old @source.info and @start == old @start
  claim @steps.count == old @steps.count + 1

  @steps = proof_only(Steps { count: @steps.count + 1 })
  while @entries.is_empty() {
    block = try @blocks.pop()
    if block.height == 0 {
      @entries = @source.read_block<Entry>(block)
      @entries.retain(entry => entry.key >= @start)
      @entries.reverse()
    } else {
      for child in reverse @source.read_block<Child>(block) {
        if child.last_key >= @start { @blocks.push(child.block) }
      }
    }
  }

  @entries.pop()
}

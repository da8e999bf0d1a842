// What the commands print on standard output.
import ./feeds { Receipt }
import ./manifests
import ./snapshots { Snapshot }
import ./syntax
import ./values { Value }
import ./words

pub fn print_value(value: Value) { Console.print(syntax.show_value(value)) }

pub fn print_values(folder: Path, prefix: Str) {
  Snapshot.open(folder).scan(prefix, (key, value) => {
    Console.print("{words.quote(key)} {syntax.show_value(value)}")
  })
}

pub fn print_chain(folder: Path, key: Str) {
  for layer in Snapshot.open(folder).layers(key) {
    file = if layer.table_number is some(number) { "table {number}" } else { "log" }
    for operation in syntax.show_chain(layer.chain) { Console.print("{file}: {operation}") }
  }
}

pub fn print_files(folder: Path) {
  manifest = manifests.load_at(folder)
  for info in manifest.tables {
    keys = info.key_count.with_noun("key", "keys")
    Console.print("table {info.number}: {keys}, {info.size().with_noun("byte", "bytes")}")
  }

  Console.print("log {manifest.log.number}: {manifest.log.size.with_noun("byte", "bytes")}")
}

pub fn print_position(folder: Path, feed: Str) {
  Console.print("{manifests.load_at(folder).position(feed)}")
}

pub fn print_feeds(folder: Path) {
  manifest = manifests.load_at(folder)
  for feed in manifest.positions.keys().sorted() {
    Console.print("{words.quote(feed)} {manifest.position(feed)}")
  }
}

pub fn print_receipt(receipt: Receipt) {
  Console.print("skipped {receipt.skipped}, took {receipt.taken}, position {receipt.position}")
}

test "a manifest reads back" (manifest: Manifest) { expect decode(encode(manifest)) == manifest }

test "a manifest with a changed byte is refused" (manifest: Manifest, position: Size, flip: u8) {
  var saved = encode(manifest)
  saved[position % saved.size] ^= flip
  expect (decode(saved) is none) == (flip != 0)
}

test file_number {
  "000012.table"   => 12
  "1234567.log"    => 1234567
  "12.table"       => none
  "000012.table.1" => none
  "manifest"       => none
}

// The claims on what's removed go by this number.
test "a file's name gives back its number" (number: Size) {
  expect file_number(table_name(number)) == number and file_number(log_name(number)) == number
}

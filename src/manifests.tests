test "a manifest reads back" (manifest: Manifest) { expect decode(encode(manifest)) == manifest }

test "a manifest with a changed byte is refused" (manifest: Manifest, position: Size, flip: u8) {
  var saved = encode(manifest)
  saved[position % saved.size] ^= flip
  expect (decode(saved) is none) == (flip != 0)
}

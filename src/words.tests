test split {
  ""                  => []
  "  a\tb  "          => ["a", "b"]
  `"a b" "" "\"\n\\"` => ["a b", "", "\"\n\\"]
  `é it's a"b`        => ["é", "it's", "a\"b"]
  `"open`             => none
  `"a"b`              => none
  `"\x"`              => none
  `"a\`               => none
  `"\ud83d\ude00"`    => ["😀"]
  `"\ufffd"`          => ["\u{fffd}"]
  `"\\ud83d"`         => [`\ud83d`]
  `"\ud83d"`          => none
  `"\uDE00"`          => none
  `"\ude00\ud83d"`    => none
}

test "any words read back from one line" (words: List<Text>) {
  expect split(join(words)) == words
  expect not join(words).has('\n')
}

// As Unicode has them, along with the separators that Python also splits on.
fn is_line_break(char: Char) -> Bool {
  Int(char) is 0x0a..=0x0d | 0x1c..=0x1e | 0x85 | 0x2028 | 0x2029
}

fn is_space(char: Char) -> Bool {
  Int(char) is 0x09 | 0x1f | 0x20 | 0xa0 | 0x1680 | 0x2000..=0x200a | 0x202f | 0x205f | 0x3000
}

test "every character is printed as itself, in quotes or escaped, as its kind needs" {
  for code in u32(0x21)..=0x10ffff {
    char = Char.of(code) else continue
    word = "a{char}b"
    expect quote(word)
      == if is_line_break(char) {
        "\"a\\u{Int(char).hex(4)}b\""
      } else if is_space(char) {
        "\"{word}\""
      } else if char == '"' {
        `"a\"b"`
      } else {
        word
      }
  }
}

const awkward = "\n\r\u{b}\u{c}\u{1c}\u{85}\u{2028}\u{2029} \t\u{1f}\u{a0}\u{2003}\u{3000}\"\\u0é"

test "any word is one line, and one word, to a reader that knows Unicode" (picks: List<u8>) {
  chars = awkward.char_list()
  word = picks.map(pick => "{chars[pick % chars.size]}").join("")
  printed = quote(word)
  expect not printed.chars.any(char => is_line_break(char))
  expect split(printed) == [word]
  if printed.chars.any(char => is_space(char)) { expect json.try_decode<Text>(printed) == word }
}

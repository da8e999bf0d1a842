test split {
  ""                  => []
  "  a\tb  "          => ["a", "b"]
  `"a b" "" "\"\n\\"` => ["a b", "", "\"\n\\"]
  `é it's a"b`        => ["é", "it's", "a\"b"]
  `"open`             => none
  `"a"b`              => none
  `"\x"`              => none
  `"a\`               => none
  `"\ud83d\ude00"`    => ["😀"]
  `"\ufffd"`          => ["\u{fffd}"]
  `"\\ud83d"`         => [`\ud83d`]
  `"\ud83d"`          => none
  `"\uDE00"`          => none
  `"\ude00\ud83d"`    => none
}

test "any words read back from one line" (words: List<Text>) {
  expect split(join(words)) == words
  expect not join(words).has('\n')
}

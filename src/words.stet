// Words on a line. A word is written as it is, or as a JSON string if it needs quotes.
import json

const blank = ascii_set(" \t")

// The line breaks that JSON itself doesn't escape.
const unicode_breaks: List<(Text, Text)> = [
  ("\u{85}", `\u0085`),
  ("\u{2028}", `\u2028`),
  ("\u{2029}", `\u2029`),
]

// Returns none if a quoted word is malformed.
pub fn split(line: Str) -> List<Text>? {
  var words = List<Text>(), at = line.skip(0, blank)
  while at < line.size {
    rest = line[at..]
    is_quoted = rest.starts_with("\"")
    size = if is_quoted { try quoted_size(rest) } else { rest.find_in(blank) else rest.size }
    if rest.get(size) is some(next) and not blank.has(next) { return none }

    words.push(if is_quoted { try unquote(rest[..size]) } else { copy rest[..size] })
    at = line.skip(at + size, blank)
  }

  words
}

// The size of the quoted word that the text starts with, including both quotes.
fn quoted_size(text: Str) -> Int? {
  var at = 1
  while text.get(at) is some(byte) {
    if byte == '"' { return at + 1 }
    at += if byte == '\\' { 2 } else { 1 }
  }

  none
}

// Half of a surrogate pair would be read as U+FFFD, so different words would become the same.
fn unquote(quoted: Str) -> Text? {
  if json.has_lone_surrogate(quoted) { none } else { json.try_decode<Text>(quoted) }
}

pub fn quote(word: Str) -> Text {
  if is_plain(word) { return word }

  var quoted = json.encode(word)
  for (line_break, escape) in unicode_breaks {
    if quoted.contains(line_break) { quoted = quoted.replace(line_break, escape) }
  }

  quoted
}

// `is_space` knows all of Unicode's spaces and line breaks.
fn is_plain(word: Str) -> Bool {
  not word.is_empty() and word.chars.all(char => char > ' ' and char != '"' and not char.is_space())
}

pub fn join(words: [Text]) -> Text { words.map(word => quote(word)).join(" ") }

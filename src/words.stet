// Words on a line. A word is written as it is, or as a JSON string if it needs quotes.
import json

const blank = ascii_set(" \t")

// Returns none if a quoted word is malformed.
pub fn split(line: Str) -> List<Text>? {
  var words = List<Text>(), at = line.skip(0, blank)
  while at < line.size {
    rest = line[at..]
    is_quoted = rest.starts_with("\"")
    size = if is_quoted { try quoted_size(rest) } else { rest.find_in(blank) else rest.size }
    if rest.get(size) is some(next) and not blank.has(next) { return none }

    words.push(if is_quoted { try unquote(rest[..size]) } else { copy rest[..size] })
    at = line.skip(at + size, blank)
  }

  words
}

// The size of the quoted word that the text starts with, including both quotes.
fn quoted_size(text: Str) -> Int? {
  var at = 1
  while text.get(at) is some(byte) {
    if byte == '"' { return at + 1 }
    at += if byte == '\\' { 2 } else { 1 }
  }

  none
}

// Half of a surrogate pair would be read as U+FFFD, so different words would become the same.
fn unquote(quoted: Str) -> Text? {
  if json.has_lone_surrogate(quoted) { none } else { json.try_decode<Text>(quoted) }
}

pub fn quote(word: Str) -> Text {
  is_plain = not word.is_empty() and word.bytes.all(byte => byte > ' ' and byte != '"')
  if is_plain { word } else { json.encode(word) }
}

pub fn join(words: [Text]) -> Text { words.map(word => quote(word)).join(" ") }

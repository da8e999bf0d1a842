// A plain model of the store, which reads each value and changes it at once. It's written from the
// README, and calls none of the program's code.
import random { Rng }

// Both tables are in byte order. `typed` is how a word is written, in input and in output.
pub table Key | text: Str | typed: Str {
  empty       | ""        | `""`
  a           | "a"       | "a"
  spaced      | "a c"     | `"a c"`
  ab          | "ab"      | "ab"
  b           | "b"       | "b"
  accented    | "é"       | "é"
}

pub table Word | text: Str | typed: Str {
  empty        | ""        | `""`
  x            | "x"       | "x"
  y            | "y"       | "y"
  spaced       | "y z"     | `"y z"`
}

pub type Words = List<Word> where it.size <= 3
pub type Limit = Int where 1 <= it <= 6
pub type Deduction = Int where it >= 0

pub type Write =
  | add(Int)
  | deduct(Deduction)
  | append(Word)
  | tag(Word, Words)
  | untag(Word, Words)
  | push(Limit, Word, Words)
  | put_counter(Int)
  | put_text(Word)
  | put_tags(Words)
  | put_list(Words)
  | delete

pub fn command(key: Key, write: Write) -> Text {
  match write {
    :add(amount) => "add {key.typed} {amount}"
    :deduct(amount) => "deduct {key.typed} {amount}"
    :append(word) => "append {key.typed} {word.typed}"
    :tag(first, more) => "tag {key.typed} {first.typed}{spaced(more)}"
    :untag(first, more) => "untag {key.typed} {first.typed}{spaced(more)}"
    :push(limit, first, more) => "push {key.typed} {limit} {first.typed}{spaced(more)}"
    :put_counter(count) => "put {key.typed} counter {count}"
    :put_text(word) => "put {key.typed} text {word.typed}"
    :put_tags(words) => "put {key.typed} tags{spaced(words)}"
    :put_list(words) => "put {key.typed} list{spaced(words)}"
    :delete => "delete {key.typed}"
  }
}

// The input of a load that does these writes.
pub fn input(writes: [(Key, Write)]) -> Text {
  writes.map(((key, write)) => "{command(key, write)}\n").join("")
}

pub fn random_writes(edit rng: Rng, count: Size) -> List<(Key, Write)> {
  List.filled_by(count, _ => random_write(edit rng))
}

// Few writes hide what came before them, and most
// updates of a key are of one kind, so that a value depends on many of them.
pub fn random_write(edit rng: Rng) -> (Key, Write) {
  key = Key.all[rng.below(Key.all.size)]
  word = random_word(edit rng)
  words = List.filled_by(rng.below(4), _ => random_word(edit rng))
  kind = if rng.below(10) == 0 { rng.below(4) } else { Int(key) % 4 }
  write: Write = match (rng.below(12), kind) {
    (0, _) => :delete
    (1, 0) => :put_counter(rng.between(-99, 99))
    (1, 1) => :put_text(word)
    (1, 2) => :put_tags(words)
    (1, _) => :put_list(words)
    (2..=5, 0) => :deduct(rng.below(100))
    (_, 0) => :add(rng.between(-99, 99))
    (_, 1) => :append(word)
    (_, 2) => if rng.below(2) == 0 { :tag(word, words) } else { :untag(word, words) }
    else => :push(rng.between(1, 6), word, words)
  }

  (key, write)
}

fn random_word(edit rng: Rng) -> Word { Word.all[rng.below(Word.all.size)] }

type Held = nothing | counter(i128) | text(Text) | tags(List<Word>) | list(List<Word>)

// Feeds have the same names as keys.
pub type Model { held: List<Held>, positions: List<Int> }

pub fn Model.new() -> Model {
  Model { held: Key.all.map(_ => Held.nothing), positions: Key.all.map(_ => 0) }
}

pub fn Model.position(self, feed: Key) -> Int { @positions[Int(feed)] }

pub fn Model.seek(edit self, feed: Key, position: Int) { @positions[Int(feed)] = position }

// Returns what the command prints, or none if there's a gap. A line with no write is blank.
pub fn Model.send(edit self, feed: Key, from: Int, lines: [(Key, Write)?]) -> Text? {
  if from > @position(feed) + 1 { return none }

  var skipped = 0, taken = 0
  for at, line in lines {
    if from + at <= @position(feed) {
      skipped += 1
    } else {
      if line is some((key, write)) { @write(key, write) }
      @seek(feed, from + at)
      taken += 1
    }
  }

  "skipped {skipped}, took {taken}, position {@position(feed)}\n"
}

pub fn Model.write(edit self, key: Key, write: Write) {
  @held[Int(key)] = match (write, @held[Int(key)]) {
    (:add(amount), :nothing) => :counter(amount)
    (:add(amount), :counter(count)) => :counter(count + amount)
    (:deduct(_), :nothing) => :counter(0)
    (:deduct(_), :counter(count)) if count <= 0 => :counter(count)
    (:deduct(amount), :counter(count)) => :counter(if amount > count { 0 } else { count - amount })
    (:append(word), :nothing) => :text(word.text)
    (:append(word), :text(text)) => :text("{text}{word.text}")
    (:tag(first, more), :nothing) => :tags([first] + more)
    (:tag(first, more), :tags(tags)) => :tags(tags + [first] + more)
    (:untag(_, _), :nothing) => :tags([])
    (:untag(first, more), :tags(tags)) =>
      :tags(tags.filter(tag => tag != first and not more.has(tag)))
    (:push(limit, first, more), :nothing) => :list(copy ([first] + more).last_items(limit))
    (:push(limit, first, more), :list(items)) =>
      :list(copy (items + [first] + more).last_items(limit))
    (:put_counter(count), _) => :counter(count)
    (:put_text(word), _) => :text(word.text)
    (:put_tags(words), _) => :tags(words)
    (:put_list(words), _) => :list(words)
    (:delete, _) => :nothing
    (_, other_kind) => other_kind
  }
}

pub fn Model.write_all(edit self, writes: [(Key, Write)]) {
  for (key, write) in writes { @write(key, write) }
}

// What `get` prints.
pub fn Model.get(self, key: Key) -> Text {
  match @held[Int(key)] {
    :nothing => ""
    :counter(count) => "counter {count}\n"
    :text(text) => if text == "" or text.has(' ') { "text \"{text}\"\n" } else { "text {text}\n" }
    :tags(tags) => "tags{spaced(Word.all.filter(word => tags.has(word)))}\n"
    :list(items) => "list{spaced(items)}\n"
  }
}

// What `scan` prints.
pub fn Model.scan(self, prefix: Str = "") -> Text {
  keys = Key.all.filter(key => key.text.starts_with(prefix) and @get(key) != "")
  keys.map(key => "{key.typed} {@get(key)}").join("")
}

// What `feeds` prints.
pub fn Model.feeds(self) -> Text {
  started = Key.all.filter(feed => @position(feed) > 0)
  started.map(feed => "{feed.typed} {@position(feed)}\n").join("")
}

fn spaced(words: [Word]) -> Text { words.map(word => " {word.typed}").join("") }

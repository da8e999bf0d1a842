// A plain model of the store, which reads each value and changes it at once. It's written from the
// README, and calls none of the program's code.
pub type Key = a | b
pub type Word = x | y | z
pub type Limit = Int where 1 <= it <= 4

pub type Write =
  | add(Int)
  | append(Word)
  | tag(Word)
  | untag(Word)
  | push(Limit, Word)
  | put_counter(Int)
  | put_text(Word)
  | put_tags(Word)
  | put_list(Word, Word)
  | delete

pub fn command(key: Key, write: Write) -> Text {
  match write {
    :add(amount) => "add {key.name} {amount}"
    :append(word) => "append {key.name} {word.name}"
    :tag(word) => "tag {key.name} {word.name}"
    :untag(word) => "untag {key.name} {word.name}"
    :push(limit, word) => "push {key.name} {limit} {word.name}"
    :put_counter(count) => "put {key.name} counter {count}"
    :put_text(word) => "put {key.name} text {word.name}"
    :put_tags(word) => "put {key.name} tags {word.name}"
    :put_list(first, second) => "put {key.name} list {first.name} {second.name}"
    :delete => "delete {key.name}"
  }
}

type Held = nothing | counter(i128) | text(Text) | tags(List<Word>) | list(List<Word>)

pub type Model { held: List<Held> }

pub fn Model.new() -> Model { Model { held: Key.all.map(_ => Held.nothing) } }

pub fn Model.write(edit self, key: Key, write: Write) {
  @held[Int(key)] = match (write, @held[Int(key)]) {
    (:add(amount), :nothing) => :counter(amount)
    (:add(amount), :counter(count)) => :counter(count + amount)
    (:append(word), :nothing) => :text(word.name)
    (:append(word), :text(text)) => :text("{text}{word.name}")
    (:tag(word), :nothing) => :tags([word])
    (:tag(word), :tags(tags)) => :tags(tags + [word])
    (:untag(_), :nothing) => :tags([])
    (:untag(word), :tags(tags)) => :tags(tags.filter(other => other != word))
    (:push(_, word), :nothing) => :list([word])
    (:push(limit, word), :list(items)) => :list(copy (items + [word]).last_items(limit))
    (:put_counter(count), _) => :counter(count)
    (:put_text(word), _) => :text(word.name)
    (:put_tags(word), _) => :tags([word])
    (:put_list(first, second), _) => :list([first, second])
    (:delete, _) => :nothing
    (_, other_kind) => other_kind
  }
}

// What `get` prints.
pub fn Model.get(self, key: Key) -> Text {
  match @held[Int(key)] {
    :nothing => ""
    :counter(count) => "counter {count}\n"
    :text(text) => "text {text}\n"
    :tags(tags) => "tags{spaced(Word.all.filter(word => tags.has(word)))}\n"
    :list(items) => "list{spaced(items)}\n"
  }
}

// What `scan` prints.
pub fn Model.scan(self) -> Text {
  Key.all.filter(key => @get(key) != "").map(key => "{key.name} {@get(key)}").join("")
}

fn spaced(words: [Word]) -> Text { words.map(word => " {word.name}").join("") }

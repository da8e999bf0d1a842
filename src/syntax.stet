// How operations and values are written, on the command line, in bulk input and in output.
import ./chains { Chain, Entry }
import ./values { Deduction, Kind, Limit, Update, Value }
import ./words

pub table Mistake   | message: Str {
  not_utf8          | "the text isn't UTF-8"
  bad_quotes        | "a quoted word has to be a JSON string of whole characters"
  unknown_operation | "expected put, delete, add, deduct, append, tag, untag or push, and then a key"
  bad_operands      | "the operation has too few or too many operands"
  unknown_kind      | "expected counter, text, tags or list"
  bad_number        | "expected a whole number that fits in 64 bits"
  bad_limit         | "a list's limit has to be at least 1"
  bad_deduction     | "expected a whole number from 0 to 9223372036854775807"
  cut_short         | "expected a line break, so the input may have been cut short"
}

// Reads a line such as `add hits 5`. Returns none if it's blank.
pub fn parse_line(line: [u8]) -> Entry? {
  text = line.utf8() else fail Mistake.not_utf8
  parts = words.split(text) else fail Mistake.bad_quotes
  if parts.is_empty() { none } else { parse_operation(parts) }
}

pub fn parse_operation(parts: [Text]) -> Entry {
  [name, key, ..] = parts else fail Mistake.unknown_operation
  Entry { key, chain: parse_chain(name, parts[2..]) }
}

fn parse_chain(name: Str, operands: [Text]) -> Chain {
  match name {
    "put" => {
      [kind, ..] = operands else fail Mistake.bad_operands
      :put(parse_value(Kind.from_name(kind) else fail Mistake.unknown_kind, operands[1..]))
    }
    "delete" => if operands.is_empty() { :delete } else { fail Mistake.bad_operands }
    "add" => :updates([:add(parse_number(only(operands)))])
    "deduct" => :updates([:deduct(parse_deduction(only(operands)))])
    "append" => :updates([:append(only(operands))])
    "tag" => :updates([parse_tags(operands, is_member: true)])
    "untag" => :updates([parse_tags(operands, is_member: false)])
    "push" => :updates([parse_push(operands)])
    else => fail Mistake.unknown_operation
  }
}

fn parse_value(kind: Kind, operands: [Text]) -> Value {
  match kind {
    :counter => :counter(parse_number(only(operands)))
    :text => :text(only(operands))
    :tags => :tags(Set.of(operands))
    :list => :list(Deque.of(copy operands))
  }
}

fn parse_tags(tags: [Text], is_member: Bool) -> Update {
  if tags.is_empty() { fail Mistake.bad_operands }
  :retag(Map.of(tags, tag => (tag, is_member)))
}

fn parse_push(operands: [Text]) -> Update {
  [first, _, ..] = operands else fail Mistake.bad_operands
  limit = Limit.of(parse_number(first)) else fail Mistake.bad_limit
  :push(Deque.of(copy operands[1..]), limit)
}

fn parse_number(text: Str) -> Int { text.to_int() else fail Mistake.bad_number }

fn parse_deduction(text: Str) -> Deduction {
  amount = text.to_int() else fail Mistake.bad_deduction
  Deduction.of(amount) else fail Mistake.bad_deduction
}

fn only(operands: [Text]) -> Text {
  [operand] = operands else fail Mistake.bad_operands
  operand
}

// Shows a value as `put` takes it, such as `tags blue red`.
pub fn show_value(value: Value) -> Text {
  match value {
    :counter(count) => "counter {count}"
    :text(text) => "text {words.quote(text)}"
    :tags(tags) => labeled("tags", tags.keys().sorted())
    :list(list) => labeled("list", list.map(item => item))
  }
}

// Shows a chain as operations without their key, oldest first.
pub fn show_chain(chain: Chain) -> List<Text> {
  match chain {
    :put(value) => ["put {show_value(value)}"]
    :delete => ["delete"]
    :updates(updates) => updates.flat_map(show_update)
  }
}

fn show_update(update: Update) -> List<Text> {
  match update {
    :add(amount) => ["add {amount}"]
    :deduct(amount) => ["deduct {amount}"]
    :append(suffix) => ["append {words.quote(suffix)}"]
    :retag(changes) => show_tags("tag", changes, true) + show_tags("untag", changes, false)
    :push(items, limit) => [labeled("push {limit}", items.map(item => item))]
  }
}

fn show_tags(label: Str, changes: Map<Text, Bool>, is_member: Bool) -> List<Text> {
  tags = changes.filter((_, change) => change == is_member).keys().sorted()
  if tags.is_empty() { [] } else { [labeled(label, tags)] }
}

fn labeled(label: Str, items: [Text]) -> Text {
  if items.is_empty() { label } else { "{label} {words.join(items)}" }
}

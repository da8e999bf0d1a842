// The options and the commands. The comments on them are what `--help` prints.
import cli
import system
import ./changes { TableCount }
import ./feeds { Origin }
import ./manifests { LineNumber, Position }
import ./settings { default_log_limit }
import ./syntax { Mistake }

// If you add or change an option, here or on a command, see that `role_after` in src/help.stet
// still knows what follows it. A test in src/tests/help.tests lists the options, to remind you.

// Keeps counters, texts, tag sets and lists, and updates them without reading them.
pub data Options {
  folder: cli.File,
  log_limit: u32 = default_log_limit,  // flush the log when it would grow past this size
  feed: cli.AnyText?,  // the feed that a write or a load comes from, so that a retry is safe
  from: LineNumber?,  // the number that its first line has in that feed
  command: Command,
}
  where (feed is none) == (from is none), "--feed and --from go together",
    feed is none or command.can_have_feed(), "--feed and --from are only for writes and load"

pub Options is cli.Cli {
  folder as "DIR"
  log_limit as "--log-limit BYTES"
  feed as "--feed NAME"
  from as "--from N"
  command as "COMMAND"
}

pub fn Options.origin(self) -> Origin? {
  Origin { feed: exact_text((try @feed).text()), first_line: try @from }
}

pub type Command =
  | init  // make an empty store
  | add(key: Text, amount: Text)  // add to a counter
  | deduct(key: Text, amount: Text)  // lower a counter, but stop at zero
  | append(key: Text, text: Text)  // add to the end of a text
  | tag(key: Text, tags: OneOrMore)  // add tags to a set
  | untag(key: Text, tags: OneOrMore)  // remove tags from a set
  | push(key: Text, limit: Text, items: OneOrMore)  // add to a list, and keep its last LIMIT items
  | put(key: Text, kind: Text, contents: List<Text>)  // set a whole counter, text, tags or list
  | delete(key: Text)  // remove a key
  | load  // do the writes on standard input, one on each line, all or none
  | get(key: Text)  // print a key's value
  | scan(prefix: Text?)  // print the keys that start with PREFIX, or all, with their values
  | chain(key: Text)  // print the operations that a read of a key gathers, oldest first
  | flush  // move the log into a new table
  | merge(newest: TableCount?)  // merge that many of the newest tables into one, or all of them
  | files  // list the store's files, oldest first
  | position(name: Text)  // print the number of the last line that was taken from a feed
  | feeds  // print each feed whose position is above 0, with that position
  | seek(name: Text, position: Position)  // set a feed's position, and change no value

fn Command.can_have_feed(self) -> Bool {
  self is :add(..)
    | :deduct(..)
    | :append(..)
    | :tag(..)
    | :untag(..)
    | :push(..)
    | :put(..)
    | :delete(..)
    | :load
}

pub type OneOrMore = List<Text> where it.size > 0

// Arguments come with some bytes escaped, which wouldn't match the same key in bulk input.
pub fn exact_text(argument: Str) -> Text {
  system.raw_name_bytes(argument).into_text() else fail Mistake.not_utf8
}

// Parses a line, and shows its key and its operation.
fn reworded(line: Str) -> Text {
  entry = parse_line(line) catch mistake { return mistake.name } else return "blank"
  "{entry.key}: {show_chain(entry.chain).join("; ")}"
}

test reworded {
  "add k -5"                     => "k: add -5"
  "deduct k 0"                   => "k: deduct 0"
  "deduct k +5"                  => "k: deduct 5"
  "deduct k 9223372036854775807" => "k: deduct 9223372036854775807"
  `append "a key" "a b"`         => `a key: append "a b"`
  "tag k b a b"                  => "k: tag a b"
  "untag k a"                    => "k: untag a"
  "push k 3 b a"                 => "k: push 3 b a"
  "delete k"                     => "k: delete"
  "put k counter 7"              => "k: put counter 7"
  `put k text ""`                => `k: put text ""`
  "put k tags"                   => "k: put tags"
  "put k list b a b"             => "k: put list b a b"
  " "                            => "blank"
  "add"                          => "unknown_operation"
  "get k"                        => "unknown_operation"
  "add k"                        => "bad_operands"
  "add k 1 2"                    => "bad_operands"
  "deduct k"                     => "bad_operands"
  "deduct k 1 2"                 => "bad_operands"
  "delete k l"                   => "bad_operands"
  "put k"                        => "bad_operands"
  "tag k"                        => "bad_operands"
  "push k 3"                     => "bad_operands"
  "put k number 1"               => "unknown_kind"
  "add k 9223372036854775808"    => "bad_number"
  "push k 0 a"                   => "bad_limit"
  `append k "a`                  => "bad_quotes"
}

expect parse_line([0xff]) fails :not_utf8

// Tells a help flag after a command's name, which may have been meant as a key or a text, from
// `DIR help COMMAND`. std/cli reports the two alike, so this goes back to the arguments.
import cli

pub fn is_flag_after_command(stop: cli.Error, arguments: [Text]) -> Bool {
  if stop.command.is_empty() { return false }

  // A mistake can stop std/cli before it reaches the flag.
  words = without_options(arguments)
  words is not [_, "help", ..] and (stop.reason is :help or words.any(word => is_flag(word)))
}

fn is_flag(argument: Str) -> Bool { argument is "-h" | "--help" }

// The operands and help flags that come before any `--`. Every other option takes a value, and only
// a feed's name may be any text.
fn without_options(arguments: [Text]) -> List<Text> {
  var words = List<Text>(), open_option = ""
  for argument in arguments {
    option = replace(edit open_option, "")
    if option == "--feed" { continue }
    if argument == "--" { break }

    if is_flag(argument) {
      words.push(argument)
    } else if argument.starts_with("--") {
      if not argument.has('=') { open_option = argument }
    } else if option.is_empty() {
      words.push(argument)
    }
  }

  words
}

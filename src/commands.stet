// Hands each command to the code that makes its change, or prints its answer.
import io
import ./changes
import ./command_line { Command, exact_text }
import ./exits { Exit }
import ./feeds { Origin }
import ./manifests
import ./printing
import ./settings { Settings }
import ./snapshots { Snapshot }

pub fn run(folder: Path, settings: Settings, origin: Origin?, command: Command) -> Exit {
  match command {
    :init => manifests.create(folder)
    :add(key, amount) => write(folder, settings, origin, ["add", key, amount])
    :deduct(key, amount) => write(folder, settings, origin, ["deduct", key, amount])
    :append(key, text) => write(folder, settings, origin, ["append", key, text])
    :tag(key, tags) => write(folder, settings, origin, ["tag", key] + tags)
    :untag(key, tags) => write(folder, settings, origin, ["untag", key] + tags)
    :push(key, limit, items) => write(folder, settings, origin, ["push", key, limit] + items)
    :put(key, kind, contents) => write(folder, settings, origin, ["put", key, kind] + contents)
    :delete(key) => write(folder, settings, origin, ["delete", key])
    :load => load(folder, settings, origin)
    :get(key) => {
      value = Snapshot.open(folder).get(exact_text(key)) else return :no_value
      printing.print_value(value)
    }
    :scan(prefix) => printing.print_values(folder, exact_text(prefix else ""))
    :chain(key) => printing.print_chain(folder, exact_text(key))
    :flush => changes.flush(folder, settings)
    :merge(newest) => changes.merge(folder, settings, newest else Int.max_value())
    :files => printing.print_files(folder)
    :position(name) => printing.print_position(folder, exact_text(name))
    :feeds => printing.print_feeds(folder)
    :seek(name, position) => changes.seek(folder, settings, exact_text(name), position)
  }

  :success
}

fn write(folder: Path, settings: Settings, origin: Origin?, arguments: [Text]) {
  operation = arguments.map(argument => exact_text(argument))
  if origin is some(known) {
    printing.print_receipt(changes.write_from_feed(folder, settings, known, operation))
  } else {
    changes.write_plain(folder, settings, operation)
  }
}

fn load(folder: Path, settings: Settings, origin: Origin?) {
  if origin is some(known) {
    printing.print_receipt(changes.load_from_feed(folder, settings, known, io.stdin()))
  } else {
    changes.load_plain(folder, settings, io.stdin())
  }
}

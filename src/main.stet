// foldstore DIR COMMAND ...
//
// This file has the rules that every command keeps. Stet only takes a rule about the whole program
// in the file that has `main`.
import cli
import io
import ./command_line { Options }
import ./commands
import ./exits
import ./help
import ./logs
import ./manifests { NoStore }
import ./settings { Settings }
import ./stored
import ./syntax
import ./tables
import ./tiers
import ./writers

// Whatever a manifest adds to the one before it is on the disk before it's committed.
claim before manifests.commit(_, manifest) {
  manifest == manifests.Manifest {}
    or (last manifests.load returned loaded and stored.is_synced_since(loaded, manifest))
}

// No file number is taken back, and a manifest names only numbers that have been given out.
claim before manifests.commit(_, manifest) {
  manifest == manifests.Manifest {}
    or (last manifests.load returned loaded and manifest.follows(loaded))
}

// No command takes a store past the number of tables that a reader can keep open.
claim before manifests.commit(_, manifest) {
  manifest.tables.size <= tiers.max_tables
    or (last manifests.load returned loaded and manifest.tables.size <= loaded.tables.size)
}

// Only `seek` moves a position back.
claim before manifests.commit(_, manifest) {
  (any cli.read<Options>(_) returned options { options.command is :seek(..) })
    or manifests.load failed NoStore(_)
    or (last manifests.load returned loaded
      and every feed: Text { manifest.position(feed) >= loaded.position(feed) })
}

// The committed part of the log is never written over.
claim before logs.append(_, log, _, _) {
  last manifests.load returned loaded and log.is_past(loaded)
}

// A commit only adds to the log, or replaces it, if this command has found it undamaged.
claim before manifests.commit(_, manifest) {
  manifest == manifests.Manifest {}
    or (last manifests.load returned loaded and stored.is_log_checked_since(loaded, manifest))
}

// Until a commit has succeeded, only files that no manifest has named yet are removed. After it,
// none that it names is. A commit that failed may still count, so nothing is removed after that.
claim before writers.Writer.remove_file(_, name) {
  manifests.commit never failed
    and manifests.file_number(name) is some(number)
    and (every manifests.commit(_, committed) returned _ { not committed.names(number) })
    and (manifests.commit called
      or (last manifests.load returned loaded and number >= loaded.next_number))
}

// A file is left alone if its number is more than 10,000 past the last that the store has used,
// counting the change in progress.
claim before writers.Writer.remove_file(writer, name) {
  last_used = writer.manifest.next_number - 1
  manifests.file_number(name) is some(number) and number - last_used <= 10_000
}

// A line is only taken from the input once its line break has arrived, and nothing else is parsed.
claim before io.Reader.read_line(reader, _) { reader.buffered().has('\n') }
claim before syntax.parse_line(line) { last io.Reader.read_line returned taken and taken == line }

// A lock keeps out every other writer.
claim before io.Folder.lock(_, _, is_shared) { not is_shared }

// There's no other way to commit, or to change a file. A builder only writes a file that's new.
claim never uses manifests.commit except [writers.change, manifests.create]

claim never uses files except [
  files.read,
  io.Folder.open_to_edit,
  io.Folder.open_or_create,
  io.Folder.lock,
  logs.append,
  manifests.commit,
  writers.Writer.remove_file,
  tables.Builder.create,
  tables.Builder.add,
  tables.Builder.finish,
]

fn main() -> u8 { run_command_line(Settings {}) }

// The command line gives the log's limit, and `defaults` the other settings.
fn run_command_line(defaults: Settings) -> u8 {
  options = cli.read<Options>("foldstore", prints_help: false) catch e {
    return help.report_usage(e)
  }

  settings = Settings { ..defaults, log_limit: options.log_limit }
  exits.code_of(options.folder.text(), () => {
    commands.run(options.folder.path(), settings, options.origin(), options.command)
  })
}

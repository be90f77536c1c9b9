// The command line, and the claims that hold for the whole program.
import cli
import io
import sockets
import ./commands
import ./journal
import ./rearrange
import ./recovery
import ./terms { Terms }

// The only files that are ever written or deleted are the journal and the copies in a draft.
// Anything else is only renamed, to a name that's free, and a folder is removed only once it's
// empty.
claim before io.Folder.create_new(_, path, _, _, _) {
  path == ".renest/moves.json" or path.starts_with(".renest/draft/.copies/")
}

claim before io.Folder.remove(_, path, _) {
  path == ".renest/moves.json"
    or (last journal.load(_) returned planned and journal.is_a_copy(path, planned))
}

claim never uses files except [
  files.read,
  io.Folder.open_to_edit,
  io.Folder.lock,
  io.Folder.create_new,
  io.File.add,
  io.File.sync,
  io.Folder.remove,
  io.Folder.rename_new,
  io.Folder.make_folders,
  io.Folder.remove_folder_if_empty,
  io.Folder.sync,
  io.Folder.sync_tree,
]

// Only apply, which asks the threshold, starts a rearrangement.
claim never uses rearrange.carry_out except [commands.apply]

// No recording is given a place of six digits, which would be read back as part of its name.
claim before rearrange.carry_out(_, lineup, _) { lineup.items.size <= 99_999 }

// Signals are held off while the card changes, and until a change that failed has been recovered.
claim before rearrange.carry_out(_, _, _) inside sockets.ignore_signals { true }
claim before recovery.undo_or_finish(_) inside sockets.ignore_signals { true }
claim before sockets.ignore_signals(_, _) { rearrange.carry_out never called }

// A table may be piped from another run on the same card, so it's read before taking a turn.
claim before io.read_text(_, _) { io.Folder.lock never called }

// The claims below on `write_stdout` see all that a command prints.
claim never uses Stdout except [io.write_stdout, cli.read, cli.report]

// The card, the tables and the terms are the ones on the command line.
claim before commands.apply(path, counts_path, terms) {
  any cli.read<Options>(_, _, _, _, _) returned options {
    options.command is :apply(folder, table, given)
      and path == folder.path()
      and counts_path == table.path()
      and terms == given
  }
}

claim before commands.preview(path, counts_path, terms) {
  any cli.read<Options>(_, _, _, _, _) returned options {
    options.command is :plan(folder, table, given)
      and path == folder.path()
      and counts_path == table.path()
      and terms == given
  }
}

// Renests the recordings on a card, so that the most played take the fewest presses.
data Options { command: Command }

type Command =
  | routes(card: cli.File)                          // print the buttons for each recording
  | counts(card: cli.File)                          // print a table of counts to fill in
  | plan(card: cli.File, counts: cli.File, Terms)   // show what would change, and change nothing
  | apply(card: cli.File, counts: cli.File, Terms)  // rearrange the card, if that saves enough
  | recover(card: cli.File)                         // finish or undo an interrupted apply

Options is cli.Cli { command as "COMMAND" }

fn run(command: Command) {
  match command {
    :routes(folder) => commands.print_routes(folder.path())
    :counts(folder) => commands.print_blank_counts(folder.path())
    :plan(folder, table, terms) => commands.preview(folder.path(), table.path(), terms)
    :apply(folder, table, terms) => commands.apply(folder.path(), table.path(), terms)
    :recover(folder) => commands.recover(folder.path())
  }
}

fn main() -> u8 {
  options = cli.read<Options>("renest") catch e { return cli.report(e) }
  run(options.command) catch e { return io.report(1, "renest: {e}") }

  0
}

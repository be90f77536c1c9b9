import cli
import io
import ./card
import ./counts
import ./report

// Renests the recordings on a card, so that the most played take the fewest presses.
data Options { command: Command }

type Command =
  | routes(card: cli.File)  // print the buttons for each recording
  | counts(card: cli.File)  // print a table of counts to fill in

Options is cli.Cli { command as "COMMAND" }

fn print_routes(path: Path) {
  contents = card.read(io.Folder.open_to_read(path))
  io.write_stdout(report.routes_table(contents.recordings))
}

fn print_blank_counts(path: Path) {
  contents = card.read(io.Folder.open_to_read(path))
  io.write_stdout(counts.blank(contents.recordings))
}

fn run(command: Command) {
  match command {
    :routes(folder) => print_routes(folder.path())
    :counts(folder) => print_blank_counts(folder.path())
  }
}

fn main() -> u8 {
  options = cli.read<Options>("renest") catch e { return cli.report(e) }
  run(options.command) catch e { return io.report(1, "renest: {e}") }

  0
}

// Reads commands from standard input, and prints the gardener's answers.
import cli
import io
import ./session { Session }

// Cut one folk tale and graft another's ending onto it. Type help for the commands.
data Options {}

Options is cli.Cli

fn converse() {
  var input = io.stdin(), visit = Session()
  io.write_stdout("{visit.welcome()}\n")
  while input.read_line() is some(line) {
    page = visit.answer(line.utf8_lossy()) else return
    if not page.is_empty() { io.write_stdout("{page}\n") }
  }
}

fn main() -> u8 {
  _ = cli.read<Options>("orchard") catch e { return cli.report(e) }
  converse() catch e { return io.report(1, "orchard: {e}") }
  0
}

// Reads commands from standard input, and prints the gardener's answers.
import cli
import io
import ./session { Session }

// No file is ever replaced or removed.
claim never uses files except [files.read, io.save_new]

// Cut one folk tale and graft another's ending onto it. Type help for the commands.
data Options {
  files: List<cli.File>,  // tales of your own, to plant first
}

Options is cli.Cli { files as "FILE" }

fn converse(edit visit: Session) {
  var input = io.stdin()
  io.write_stdout("{visit.welcome()}\n")
  while input.read_line() is some(line) {
    page = visit.answer(line.utf8_lossy()) else return
    if not page.is_empty() { io.write_stdout("{page}\n") }
  }
}

fn main() -> u8 {
  options = cli.read<Options>("orchard") catch e { return cli.report(e) }
  var visit = Session()
  for file in options.files {
    _ = visit.plant(file.text()) catch trouble {
      io.print_error(trouble.message)
      return 1
    }
  }

  converse(edit visit) catch e { return io.report(1, "orchard: {e}") }
  0
}

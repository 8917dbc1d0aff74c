// The files that the storyteller names. They're hers, so they may be anywhere.
import io
import system

// A file with no end, such as /dev/zero, would otherwise use up the memory and end the program.
const max_bytes = 100_000_000

// What's wrong with a file. It's told on one line, since wrapping could change the file's name.
pub data Trouble { message: Text }

pub fn load(name: Str) -> List<u8> {
  io.read(system.any_path(name), max_bytes) catch e {
    fail Trouble { message: "Can't read {name}: {e.reason}. Check the name, and try again." }
  }
}

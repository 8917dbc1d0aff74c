// The files that the storyteller names. They're hers, so they may be anywhere.
import io
import system

// A file with no end, such as /dev/zero, would otherwise use up the memory and end the program.
const max_bytes = 100_000_000

// What's wrong with a file. It's told on one line, since wrapping could change the file's name.
pub data Trouble { message: Text }

pub fn load(name: Str) -> List<u8> {
  io.read(system.any_path(name), max_bytes) catch e {
    fail Trouble { message: "Can't read {name}: {e.reason}. Check the name, and try again." }
  }
}

// Returns what to tell the storyteller. If it fails, no file has been made or changed.
pub fn save(name: Str, text: Str) -> Text {
  path = system.any_path(name)
  io.save_new(path, text) catch e {
    if e.reason is :exists {
      fail Trouble { message: "{name} exists already. Choose another name." }
    }

    // A disk can fail after the whole file is in its place, and then the save wasn't refused.
    if e.reason is :other and (io.read_text(path, text.size) catch _ { "" }) == text {
      return "Saved {name}. The disk reported an error, so save it somewhere else too.\n"
    }

    fail Trouble { message: "Can't write {name}: {e.reason}. Check the name, and try again." }
  }

  "Saved {name}.\n"
}

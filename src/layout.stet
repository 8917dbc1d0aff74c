// The lines of a tale's file, with their labels and numbers.

// Lines are numbered from 1, and something that's missing is blamed on the first.
pub data Fault { line: Int, message: Text }

pub type Label =
  | tale
  | title
  | excuse
  | home
  | road
  | lair
  | trouble
  | mending
  | person
  | object
  | deed
  | event
  | needs
  | then

// A line that has no label is part of an event's words.
pub data Line { number: Int, label: Label?, text: Text }

pub fn Line.fault(self, message: Str) -> Fault { Fault { line: @number, message } }

pub fn Line.columns(self) -> List<Text> {
  columns = @text.split('|').map(column => "{column.trim()}")
  if columns.has("") {
    fail @fault("There has to be something on each side of every |.")
  }

  columns
}

fn decode(contents: [u8]) -> Text {
  text = contents.utf8() else {
    good_lines = contents.split('\n').list().find_where(line => line.utf8() is none)
      else panic("no character is split by a line end")
    fail Fault { line: good_lines + 1, message: "This line isn't UTF-8 text." }
  }

  text
}

// Leaves out blank lines and comments, and extra spaces in the others.
pub fn lines_in(contents: [u8]) -> List<Line> {
  var lines = List<Line>()
  for i, written in decode(contents).lines() {
    text = written.words().list().join(" ")
    if text.is_empty() or text.starts_with("#") { continue }
    if text.cut(':') is (head, some(rest)) and Label.from_name(head) is some(label) {
      lines.push(Line { number: i + 1, label, text: rest.trim() })
    } else {
      lines.push(Line { number: i + 1, label: none, text })
    }
  }

  lines
}

// A file that has just these lines, with a blank one before each event.
pub fn fair_copy(lines: [Line]) -> Text {
  var file = ""
  for line in lines {
    if line.label == :event { file.add("\n") }
    if line.label is some(label) { file.add("{label.name}: ") }
    file.add("{line.text}\n")
  }

  file
}

// Reads a tale from the file in which it's written. README.md gives the layout. Every check on
// the way fails with a layout.Fault, so the first fault found is the one that's told.
import ./events { Event }
import ./headings
import ./layout { Fault }
import ./passages
import ./stories { Story }
import ./tales { Tale }

const min_events = 2
const max_events = 15

// The tale has to be named differently from those that are `growing` already.
pub fn read(contents: [u8], growing: [Tale]) -> Tale {
  lines = layout.lines_in(contents)
  var starts = List<Int>()
  for at, line in lines {
    if line.label == :event { starts.push(at) }
  }

  heading = headings.read(lines[..starts.first() else lines.size], growing)
  if starts.size < min_events {
    fail Fault { line: 1, message: "A tale needs at least {min_events} events." }
  }

  if starts.get(max_events) is some(start) {
    fail lines[start].fault("A tale can have {max_events} events at most.")
  }

  var all = List<Event>()
  for i, start in starts {
    body = lines[start + 1..starts.get(i + 1) else lines.size]
    all.push(passages.read(lines[start], body, heading, all))
  }

  people = events.people_in(all)
  things = events.things_in(all)
  heading.declared.check_all_appear(people, things)
  story = Story.of(heading.setting, all) else panic("each name and each event has been checked")
  Tale {
    name: heading.name,
    title: heading.title,
    excuse: heading.excuse,
    people,
    things,
    telling: Frozen.of(story),
    manuscript: Frozen.of(layout.fair_copy(lines)),
  }
}

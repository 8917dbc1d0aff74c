// Reads and checks the lines of a tale's file that make one event.
import ./events { Consequence, Event, Need, Place }
import ./flaws
import ./headings { Heading }
import ./layout { Line }
import ./words { Backdrop }

const max_words_chars = 5000

pub fn read(top: Line, body: [Line], heading: Heading) -> Event {
  if top.text.is_empty() { fail top.fault("This event has no title.") }
  var needs = List<Need>(), consequences = List<Consequence>(), prose = List<Text>()
  for i, line in body {
    label = line.label else {
      prose.push(line.text)
      continue
    }

    if label is not :needs | :then {
      fail line.fault("A {label.name}: line belongs before the first event.")
    }

    if not prose.is_empty() or body[..i].any(earlier => earlier.label == label) {
      fail line.fault("An event has one {label.name}: line at most, and it comes before the words.")
    }

    if line.text.is_empty() { continue }
    for item in line.text.split(',') {
      if label is :needs {
        needs.push(read_need(heading, line, item.trim()))
      } else {
        consequences.push(read_consequence(heading, line, item.trim()))
      }
    }
  }

  if prose.is_empty() { fail top.fault("This event has no words.") }
  text = prose.join(" ")
  if text.char_count() > max_words_chars {
    fail top.fault("An event's words can have {max_words_chars.with_commas()} characters at most.")
  }

  pieces = words.parse(text, heading.declared.roster) catch e {
    if not e.is_closed {
      fail top.fault("The slot <{e.slot.first_bytes(20)} has no closing >.")
    }

    fail top.fault(flaws.explain_slot(e.slot, heading.declared.roster))
  }

  Event.of(top.text, needs, consequences, pieces)
}

fn read_need(heading: Heading, line: Line, item: Str) -> Need {
  match item.words().list() {
    [who, "at", place] =>
      :at(find(heading.declared.roster.people, who, "person", line), read_place(place, line))
    [who, "has", what] => :has(
      find(heading.declared.roster.people, who, "person", line),
      find(heading.declared.roster.things, what, "object", line),
    )
    ["after", deed] => :after(find(heading.declared.deeds, deed, "deed", line))
    else => fail line.fault(
      "\"{item}\" isn't a need. Write PERSON at PLACE, PERSON has OBJECT or after DEED."
    )
  }
}

fn read_consequence(heading: Heading, line: Line, item: Str) -> Consequence {
  match item.words().list() {
    [who, "at", place] =>
      :moves(find(heading.declared.roster.people, who, "person", line), read_place(place, line))
    [who, "has", what] => :gets(
      find(heading.declared.roster.people, who, "person", line),
      find(heading.declared.roster.things, what, "object", line),
    )
    [who, "gone"] if heading.declared.roster.people.get(who) is some(person) => :leaves(person)
    [what, "gone"] if heading.declared.roster.things.get(what) is some(thing) => :spends(thing)
    ["did", deed] => :does(find(heading.declared.deeds, deed, "deed", line))
    [key, "gone"] => fail line.fault("No person or object has the key \"{key}\".")
    else => fail line.fault(
      "\"{item}\" isn't a consequence. Write PERSON at PLACE, PERSON has OBJECT, PERSON gone, "
        + "OBJECT gone or did DEED."
    )
  }
}

fn find<T: Copy + Owned>(declared: Map<Text, T>, key: Str, sort: Str, line: Line) -> T {
  declared.get(key) else fail line.fault("No {sort} has the key \"{key}\".")
}

fn read_place(name: Str, line: Line) -> Place {
  Place.from_name(name)
    else fail line.fault("\"{name}\" isn't a place. Write home, road, wayside or lair.")
}

// A branch never includes an opening, so it relies on this of whichever one it grows on.
pub fn find_unintroduced(heading: Heading, opening: Event) -> Text? {
  for key, person in heading.declared.roster.people {
    if person.part is :hero | :rival and not opening.needs.has(:stranger(person)) {
      return "The first event has to introduce {person.known_as}, the {person.part.name}, with "
        + "<{key}.introduced>."
    }
  }

  prize = try heading.declared.roster.things.values().first_where(thing => thing.is_prize())
  if opening.needs.has(:unseen(prize)) { return none }
  "The first event has to introduce {prize.known_as}, the prize, with <{prize.key}.introduced>."
}

pub fn find_spelled_out(heading: Heading, event: Event) -> Text? {
  slots = heading.declared.roster.people.map((key, person) => (key, person.known_as))
    + heading.declared.roster.things.map((key, thing) => (key, thing.known_as))
    + [Backdrop.home, :road, :lair].map(
      place => ("{place.name}", "{heading.setting.describe(place)}")
    )
  (key, name) = try slots.first_where(((_, name)) => words.spells_out(event.words, name))
  "The words spell out {name}, which couldn't be recast. Write <{key}> instead."
}

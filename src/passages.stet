// Reads and checks the lines of a tale's file that make one event.
import ./declarations { Declarations }
import ./events { Consequence, Event, Need, Place }
import ./flaws
import ./headings { Heading }
import ./layout { Line }
import ./names { Spelling }
import ./words { Backdrop, Roster }

const max_words_chars = 5000

// `top` is the event: line, and `body` the lines under it. The event has to be able to follow the
// `earlier` ones.
pub fn read(top: Line, body: [Line], heading: Heading, earlier: [Event]) -> Event {
  event = parse(top, body, heading.declared)
  if earlier.is_empty() {
    check_introduces_leads(top, event, heading.declared.roster)
  } else {
    check_spells_nothing_out(top, event, heading)
  }

  if flaws.explain(earlier, event, heading.setting) is some(why) { fail top.fault(why) }
  event
}

fn parse(top: Line, body: [Line], declared: Declarations) -> Event {
  if top.text.is_empty() { fail top.fault("This event has no title.") }
  var needs = List<Need>(), consequences = List<Consequence>(), prose = List<Text>()
  for i, line in body {
    label = line.label else {
      prose.push(line.text)
      continue
    }

    if label is not :needs | :then {
      fail line.fault("A {label.name}: line belongs before the first event.")
    }

    if not prose.is_empty() or body[..i].any(earlier => earlier.label == label) {
      fail line.fault("An event has one {label.name}: line at most, and it comes before the words.")
    }

    if line.text.is_empty() { continue }
    for item in line.text.split(',') {
      if label is :needs {
        needs.push(read_need(declared, line, item.trim()))
      } else {
        consequences.push(read_consequence(declared, line, item.trim()))
      }
    }
  }

  if prose.is_empty() { fail top.fault("This event has no words.") }
  text = prose.join(" ")
  if text.char_count() > max_words_chars {
    fail top.fault("An event's words can have {max_words_chars.with_commas()} characters at most.")
  }

  pieces = words.parse(text, declared.roster) catch e {
    if not e.is_closed {
      fail top.fault("The slot <{e.slot.first_bytes(20)} has no closing >.")
    }

    fail top.fault(flaws.explain_slot(e.slot, declared.roster))
  }

  Event.of(top.text, needs, consequences, pieces)
}

fn read_need(declared: Declarations, line: Line, item: Str) -> Need {
  match item.words().list() {
    [who, "at", place] => :at(declared.person(who, line), read_place(place, line))
    [who, "has", what] => :has(declared.person(who, line), declared.thing(what, line))
    ["after", deed] => :after(declared.deed(deed, line))
    else => fail line.fault(
      "\"{item}\" isn't a need. Write PERSON at PLACE, PERSON has OBJECT or after DEED."
    )
  }
}

fn read_consequence(declared: Declarations, line: Line, item: Str) -> Consequence {
  match item.words().list() {
    [who, "at", place] => :moves(declared.person(who, line), read_place(place, line))
    [who, "has", what] => :gets(declared.person(who, line), declared.thing(what, line))
    [who, "gone"] if declared.roster.people.get(who) is some(person) => :leaves(person)
    [what, "gone"] if declared.roster.things.get(what) is some(thing) => :spends(thing)
    ["did", deed] => :does(declared.deed(deed, line))
    [key, "gone"] => fail line.fault("No person or object has the key \"{key}\".")
    else => fail line.fault(
      "\"{item}\" isn't a consequence. Write PERSON at PLACE, PERSON has OBJECT, PERSON gone, "
        + "OBJECT gone or did DEED."
    )
  }
}

fn read_place(name: Str, line: Line) -> Place {
  Place.from_name(name)
    else fail line.fault("\"{name}\" isn't a place. Write home, road, wayside or lair.")
}

// A branch never includes an opening, so it relies on this of whichever one it grows on.
fn check_introduces_leads(top: Line, opening: Event, roster: Roster) {
  for key, person in roster.people {
    if person.part is :hero | :rival and not opening.needs.has(:stranger(person)) {
      fail top.fault(advice_to_introduce(person.known_as, person.part.name, key))
    }
  }

  for key, thing in roster.things {
    if thing.is_prize() and not opening.needs.has(:unseen(thing)) {
      fail top.fault(advice_to_introduce(thing.known_as, "prize", key))
    }
  }
}

fn advice_to_introduce(name: Str, lead: Str, key: Str) -> Text {
  "The first event has to introduce {name}, the {lead}, with <{key}.introduced>."
}

fn check_spells_nothing_out(top: Line, event: Event, heading: Heading) {
  roster = heading.declared.roster
  slots = roster.people.map((key, person) => (key[..], person.known_as[..]))
    + roster.things.map((key, thing) => (key[..], thing.known_as[..]))
    + [Backdrop.home, :road, :lair].map(place => (place.name, heading.setting.describe(place)))
  for (key, name) in slots {
    spelling = Spelling(name)
    if event.words.any(piece => piece is :plain(text) and spelling.is_in(text)) {
      fail top.fault("The words spell out {name}, which couldn't be recast. Write <{key}> instead.")
    }
  }
}

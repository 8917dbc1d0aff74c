// Reads a tale from the file in which it's written. README.md gives the layout.
import ./events { Consequence, Deed, Event, Need, Place }
import ./flaws
import ./people { Character, Part, Person, Pronouns }
import ./stories { Story }
import ./tales { Tale }
import ./things { Item, Thing }
import ./words { Backdrop, Roster, Setting }

const max_name_size = 12
const min_events = 2
const max_events = 15
const max_people = 7
const max_things = 12
const max_heading_chars = 300
const max_words_chars = 5000

// Lines are numbered from 1, and something that's missing is blamed on the first.
pub data Fault { line: Int, message: Text }

type Label =
  | tale
  | title
  | excuse
  | home
  | road
  | lair
  | trouble
  | mending
  | person
  | object
  | deed
  | event
  | needs
  | then

// A line that has no label is part of an event's words.
data Line { number: Int, label: Label?, text: Text }

fn Line.fault(self, message: Str) -> Fault { Fault { line: @number, message } }

// What the lines before the first event say.
data Heading {
  facts: Map<Label, Text> = Map(),
  roster: Roster = Roster {},
  deeds: Map<Text, Frozen<Deed>> = Map(),
  key_lines: Map<Text, Int> = Map(),  // where each key is declared
}

// The tale has to be named differently from those that are `growing` already.
pub fn read(file: [u8], growing: [Tale]) -> Tale {
  lines = read_lines(decode(file))
  var starts = List<Int>()
  for at, line in lines {
    if line.label == :event { starts.push(at) }
  }

  heading = read_heading(lines[..starts.first() else lines.size], growing)
  name = heading.fact(:tale)
  title = heading.fact(:title)
  setting = Setting {
    home: heading.fact(:home),
    road: heading.fact(:road),
    lair: heading.fact(:lair),
    trouble: heading.fact(:trouble),
    mending: heading.fact(:mending),
  }

  heading.check_leads()
  if starts.size < min_events {
    fail Fault { line: 1, message: "A tale needs at least {min_events} events." }
  }

  if starts.get(max_events) is some(start) {
    fail lines[start].fault("A tale can have {max_events} events at most.")
  }

  var all = List<Event>()
  for i, start in starts {
    event = read_event(lines[start], lines[start + 1..starts.get(i + 1) else lines.size], heading)
    slip = if i == 0 { heading.find_unintroduced(event) } else { heading.find_spelled_out(event) }
    if (slip else flaws.explain(all, event, setting)) is some(why) { fail lines[start].fault(why) }
    all.push(event)
  }

  people = events.people_in(all)
  things = events.things_in(all)
  heading.check_all_appear(people, things)
  story = Story.of(setting, all) else panic("each name and each event has been checked")
  excuse = heading.facts.get(:excuse) else "had nothing better to do"
  Tale {
    name,
    title,
    excuse,
    people,
    things,
    telling: Frozen.of(story),
    manuscript: Frozen.of(fair_copy(lines)),
  }
}

fn decode(file: [u8]) -> Text {
  text = file.utf8() else {
    good_lines = file.split('\n').list().find_where(line => line.utf8() is none)
      else panic("no character is split by a line end")
    fail Fault { line: good_lines + 1, message: "This line isn't UTF-8 text." }
  }

  text
}

// Leaves out blank lines and comments, and extra spaces in the others.
fn read_lines(file: Str) -> List<Line> {
  var lines = List<Line>()
  for i, written in file.lines() {
    text = written.words().list().join(" ")
    if text.is_empty() or text.starts_with("#") { continue }
    if text.cut(':') is (head, some(rest)) and Label.from_name(head) is some(label) {
      lines.push(Line { number: i + 1, label, text: rest.trim() })
    } else {
      lines.push(Line { number: i + 1, label: none, text })
    }
  }

  lines
}

// A file that has just these lines, with a blank one before each event.
fn fair_copy(lines: [Line]) -> Text {
  var file = ""
  for line in lines {
    if line.label == :event { file.add("\n") }
    if line.label is some(label) { file.add("{label.name}: ") }
    file.add("{line.text}\n")
  }

  file
}

fn read_heading(lines: [Line], growing: [Tale]) -> Heading {
  var heading = Heading {}
  for line in lines {
    label = line.label else fail line.fault(
      "Before the first event, a line has to begin with a label such as title: or person:."
    )
    if label is :needs | :then {
      fail line.fault("A {label.name}: line belongs under an event.")
    }

    if line.text.char_count() > max_heading_chars {
      fail line.fault(
        "A heading line can have {max_heading_chars} characters at most, after its label."
      )
    }

    if line.text.has('<') {
      fail line.fault("Slots don't work in a heading line, so it can't have a <.")
    }

    if label is :person | :object | :deed { continue }
    if heading.facts.has(label) { fail line.fault("There's a {label.name}: line already.") }
    if line.text.is_empty() { fail line.fault("The {label.name}: line is empty.") }
    if label is :tale { check_name(line, growing) }
    heading.facts[label] = line.text
  }

  tale = heading.fact(:tale)
  for line in lines {
    if line.label == :person { heading.declare_person(line, tale) }
    if line.label == :object { heading.declare_thing(line, tale) }
    if line.label == :deed { heading.declare_deed(line, tale) }
  }

  for line in lines { heading.check_names_in(line) }
  heading
}

fn check_name(line: Line, growing: [Tale]) {
  name = line.text
  if name.size > max_name_size or not name.bytes.all(c => c is 'a'..='z') {
    fail line.fault("The name \"{name}\" has to be 1 to {max_name_size} lower-case letters.")
  }

  if growing.any(tale => tale.name == name) {
    fail line.fault("A tale named {name} grows here already. Give this one another name.")
  }
}

fn Heading.declare_person(edit self, line: Line, tale: Str) {
  [key, part_name, pronoun, known_as, calling] = line.columns()
    else fail line.fault("Write a person as: person: KEY | PART | she or he | NAME | CALLING")
  @declare_key(key, line)
  part = Part.from_name(part_name) else fail line.fault(
    "\"{part_name}\" isn't a part. Write hero, rival, elder, friend or wayfarer."
  )
  pronouns = Pronouns.from_name(pronoun) else fail line.fault(
    "{words.capitalized(known_as)} has to be she or he, and not \"{pronoun}\"."
  )
  if part is :hero | :rival and @player_of(part) is some(first) {
    fail line.fault(
      "{words.capitalized(known_as)} can't be the {part.name}, since {first.known_as} is already."
    )
  }

  if @roster.people.any((_, other) => words.is_same_name(other.known_as, known_as)) {
    fail line.fault("Two people are called {known_as}.")
  }

  if @roster.people.size == max_people {
    fail line.fault(
      "{words.capitalized(known_as)} is one too many. A tale can have {max_people} people at most."
    )
  }

  @roster.people[key] = Frozen.of(Character { key, tale, part, pronouns, known_as, calling })
}

fn Heading.declare_thing(edit self, line: Line, tale: Str) {
  [key, kind, known_as, introduction] = line.columns()
    else fail line.fault("Write an object as: object: KEY | KIND | NAME | INTRODUCTION")
  @declare_key(key, line)
  if kind.has(' ') {
    fail line.fault("The kind of {known_as} has to be one word.")
  }

  thing = Frozen.of(Item { key, tale, kind, known_as, introduction })
  if thing.is_prize() and @prize() is some(first) {
    fail line.fault(
      "{words.capitalized(known_as)} can't be the prize, since {first.known_as} is already."
    )
  }

  if @roster.things.any((_, other) => words.is_same_name(other.known_as, known_as)) {
    fail line.fault("Two objects are called {known_as}.")
  }

  if @roster.things.size == max_things {
    fail line.fault(
      "{words.capitalized(known_as)} is one too many. A tale can have {max_things} objects at most."
    )
  }

  @roster.things[key] = thing
}

fn Heading.declare_deed(edit self, line: Line, tale: Str) {
  [key, known_as] = line.columns() else fail line.fault("Write a deed as: deed: KEY | NAME")
  @declare_key(key, line)
  @deeds[key] = Frozen.of(Deed { key, tale, known_as })
}

fn Line.columns(self) -> List<Text> {
  columns = @text.split('|').map(column => "{column.trim()}")
  if columns.has("") {
    fail @fault("There has to be something on each side of every |.")
  }

  columns
}

fn Heading.declare_key(edit self, key: Str, line: Line) {
  if not key.bytes.all(c => c is 'a'..='z' | '_') {
    fail line.fault("The key \"{key}\" has to be lower-case letters and underscores.")
  }

  if Backdrop.from_name(key) is not none {
    fail line.fault("\"{key}\" can't be a key, since <{key}> is a slot already.")
  }

  if @key_lines.get(key) is some(first) {
    fail line.fault("The key \"{key}\" is used already, on line {first}.")
  }

  @key_lines[key] = line.number
}

// A graft tells these lines as they're written, whoever is gone from it or was never there. Only
// names are let off: the places and the prize may be called after someone.
fn Heading.check_names_in(self, line: Line) {
  if line.label is some(:trouble | :mending | :excuse) {
    line.check_omits(line.text, @roster.people.map((_, person) => person.known_as))
    line.check_omits(line.text, @roster.things.map((_, thing) => thing.known_as))
  }

  if line.label is not some(:person | :object) { return }
  key = line.columns()[0]
  others = @roster.people.values().filter(other => other.key != key).map(other => other.known_as)
  if @roster.people.get(key) is some(person) { line.check_omits(person.calling, others) }
  if @roster.things.get(key) is some(thing) and not thing.is_prize() {
    line.check_omits(thing.known_as, others)
    line.check_omits(thing.introduction, others)
  }
}

fn Line.check_omits(self, text: Str, names: [Text]) {
  name = names.first_where(name => words.spells_out([:plain(text)], name)) else return
  fail @fault("This line spells out {name}, which a graft may have lost or never had. Reword it.")
}

fn Heading.fact(self, label: Label) -> Text {
  @facts.get(label) else fail Fault { line: 1, message: "The {label.name}: line is missing." }
}

fn Heading.player_of(self, part: Part) -> Person? {
  @roster.people.values().first_where(person => person.part == part)
}

fn Heading.prize(self) -> Thing? {
  @roster.things.values().first_where(thing => thing.is_prize())
}

fn Heading.check_leads(self) {
  for part in [Part.hero, :rival] {
    if @player_of(part) is none {
      fail Fault { line: 1, message: "The tale has no {part.name}." }
    }
  }

  if @prize() is none { fail Fault { line: 1, message: "The tale has no prize." } }
}

// A branch never includes an opening, so it relies on this of whichever one it grows on.
fn Heading.find_unintroduced(self, opening: Event) -> Text? {
  for key, person in @roster.people {
    if person.part is :hero | :rival and not opening.needs.has(:stranger(person)) {
      return "The first event has to introduce {person.known_as}, the {person.part.name}, with "
        + "<{key}.introduced>."
    }
  }

  prize = try @prize()
  if opening.needs.has(:unseen(prize)) { return none }
  "The first event has to introduce {prize.known_as}, the prize, with <{prize.key}.introduced>."
}

fn Heading.find_spelled_out(self, event: Event) -> Text? {
  slots = @roster.people.map((key, person) => (key, person.known_as))
    + @roster.things.map((key, thing) => (key, thing.known_as))
    + [Label.home, :road, :lair].map(place => ("{place.name}", @facts[place]))
  (key, name) = try slots.first_where(((_, name)) => words.spells_out(event.words, name))
  "The words spell out {name}, which couldn't be recast. Write <{key}> instead."
}

fn Heading.check_all_appear(self, people: [Person], things: [Thing]) {
  for key, line in @key_lines {
    if @roster.people.get(key) is some(person) and not people.has(person) {
      fail Fault { line, message: "{words.capitalized(person.known_as)} never appears." }
    }

    if @roster.things.get(key) is some(thing) and not things.has(thing) {
      fail Fault { line, message: "{words.capitalized(thing.known_as)} never appears." }
    }
  }
}

fn read_event(top: Line, body: [Line], heading: Heading) -> Event {
  if top.text.is_empty() { fail top.fault("This event has no title.") }
  var needs = List<Need>(), consequences = List<Consequence>(), prose = List<Text>()
  for i, line in body {
    label = line.label else {
      prose.push(line.text)
      continue
    }

    if label is not :needs | :then {
      fail line.fault("A {label.name}: line belongs before the first event.")
    }

    if not prose.is_empty() or body[..i].any(earlier => earlier.label == label) {
      fail line.fault("An event has one {label.name}: line at most, and it comes before the words.")
    }

    if line.text.is_empty() { continue }
    for item in line.text.split(',') {
      if label is :needs {
        needs.push(heading.read_need(line, item.trim()))
      } else {
        consequences.push(heading.read_consequence(line, item.trim()))
      }
    }
  }

  if prose.is_empty() { fail top.fault("This event has no words.") }
  text = prose.join(" ")
  if text.char_count() > max_words_chars {
    fail top.fault("An event's words can have {max_words_chars.with_commas()} characters at most.")
  }

  pieces = words.parse(text, heading.roster) catch e {
    if not e.is_closed {
      fail top.fault("The slot <{e.slot.first_bytes(20)} has no closing >.")
    }

    fail top.fault(flaws.explain_slot(e.slot, heading.roster))
  }

  Event.of(top.text, needs, consequences, pieces)
}

fn Heading.read_need(self, line: Line, item: Str) -> Need {
  match item.words().list() {
    [who, "at", place] => :at(find(@roster.people, who, "person", line), read_place(place, line))
    [who, "has", what] =>
      :has(find(@roster.people, who, "person", line), find(@roster.things, what, "object", line))
    ["after", deed] => :after(find(@deeds, deed, "deed", line))
    else => fail line.fault(
      "\"{item}\" isn't a need. Write PERSON at PLACE, PERSON has OBJECT or after DEED."
    )
  }
}

fn Heading.read_consequence(self, line: Line, item: Str) -> Consequence {
  match item.words().list() {
    [who, "at", place] => :moves(find(@roster.people, who, "person", line), read_place(place, line))
    [who, "has", what] =>
      :gets(find(@roster.people, who, "person", line), find(@roster.things, what, "object", line))
    [who, "gone"] if @roster.people.get(who) is some(person) => :leaves(person)
    [what, "gone"] if @roster.things.get(what) is some(thing) => :spends(thing)
    ["did", deed] => :does(find(@deeds, deed, "deed", line))
    [key, "gone"] => fail line.fault("No person or object has the key \"{key}\".")
    else => fail line.fault(
      "\"{item}\" isn't a consequence. Write PERSON at PLACE, PERSON has OBJECT, PERSON gone, "
        + "OBJECT gone or did DEED."
    )
  }
}

fn find<T: Copy + Owned>(declared: Map<Text, T>, key: Str, sort: Str, line: Line) -> T {
  declared.get(key) else fail line.fault("No {sort} has the key \"{key}\".")
}

fn read_place(name: Str, line: Line) -> Place {
  Place.from_name(name)
    else fail line.fault("\"{name}\" isn't a place. Write home, road, wayside or lair.")
}

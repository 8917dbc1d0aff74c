// Reads and checks the lines of a tale's file that come before its first event.
import ./events { Deed }
import ./layout { Fault, Label, Line }
import ./people { Character, Part, Person, Pronouns }
import ./tales { Tale }
import ./things { Item, Thing }
import ./words { Backdrop, Roster }

const max_name_size = 12
const max_people = 7
const max_things = 12
const max_heading_chars = 300

pub data Heading {
  facts: Map<Label, Text> = Map(),
  roster: Roster = Roster {},
  deeds: Map<Text, Frozen<Deed>> = Map(),
  key_lines: Map<Text, Int> = Map(),  // where each key is declared
}

pub fn read(lines: [Line], growing: [Tale]) -> Heading {
  var heading = Heading {}
  for line in lines {
    label = line.label else fail line.fault(
      "Before the first event, a line has to begin with a label such as title: or person:."
    )
    if label is :needs | :then {
      fail line.fault("A {label.name}: line belongs under an event.")
    }

    if line.text.char_count() > max_heading_chars {
      fail line.fault(
        "A heading line can have {max_heading_chars} characters at most, after its label."
      )
    }

    if line.text.has('<') {
      fail line.fault("Slots don't work in a heading line, so it can't have a <.")
    }

    if label is :person | :object | :deed { continue }
    if heading.facts.has(label) { fail line.fault("There's a {label.name}: line already.") }
    if line.text.is_empty() { fail line.fault("The {label.name}: line is empty.") }
    if label is :tale { check_name(line, growing) }
    heading.facts[label] = line.text
  }

  tale = heading.fact(:tale)
  for line in lines {
    if line.label == :person { heading.declare_person(line, tale) }
    if line.label == :object { heading.declare_thing(line, tale) }
    if line.label == :deed { heading.declare_deed(line, tale) }
  }

  for line in lines { heading.check_names_in(line) }
  heading
}

fn check_name(line: Line, growing: [Tale]) {
  name = line.text
  if name.size > max_name_size or not name.bytes.all(c => c is 'a'..='z') {
    fail line.fault("The name \"{name}\" has to be 1 to {max_name_size} lower-case letters.")
  }

  if growing.any(tale => tale.name == name) {
    fail line.fault("A tale named {name} grows here already. Give this one another name.")
  }
}

fn Heading.declare_person(edit self, line: Line, tale: Str) {
  [key, part_name, pronoun, known_as, calling] = line.columns()
    else fail line.fault("Write a person as: person: KEY | PART | she or he | NAME | CALLING")
  @declare_key(key, line)
  part = Part.from_name(part_name) else fail line.fault(
    "\"{part_name}\" isn't a part. Write hero, rival, elder, friend or wayfarer."
  )
  pronouns = Pronouns.from_name(pronoun) else fail line.fault(
    "{words.capitalized(known_as)} has to be she or he, and not \"{pronoun}\"."
  )
  if part is :hero | :rival and @player_of(part) is some(first) {
    fail line.fault(
      "{words.capitalized(known_as)} can't be the {part.name}, since {first.known_as} is already."
    )
  }

  if @roster.people.any((_, other) => words.is_same_name(other.known_as, known_as)) {
    fail line.fault("Two people are called {known_as}.")
  }

  if @roster.people.size == max_people {
    fail line.fault(
      "{words.capitalized(known_as)} is one too many. A tale can have {max_people} people at most."
    )
  }

  @roster.people[key] = Frozen.of(Character { key, tale, part, pronouns, known_as, calling })
}

fn Heading.declare_thing(edit self, line: Line, tale: Str) {
  [key, kind, known_as, introduction] = line.columns()
    else fail line.fault("Write an object as: object: KEY | KIND | NAME | INTRODUCTION")
  @declare_key(key, line)
  if kind.has(' ') {
    fail line.fault("The kind of {known_as} has to be one word.")
  }

  thing = Frozen.of(Item { key, tale, kind, known_as, introduction })
  if thing.is_prize() and @prize() is some(first) {
    fail line.fault(
      "{words.capitalized(known_as)} can't be the prize, since {first.known_as} is already."
    )
  }

  if @roster.things.any((_, other) => words.is_same_name(other.known_as, known_as)) {
    fail line.fault("Two objects are called {known_as}.")
  }

  if @roster.things.size == max_things {
    fail line.fault(
      "{words.capitalized(known_as)} is one too many. A tale can have {max_things} objects at most."
    )
  }

  @roster.things[key] = thing
}

fn Heading.declare_deed(edit self, line: Line, tale: Str) {
  [key, known_as] = line.columns() else fail line.fault("Write a deed as: deed: KEY | NAME")
  @declare_key(key, line)
  @deeds[key] = Frozen.of(Deed { key, tale, known_as })
}

fn Heading.declare_key(edit self, key: Str, line: Line) {
  if not key.bytes.all(c => c is 'a'..='z' | '_') {
    fail line.fault("The key \"{key}\" has to be lower-case letters and underscores.")
  }

  if Backdrop.from_name(key) is not none {
    fail line.fault("\"{key}\" can't be a key, since <{key}> is a slot already.")
  }

  if @key_lines.get(key) is some(first) {
    fail line.fault("The key \"{key}\" is used already, on line {first}.")
  }

  @key_lines[key] = line.number
}

// A graft tells these lines as they're written, whoever is gone from it or was never there. Only
// names are let off: the places and the prize may be called after someone.
fn Heading.check_names_in(self, line: Line) {
  if line.label is some(:trouble | :mending | :excuse) {
    check_omits(line, line.text, @roster.people.map((_, person) => person.known_as))
    check_omits(line, line.text, @roster.things.map((_, thing) => thing.known_as))
  }

  if line.label is not some(:person | :object) { return }
  key = line.columns()[0]
  others = @roster.people.values().filter(other => other.key != key).map(other => other.known_as)
  if @roster.people.get(key) is some(person) { check_omits(line, person.calling, others) }
  if @roster.things.get(key) is some(thing) and not thing.is_prize() {
    check_omits(line, thing.known_as, others)
    check_omits(line, thing.introduction, others)
  }
}

fn check_omits(line: Line, text: Str, names: [Text]) {
  name = names.first_where(name => words.spells_out([:plain(text)], name)) else return
  fail line.fault(
    "This line spells out {name}, which a graft may have lost or never had. Reword it."
  )
}

pub fn Heading.fact(self, label: Label) -> Text {
  @facts.get(label) else fail Fault { line: 1, message: "The {label.name}: line is missing." }
}

fn Heading.player_of(self, part: Part) -> Person? {
  @roster.people.values().first_where(person => person.part == part)
}

pub fn Heading.prize(self) -> Thing? {
  @roster.things.values().first_where(thing => thing.is_prize())
}

pub fn Heading.check_leads(self) {
  for part in [Part.hero, :rival] {
    if @player_of(part) is none {
      fail Fault { line: 1, message: "The tale has no {part.name}." }
    }
  }

  if @prize() is none { fail Fault { line: 1, message: "The tale has no prize." } }
}

pub fn Heading.check_all_appear(self, people: [Person], things: [Thing]) {
  for key, line in @key_lines {
    if @roster.people.get(key) is some(person) and not people.has(person) {
      fail Fault { line, message: "{words.capitalized(person.known_as)} never appears." }
    }

    if @roster.things.get(key) is some(thing) and not things.has(thing) {
      fail Fault { line, message: "{words.capitalized(thing.known_as)} never appears." }
    }
  }
}

// The people, objects and deeds that a tale's heading declares.
import ./events { Deed }
import ./layout { Fault, Line }
import ./names
import ./people { Character, Part, Person, Pronouns }
import ./sentences
import ./things { Item, Thing }
import ./words { Backdrop, Roster }

table Sort | limit: Int {
  people   | 7
  objects  | 12
}

// A tale has exactly one of each.
type Lead = hero | rival | prize

// A person or an object, as far as the rules for both are concerned.
data Member { sort: Sort, known_as: Text, lead: Lead? }

pub type Declarations {
  pub readonly roster: Roster = Roster {},
  pub readonly key_lines: Map<Text, Int> = Map(),  // where each key is declared
  deeds: Map<Text, Frozen<Deed>> = Map(),
  members: List<Member> = [],
}

// Each line is a person:, object: or deed: line of the tale with this name.
pub fn read(lines: [Line], tale: Str) -> Declarations {
  var declared = Declarations {}
  for line in lines {
    match line.label {
      some(:person) => declared.declare_person(line, tale)
      some(:object) => declared.declare_thing(line, tale)
      some(:deed) => declared.declare_deed(line, tale)
      else => panic("only these lines declare anything")
    }
  }

  declared
}

fn Declarations.declare_person(edit self, line: Line, tale: Str) {
  [key, part_name, pronoun, known_as, calling] = line.columns()
    else fail line.fault("Write a person as: person: KEY | PART | she or he | NAME | CALLING")
  @declare_key(key, line)
  part = Part.from_name(part_name) else fail line.fault(
    "\"{part_name}\" isn't a part. Write hero, rival, elder, friend or wayfarer."
  )
  pronouns = Pronouns.from_name(pronoun) else fail line.fault(
    "{sentences.capitalized(known_as)} has to be she or he, and not \"{pronoun}\"."
  )
  @admit(Member { sort: :people, known_as, lead: Lead.from_name(part.name) }, line)
  @roster.people[key] = Frozen.of(Character { key, tale, part, pronouns, known_as, calling })
}

fn Declarations.declare_thing(edit self, line: Line, tale: Str) {
  [key, kind, known_as, introduction] = line.columns()
    else fail line.fault("Write an object as: object: KEY | KIND | NAME | INTRODUCTION")
  @declare_key(key, line)
  if kind.has(' ') {
    fail line.fault("The kind of {known_as} has to be one word.")
  }

  thing = Frozen.of(Item { key, tale, kind, known_as, introduction })
  @admit(
    Member { sort: :objects, known_as, lead: if thing.is_prize() { :prize } else { none } },
    line,
  )
  @roster.things[key] = thing
}

fn Declarations.declare_deed(edit self, line: Line, tale: Str) {
  [key, known_as] = line.columns() else fail line.fault("Write a deed as: deed: KEY | NAME")
  @declare_key(key, line)
  @deeds[key] = Frozen.of(Deed { key, tale, known_as })
}

fn Declarations.declare_key(edit self, key: Str, line: Line) {
  if not key.bytes.all(c => c is 'a'..='z' | '_') {
    fail line.fault("The key \"{key}\" has to be lower-case letters and underscores.")
  }

  if Backdrop.from_name(key) is not none {
    fail line.fault("\"{key}\" can't be a key, since <{key}> is a slot already.")
  }

  if @key_lines.get(key) is some(first) {
    fail line.fault("The key \"{key}\" is used already, on line {first}.")
  }

  @key_lines[key] = line.number
}

fn Declarations.admit(edit self, take newcomer: Member, line: Line) {
  Member { sort, known_as, lead } = newcomer
  if lead is some(wanted) and @members.first_where(member => member.lead == wanted) is some(first) {
    fail line.fault(
      "{sentences.capitalized(known_as)} can't be the {wanted.name}, since {first.known_as} is already."
    )
  }

  if @members.any(member => member.sort == sort and names.is_same_name(member.known_as, known_as)) {
    fail line.fault("Two {sort.name} are called {known_as}.")
  }

  if @members.count(member => member.sort == sort) == sort.limit {
    fail line.fault(
      "{sentences.capitalized(known_as)} is one too many. A tale can have {sort.limit} {sort.name} at most."
    )
  }

  @members.push(newcomer)
}

// This and the next two look up a key that the line uses.
pub fn Declarations.person(self, key: Str, line: Line) -> Person {
  @roster.people.get(key) else fail line.fault("No person has the key \"{key}\".")
}

pub fn Declarations.thing(self, key: Str, line: Line) -> Thing {
  @roster.things.get(key) else fail line.fault("No object has the key \"{key}\".")
}

pub fn Declarations.deed(self, key: Str, line: Line) -> Frozen<Deed> {
  @deeds.get(key) else fail line.fault("No deed has the key \"{key}\".")
}

pub fn Declarations.check_leads(self) {
  for lead in Lead.all {
    if not @members.any(member => member.lead == lead) {
      fail Fault { line: 1, message: "The tale has no {lead.name}." }
    }
  }
}

pub fn Declarations.check_all_appear(self, people: [Person], things: [Thing]) {
  for key, line in @key_lines {
    if @roster.people.get(key) is some(person) and not people.has(person) {
      fail Fault { line, message: "{sentences.capitalized(person.known_as)} never appears." }
    }

    if @roster.things.get(key) is some(thing) and not things.has(thing) {
      fail Fault { line, message: "{sentences.capitalized(thing.known_as)} never appears." }
    }
  }
}

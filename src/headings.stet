// Reads and checks the lines of a tale's file that come before its first event.
import ./declarations { Declarations }
import ./layout { Fault, Label, Line }
import ./names { Spelling }
import ./tales { Tale }
import ./words { Setting }

const max_name_size = 12
const max_heading_chars = 300

pub data Heading { name: Text, title: Text, excuse: Text, setting: Setting, declared: Declarations }

// The lines that a heading has once at most.
type Facts = Map<Label, Line>

// Of several faults, one in a line's form is found first, then one in a declaration, then a name
// that's spelled out, and then something missing. But declarations need the tale's name.
pub fn read(lines: [Line], growing: [Tale]) -> Heading {
  var facts = Facts(), declaring = List<Line>()
  for line in lines {
    label = checked_label(line)
    if label is :person | :object | :deed {
      declaring.push(line)
      continue
    }

    if facts.has(label) { fail line.fault("There's a {label.name}: line already.") }
    if line.text.is_empty() { fail line.fault("The {label.name}: line is empty.") }
    if label is :tale { check_name(line, growing) }
    facts[label] = line
  }

  name = required(facts, :tale)
  declared = declarations.read(declaring, name)
  for retold in retold_words(facts, declared) { retold.check() }
  title = required(facts, :title)
  setting = Setting {
    home: required(facts, :home),
    road: required(facts, :road),
    lair: required(facts, :lair),
    trouble: required(facts, :trouble),
    mending: required(facts, :mending),
  }

  declared.check_leads()
  excuse = facts.get(:excuse)?.text else "had nothing better to do"
  Heading { name, title, excuse, setting, declared }
}

// Checks what every line of a heading has in common, and returns its label.
fn checked_label(line: Line) -> Label {
  label = line.label else fail line.fault(
    "Before the first event, a line has to begin with a label such as title: or person:."
  )
  if label is :needs | :then {
    fail line.fault("A {label.name}: line belongs under an event.")
  }

  if line.text.char_count() > max_heading_chars {
    fail line.fault(
      "A heading line can have {max_heading_chars} characters at most, after its label."
    )
  }

  if line.text.has('<') {
    fail line.fault("Slots don't work in a heading line, so it can't have a <.")
  }

  label
}

fn check_name(line: Line, growing: [Tale]) {
  name = line.text
  if name.size > max_name_size or not name.bytes.all(c => c is 'a'..='z') {
    fail line.fault("The name \"{name}\" has to be 1 to {max_name_size} lower-case letters.")
  }

  if growing.any(tale => tale.name == name) {
    fail line.fault("A tale named {name} grows here already. Give this one another name.")
  }
}

fn required(facts: Facts, label: Label) -> Text {
  facts.get(label)?.text else fail Fault { line: 1, message: "The {label.name}: line is missing." }
}

// Words that a graft tells as they're written, whoever is gone from it or was never there.
data Retold { line: Int, text: Str, banned_names: List<Str> }

// In the order of their lines. The places, the prize and people's names are let off, since they may
// be called after someone.
fn retold_words(facts: Facts, declared: Declarations) -> List<Retold> {
  roster = declared.roster
  people = roster.people.map((_, person) => person.known_as[..])
  things = roster.things.map((_, thing) => thing.known_as[..])
  var all = List<Retold>()
  for label, line in facts {
    if label is :trouble | :mending | :excuse {
      all.push(Retold { line: line.number, text: line.text, banned_names: people + things })
    }
  }

  for key, person in roster.people {
    others = people.filter(name => name != person.known_as)
    all.push(Retold { line: declared.key_lines[key], text: person.calling, banned_names: others })
  }

  for key, thing in roster.things {
    if thing.is_prize() { continue }
    for text in [thing.known_as[..], thing.introduction[..]] {
      all.push(Retold { line: declared.key_lines[key], text, banned_names: people })
    }
  }

  all.sorted_by(retold => retold.line)
}

fn Retold.check(self) {
  name = @banned_names.first_where(name => Spelling(name).is_in(@text)) else return
  fail Fault {
    line: @line,
    message: "This line spells out {name}, which a graft may have lost or never had. Reword it.",
  }
}

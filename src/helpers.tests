// What the tests share. They name the six tales' people, objects and deeds by their keys.
import system { FakeDisk }
import ./cuts { Branch, Trunk }
import ./events { Consequence, Deed, Event, Need }
import ./gardener { Graft }
import ./manuscripts
import ./people { Character, Person }
import ./session { Session }
import ./tales { Tale }
import ./things { Item, Thing }
import ./words { Handling, Piece, Roster, Setting }

pub const bell: Str = embed "tales/bell.tale"
pub const ember: Str = embed "tales/ember.tale"
pub const spindle: Str = embed "tales/spindle.tale"
pub const slate: Str = embed "tales/slate.tale"
pub const jug: Str = embed "tales/jug.tale"
pub const egg: Str = embed "tales/egg.tale"
pub const comb: Str = embed "../examples/comb.tale"
pub const combs_last_line = "<dob> saw to it that the nights were quiet."

// The text with each of these changes made to it, in turn. Each has to match something.
pub fn edited(text: Str, changes: [(Str, Str)]) -> Text {
  var changed = "{text}"
  for (original, replacement) in changes {
    expect changed.contains(original)
    changed = changed.replace(original, replacement)
  }

  changed
}

pub fn tale_in(file: Str) -> Tale {
  manuscripts.read(file, []) catch e { panic("{e.line}: {e.message}") }
}

// Returns "LINE: message" for the file once it's edited, or "none".
pub fn fault_with(file: Str, changes: [(Str, Str)]) -> Text {
  _ = manuscripts.read(edited(file, changes), []) catch e { return "{e.line}: {e.message}" }
  "none"
}

// Cuts the tale in one file after event `last`, and grafts the other's from event `first`.
pub fn grafted(file: Str, last: Int, donor: Str, first: Int, left_out: Int? = none) -> Graft {
  trunk = Trunk { tale: tale_in(file), last }
  gardener.graft(trunk, Branch { tale: tale_in(donor), first, left_out })
}

// The words of its bridge, or "" if it has none.
pub fn bridge_in(joined: Graft) -> Text {
  words.render(joined.bridge?.words else [], joined.story.setting)
}

pub fn ask(edit visit: Session, line: Str) -> Text {
  visit.answer(line) else panic("it isn't quit")
}

// Types these lines in a new session, and returns the answer to the last.
pub fn last_answer(lines: [Str]) -> Text {
  var visit = Session(), page = ""
  for line in lines { page = ask(edit visit, line) }
  page
}

// The text on one line.
pub fn unwrapped(text: Str) -> Text { text.words().list().join(" ") }

pub fn unwrapped_answer(lines: [Str]) -> Text { unwrapped(last_answer(lines)) }

// Plants this text as comb.tale and types these lines. Returns the last answer, on one line.
pub fn after_planting(file: Str, lines: [Str] = []) -> Text {
  var disk = FakeDisk.new()
  disk.files["comb.tale"] = copy file.bytes
  with Fs, Disk, FileInfo, FileControl = take disk { unwrapped_answer(["plant comb.tale"] + lines) }
}

// A story's title comes first.
pub fn paragraphs_in(page: Str) -> List<Text> {
  page.split_text("\n\n").map(text => unwrapped(text))
}

// Each whole branch, and after it each way to leave one of its events out.
pub fn every_branch_of(tale: Tale) -> List<Branch> {
  cuts.branches_of(tale).flat_map(whole => [whole] + cuts.prunings_of(whole))
}

// Reading the tales for each key would be slow, and a constant can't hold a Frozen.
const characters: List<Character> =
  tales.natives().flat_map(tale => tale.people.map(person => copy person.value))

const items: List<Item> =
  tales.natives().flat_map(tale => tale.things.map(thing => copy thing.value))

pub fn all_people() -> List<Person> { characters.map(character => Frozen.of(character)) }
pub fn all_things() -> List<Thing> { items.map(item => Frozen.of(item)) }

pub fn who(key: Str) -> Person {
  Frozen.of(characters.first_where(character => character.key == key) else panic("no {key}"))
}

pub fn what(key: Str) -> Thing {
  Frozen.of(items.first_where(item => item.key == key) else panic("no {key}"))
}

pub fn deed(key: Str) -> Frozen<Deed> {
  steps =
    tales.natives().flat_map(tale => tale.story().events.flat_map(event => event.consequences))
  for step in steps {
    if step is :does(done) and done.key == key { return done }
  }

  panic("no {key}")
}

pub fn everyone() -> Roster {
  Roster {
    people: Map.of(all_people(), person => (person.key, person)),
    things: Map.of(all_things(), thing => (thing.key, thing)),
  }
}

pub fn written(title: Str, needs: [Need], consequences: [Consequence], text: Str) -> Event {
  pieces = words.parse(text, everyone()) catch e { panic("a test has the bad slot {e.slot}") }
  Event.of(title, needs, consequences, pieces)
}

pub fn parsed(template: Str) -> List<Piece> { words.parse(template, everyone()) }

// The template with its slots filled in.
pub fn told(template: Str) -> Text {
  setting = Setting {
    home: "Gullhaven",
    road: "the salt road",
    lair: "the Salt House",
    trouble: "the tide was out",
    mending: "the tide came in",
  }

  words.render(parsed(template), setting)
}

// Returns what the words do with the last object in them.
pub fn handling_in(template: Str) -> Handling? {
  parsed(template).filter_map(piece => if piece is :thing(_, how) { how } else { none }).last()
}

// An event's words, kept with slots for people, objects and places so that they can be recast.
import ./people { Person }
import ./things { Thing }

pub type Form = named | introduced | they | them | their
pub type Backdrop = home | road | lair | trouble | mending

pub type Piece =
  | plain(Text)
  | person(Person, Form)
  | thing(Thing, is_introduced: Bool)
  | backdrop(Backdrop)

// What a tale calls its places. `trouble` says what is wrong at home while the prize is missing,
// and `mending` says how that ends, so that any tale's ending can settle any tale's opening.
pub data Setting { home: Text, road: Text, lair: Text, trouble: Text, mending: Text }

pub fn Setting.describe(self, backdrop: Backdrop) -> Str {
  match backdrop {
    :home => @home
    :road => @road
    :lair => @lair
    :trouble => @trouble
    :mending => @mending
  }
}

pub data BadSlot { slot: Text }

// Reads words with slots such as <maren>, <maren.their>, <knife.introduced> and <home>. A line
// break is just a space.
pub fn parse(template: Str) -> List<Piece> {
  one_line = template.words().list().join(" ")
  var pieces = List<Piece>(), rest = one_line[..]
  loop {
    (before, after) = rest.cut('<')
    if not before.is_empty() { pieces.push(:plain(before)) }
    opened = after else return pieces
    (slot, some(following)) = opened.cut('>') else fail BadSlot { slot: opened }
    pieces.push(parse_slot(slot) else fail BadSlot { slot })
    rest = following
  }
}

fn parse_slot(slot: Str) -> Piece? {
  if Backdrop.from_name(slot) is some(backdrop) { return :backdrop(backdrop) }
  (name, suffix) = slot.cut('.')
  form = try Form.from_name(suffix else "named")
  if Person.from_name(name) is some(person) { return :person(person, form) }
  if form is not :named | :introduced { return none }
  :thing(try Thing.from_name(name), form is :introduced)
}

// Fills in the slots, with a capital letter where one begins a sentence.
pub fn render(pieces: [Piece], setting: Setting) -> Text {
  var text = ""
  for piece in pieces {
    spelled = spell(piece, setting)
    text.add(
      if piece is not :plain(_) and is_between_sentences(text) {
        capitalized(spelled)
      } else {
        spelled
      }
    )
  }

  text
}

fn spell(piece: Piece, setting: Setting) -> Text {
  match piece {
    :plain(text) => text
    :person(person, :named) => person.known_as
    :person(person, :introduced) => "{person.calling} called {person.known_as}"
    :person(person, :they) => person.pronouns.they
    :person(person, :them) => person.pronouns.them
    :person(person, :their) => person.pronouns.their
    :thing(thing, is_introduced) => if is_introduced { thing.introduction } else { thing.known_as }
    :backdrop(backdrop) => setting.describe(backdrop)
  }
}

// A quoted question doesn't count as an ending, since its speaker usually follows it.
fn is_between_sentences(text: Str) -> Bool {
  text.is_empty() or [". ", `." `, "? ", "! "].any(ending => text.ends_with(ending))
}

pub fn capitalized(text: Str) -> Text {
  first = text.first_bytes(1)
  "{first.upper_ascii()}{text[first.size..]}"
}

// An event's words, kept with slots for people, objects and places so that they can be recast.
import ./people { Person }
import ./sentences
import ./things { Thing }

pub type Form = named | introduced | they | them | their
pub type Backdrop = home | road | lair | trouble | mending

// What the words do with an object.
pub type Handling =
  | introduced
  | mentioned      // only spoken of, or wished for
  | taken(Person)  // changes hands at this point in the words
  | used(Person)

pub type Piece =
  | plain(Text)
  | person(Person, Form)
  | thing(Thing, Handling)
  | backdrop(Backdrop)
  | capital  // the slot that comes next begins with one

// What a tale calls its places. `trouble` says what is wrong at home while the prize is missing,
// and `mending` says how that ends, so that any tale's ending can settle any tale's opening.
pub data Setting { home: Text, road: Text, lair: Text, trouble: Text, mending: Text }

pub fn Setting.describe(self, backdrop: Backdrop) -> Str {
  match backdrop {
    :home => @home
    :road => @road
    :lair => @lair
    :trouble => @trouble
    :mending => @mending
  }
}

// The people and objects that slots can name, by their keys.
pub data Roster { people: Map<Text, Person> = Map(), things: Map<Text, Thing> = Map() }

pub data BadSlot { slot: Text, is_closed: Bool = true }

// Reads words with slots such as <maren>, <maren.their>, <knife.introduced> and <home>. A line
// break is just a space. <knife> and <knife.taken> have a user, who is the one person that the
// sentence has named so far. If it has named several or none, the slot has to say who, as in
// <knife by maren>. A slot gets a capital if it begins a sentence, or is written as in <Maren>.
pub fn parse(template: Str, roster: Roster) -> List<Piece> {
  one_line = template.words().list().join(" ")
  var pieces = List<Piece>(), named = List<Person>(), rest = one_line[..]
  loop {
    (before, after) = rest.cut('<')
    follows_slot = not pieces.is_empty()
    if not before.is_empty() { pieces.push(:plain(before)) }
    opened = after else return pieces

    // A slot counts as a word, whatever may come to fill it.
    new_sentence = sentences.last_begun(before, follows_word: follows_slot)
    if new_sentence is not none { named.clear() }

    (slot, some(following)) = opened.cut('>') else fail BadSlot { slot: opened, is_closed: false }
    lowered = uncapitalized(slot)
    piece = parse_slot(lowered, named, roster) else fail BadSlot { slot }
    if piece is :person(person, _) { named.push_unique(person) }
    is_first_word = new_sentence is some(sentence) and sentences.has_no_word(sentence)
    if lowered != slot or is_first_word { pieces.push(:capital) }
    pieces.push(piece)
    rest = following
  }
}

// The slot with its first letter in lower case. A key may begin with underscores.
pub fn uncapitalized(slot: Str) -> Text {
  first = slot.bytes.skip(0, "_")
  if slot.get(first) is not some('A'..='Z') { return slot }
  slot[..first + 1].lower_ascii() + slot[first + 1..]
}

fn parse_slot(slot: Str, named: [Person], roster: Roster) -> Piece? {
  if Backdrop.from_name(slot) is some(backdrop) { return :backdrop(backdrop) }
  (head, user_name) = slot.cut_text(" by ")
  (name, suffix) = head.cut('.')
  if roster.people.get(name) is some(person) and user_name is none {
    return :person(person, try Form.from_name(suffix else "named"))
  }

  thing = try roster.things.get(name)
  match suffix else "used" {
    "introduced" if user_name is none => :thing(thing, :introduced)
    "mentioned" if user_name is none => :thing(thing, :mentioned)
    "taken" => :thing(thing, :taken(try find_user(user_name, named, roster)))
    "used" => :thing(thing, :used(try find_user(user_name, named, roster)))
    else => none
  }
}

// A slot may choose among the people whom its sentence has named, but can't overrule it.
fn find_user(user_name: Str?, named: [Person], roster: Roster) -> Person? {
  name = user_name else return if named is [only] { only } else { none }
  user = try roster.people.get(name)
  if named.is_empty() or named.has(user) { user } else { none }
}

// Fills in the slots.
pub fn render(pieces: [Piece], setting: Setting) -> Text {
  var text = ""
  for at, piece in pieces {
    spelled = spell(piece, setting)
    text.add(
      if at > 0 and pieces[at - 1] is :capital { sentences.capitalized(spelled) } else { spelled }
    )
  }

  text
}

fn spell(piece: Piece, setting: Setting) -> Text {
  match piece {
    :plain(text) => text
    :person(person, :named) => person.known_as
    :person(person, :introduced) => "{person.calling} called {person.known_as}"
    :person(person, :they) => person.pronouns.they
    :person(person, :them) => person.pronouns.them
    :person(person, :their) => person.pronouns.their
    :thing(thing, :introduced) => thing.introduction
    :thing(thing, _) => thing.known_as
    :backdrop(backdrop) => setting.describe(backdrop)
    :capital => ""
  }
}

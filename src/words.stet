// An event's words, kept with slots for people, objects and places so that they can be recast.
import unicode
import ./people { Person }
import ./things { Thing }

pub type Form = named | introduced | they | them | their
pub type Backdrop = home | road | lair | trouble | mending

// What the words do with an object.
pub type Handling =
  | introduced
  | mentioned      // only spoken of, or wished for
  | taken(Person)  // changes hands at this point in the words
  | used(Person)

pub type Piece =
  | plain(Text)
  | person(Person, Form)
  | thing(Thing, Handling)
  | backdrop(Backdrop)
  | capital  // the slot that comes next begins with one

// What a tale calls its places. `trouble` says what is wrong at home while the prize is missing,
// and `mending` says how that ends, so that any tale's ending can settle any tale's opening.
pub data Setting { home: Text, road: Text, lair: Text, trouble: Text, mending: Text }

pub fn Setting.describe(self, backdrop: Backdrop) -> Str {
  match backdrop {
    :home => @home
    :road => @road
    :lair => @lair
    :trouble => @trouble
    :mending => @mending
  }
}

// The people and objects that slots can name, by their keys.
pub data Roster { people: Map<Text, Person> = Map(), things: Map<Text, Thing> = Map() }

pub data BadSlot { slot: Text, is_closed: Bool = true }

// Reads words with slots such as <maren>, <maren.their>, <knife.introduced> and <home>. A line
// break is just a space. <knife> and <knife.taken> have a user, who is the one person that the
// sentence has named so far. If it has named several or none, the slot has to say who, as in
// <knife by maren>. A slot gets a capital if it begins a sentence, or is written as in <Maren>.
pub fn parse(template: Str, roster: Roster) -> List<Piece> {
  one_line = template.words().list().join(" ")
  var pieces = List<Piece>(), named = List<Person>(), rest = one_line[..]
  loop {
    (before, after) = rest.cut('<')

    // The slot before these words counts as a word itself, whatever may come to fill it.
    said = if pieces.is_empty() { "{before}" } else { "slot{before}" }
    if not before.is_empty() { pieces.push(:plain(before)) }
    opened = after else return pieces
    start = last_sentence_start(said)
    if start > 0 { named.clear() }

    (slot, some(following)) = opened.cut('>') else fail BadSlot { slot: opened, is_closed: false }
    lowered = uncapitalized(slot)
    piece = parse_slot(lowered, named, roster) else fail BadSlot { slot }
    if piece is :person(person, _) { named.push_unique(person) }
    if lowered != slot or said[start..].chars.all(is_before_words) { pieces.push(:capital) }
    pieces.push(piece)
    rest = following
  }
}

// Where the text's last sentence ends and the next begins, or 0 if none has ended.
fn last_sentence_start(text: Str) -> Int {
  var start = 0
  for (at, c) in unicode.char_indices(text) {
    if c.is_space() and ends_sentence(text[..at]) { start = at }
  }

  start
}

const abbreviations: List<Text> = ["Mr.", "Mrs.", "Ms.", "Dr.", "St.", "a.m.", "p.m."]

// Whether a space after this text would end a sentence.
fn ends_sentence(text: Str) -> Bool {
  (body, closing) = unicode.split_suffix_where(text, c => is_quote(c) or c is ')' | ']' | '}')
  if body.ends_with(".") {
    return not abbreviations.any(word => ends_with_word(body, word))
  }

  // A quoted question or cry doesn't count as an ending, since its speaker usually follows it.
  (body.ends_with("?") or body.ends_with("!")) and not closing.chars.any(is_quote)
}

fn ends_with_word(text: Str, word: Str) -> Bool {
  before = text.strip_suffix(word) else return false
  unicode.split_suffix_where(before, is_in_word).1.is_empty()
}

// Whether a quote opens or closes goes by where it stands, since a straight one doesn't show it.
fn is_quote(c: Char) -> Bool { c is '"' | '\'' | '“' | '”' | '‘' | '’' }

// Whether this can come before a sentence's first word.
fn is_before_words(c: Char) -> Bool { c.is_space() or is_quote(c) or c is '(' | '[' | '{' }

// The slot with its first letter in lower case. A key may begin with underscores.
pub fn uncapitalized(slot: Str) -> Text {
  first = slot.bytes.skip(0, "_")
  if slot.get(first) is not some('A'..='Z') { return slot }
  slot[..first + 1].lower_ascii() + slot[first + 1..]
}

fn parse_slot(slot: Str, named: [Person], roster: Roster) -> Piece? {
  if Backdrop.from_name(slot) is some(backdrop) { return :backdrop(backdrop) }
  (head, user_name) = slot.cut_text(" by ")
  (name, suffix) = head.cut('.')
  if roster.people.get(name) is some(person) and user_name is none {
    return :person(person, try Form.from_name(suffix else "named"))
  }

  thing = try roster.things.get(name)
  match suffix else "used" {
    "introduced" if user_name is none => :thing(thing, :introduced)
    "mentioned" if user_name is none => :thing(thing, :mentioned)
    "taken" => :thing(thing, :taken(try find_user(user_name, named, roster)))
    "used" => :thing(thing, :used(try find_user(user_name, named, roster)))
    else => none
  }
}

// A slot may choose among the people whom its sentence has named, but can't overrule it.
fn find_user(user_name: Str?, named: [Person], roster: Roster) -> Person? {
  name = user_name else return if named is [only] { only } else { none }
  user = try roster.people.get(name)
  if named.is_empty() or named.has(user) { user } else { none }
}

// Fills in the slots.
pub fn render(pieces: [Piece], setting: Setting) -> Text {
  var text = ""
  for at, piece in pieces {
    spelled = spell(piece, setting)
    text.add(if at > 0 and pieces[at - 1] is :capital { capitalized(spelled) } else { spelled })
  }

  text
}

fn spell(piece: Piece, setting: Setting) -> Text {
  match piece {
    :plain(text) => text
    :person(person, :named) => person.known_as
    :person(person, :introduced) => "{person.calling} called {person.known_as}"
    :person(person, :they) => person.pronouns.they
    :person(person, :them) => person.pronouns.them
    :person(person, :their) => person.pronouns.their
    :thing(thing, :introduced) => thing.introduction
    :thing(thing, _) => thing.known_as
    :backdrop(backdrop) => setting.describe(backdrop)
    :capital => ""
  }
}

// The capital goes behind any opening quotes or brackets.
pub fn capitalized(text: Str) -> Text {
  (opening, rest) = unicode.split_prefix_where(text, is_before_words)
  (first, size) = rest.decode_char(0) else return text
  "{opening}{unicode.title_char(first)}{rest[size..]}"
}

// Two names have the same key if they differ only in case, or in how their quotes, spaces and
// accents are typed.
pub fn name_key(name: Str) -> Text { unicode.name_key(plainly_typed(name)) }

pub fn is_same_name(name: Str, other: Str) -> Bool { name_key(name) == name_key(other) }

// With straight quotes, and one ordinary space between words.
fn plainly_typed(text: Str) -> Text {
  var plain = unicode.words(text).join(" ")
  for (curly, straight) in [("“", `"`), ("”", `"`), ("‘", "'"), ("’", "'")] {
    if plain.contains(curly) { plain = plain.replace(curly, straight) }
  }

  plain
}

// Whether the name is there outside a slot, in whole words, as it's given or with a capital. It
// doesn't matter how quotes, spaces and accents are typed.
pub fn spells_out(pieces: [Piece], name: Str) -> Bool {
  given = plainly_typed(name)
  if given.is_empty() { return false }
  forms = [unicode.nfc(given), unicode.nfc(capitalized(given))]
  pieces.any(piece => {
    :plain(text) = piece else return false
    said = unicode.nfc(plainly_typed(text))
    forms.any(form => has_words(said, form))
  })
}

fn has_words(text: Str, wanted: Str) -> Bool {
  var previous = ' '
  for (at, c) in unicode.char_indices(text) {
    if not is_in_word(previous) and text[at..].strip_prefix(wanted) is some(rest) {
      (next, _) = rest.decode_char(0) else return true
      if not is_in_word(next) { return true }
    }

    previous = c
  }

  false
}

fn is_in_word(c: Char) -> Bool { unicode.is_letter(c) or unicode.is_digit(c) }

// When two names are the same, and when a text spells one out.
import unicode
import ./sentences { capitalized, is_in_word }

// Two names have the same key if they differ only in case, or in how their quotes, spaces and
// accents are typed.
pub fn name_key(name: Str) -> Text { unicode.name_key(plainly_typed(name)) }

pub fn is_same_name(name: Str, other: Str) -> Bool { name_key(name) == name_key(other) }

// With straight quotes, and one ordinary space between words.
fn plainly_typed(text: Str) -> Text {
  var plain = unicode.words(text).join(" ")
  for (curly, straight) in [("“", `"`), ("”", `"`), ("‘", "'"), ("’", "'")] {
    if plain.contains(curly) { plain = plain.replace(curly, straight) }
  }

  plain
}

// The ways to spell a name out: as it's given, and with a capital. A blank name has none.
pub type Spelling { forms: List<Text> }

pub fn Spelling.new(name: Str) -> Spelling {
  given = plainly_typed(name)
  if given.is_empty() { return Spelling { forms: [] } }
  Spelling { forms: [unicode.nfc(given), unicode.nfc(capitalized(given))] }
}

// Only whole words count. It doesn't matter how quotes, spaces and accents are typed.
pub fn Spelling.is_in(self, text: Str) -> Bool {
  said = unicode.nfc(plainly_typed(text))
  @forms.any(form => has_words(said, form))
}

fn has_words(text: Str, wanted: Str) -> Bool {
  var previous = ' '
  for (at, c) in unicode.char_indices(text) {
    if not is_in_word(previous) and text[at..].strip_prefix(wanted) is some(rest) {
      (next, _) = rest.decode_char(0) else return true
      if not is_in_word(next) { return true }
    }

    previous = c
  }

  false
}

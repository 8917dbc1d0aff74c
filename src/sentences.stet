// Where a sentence ends, and how one begins.
import unicode

// The last sentence that begins in the text, or none if one that began earlier is still going on.
// The text either begins a paragraph, or follows a word with nothing between.
pub fn last_begun(text: Str, follows_word: Bool) -> Str? {
  var start: Int? = if follows_word { none } else { 0 }
  for (at, c) in unicode.char_indices(text) {
    if c.is_space() and ends_sentence(text[..at], follows_word) { start = at }
  }

  text[try start..]
}

// Whether the sentence's first word is still to come.
pub fn has_no_word(sentence: Str) -> Bool { sentence.chars.all(is_before_words) }

const abbreviations: List<Text> = ["Mr.", "Mrs.", "Ms.", "Dr.", "St.", "a.m.", "p.m."]

// Whether a space after this text would end a sentence.
fn ends_sentence(text: Str, follows_word: Bool) -> Bool {
  (body, closing) = unicode.split_suffix_where(text, c => is_quote(c) or c is ')' | ']' | '}')
  if body.ends_with(".") {
    return not abbreviations.any(word => ends_with_word(body, word, follows_word))
  }

  // A quoted question or cry doesn't count as an ending, since its speaker usually follows it.
  (body.ends_with("?") or body.ends_with("!")) and not closing.chars.any(is_quote)
}

fn ends_with_word(text: Str, word: Str, follows_word: Bool) -> Bool {
  before = text.strip_suffix(word) else return false
  if before.is_empty() { return not follows_word }
  unicode.split_suffix_where(before, is_in_word).1.is_empty()
}

// Whether a quote opens or closes goes by where it stands, since a straight one doesn't show it.
fn is_quote(c: Char) -> Bool { c is '"' | '\'' | '“' | '”' | '‘' | '’' }

// Whether this can come before a sentence's first word.
fn is_before_words(c: Char) -> Bool { c.is_space() or is_quote(c) or c is '(' | '[' | '{' }

pub fn is_in_word(c: Char) -> Bool { unicode.is_letter(c) or unicode.is_digit(c) }

// The capital goes behind any opening quotes or brackets.
pub fn capitalized(text: Str) -> Text {
  (opening, rest) = unicode.split_prefix_where(text, is_before_words)
  (first, size) = rest.decode_char(0) else return text
  "{opening}{unicode.title_char(first)}{rest[size..]}"
}

// What the storyteller sees. Each page is whole lines of text.
import unicode
import unicode/wrapping
import ./tales { Tale }

const width = 78

// Wraps a paragraph, with `label` before its first line and as much space before the others.
pub fn paragraph(text: Str, label: Str = "") -> Text {
  var page = ""
  for i, row in wrapping.at_spaces(text, F64(width - label.size), word => F64(word.char_count())) {
    page.add(if i == 0 { "{label}{row}\n" } else { "{" ".repeat(label.size)}{row}\n" })
  }

  page
}

fn heading(title: Str) -> Text { "{title}\n{"=".repeat(title.size)}\n" }

pub fn list_of_tales() -> Text {
  unicode.format_table(Tale.all.map(tale => ["  {tale.name}", "{tale.title}"]), [])
}

pub fn tale(told: Tale) -> Text {
  var page = heading(told.title)
  for i, text in told.story().paragraphs() { page.add("\n" + paragraph(text, "{i + 1}  ")) }
  page
}

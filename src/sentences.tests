// Where a sentence ends decides who uses an object, and what gets a capital.
import ./helpers { after_planting, comb, combs_last_line, edited, handling_in, parsed, told, who }
import ./words { BadSlot, Setting, render }

test "a slot gets a capital only at the start of a sentence" {
  expect told("<salt_king> woke. <salt_king.they> saw <knife>.")
    == "The Salt King woke. He saw the knife."
  expect told(`"Go." <pike.they> went. "Why?" <pike.they> asked.`)
    == `"Go." He went. "Why?" he asked.`
}

test "a slot that begins a paragraph gets a capital, even behind quotes and brackets" {
  opening = each("", `"`, "“‘", "(", "['", "“ ‘")
  expect told("{opening}<salt_king> woke.") == "{opening}The Salt King woke."
}

test "what fills a slot ends no sentence, and hides no ending" {
  setting = Setting { home: "Westward Ho!", road: "", lair: "Elm St", trouble: "ill", mending: "" }
  expect render(parsed("In <home> <trouble> near <lair>. <trouble>"), setting)
    == "In Westward Ho! ill near Elm St. Ill"
}

test capitalized {
  "“the fox”" => "“The fox”"
  "the knife" => "The knife"
  "élise"     => "Élise"
  ""          => ""
}

test "an object is refused to someone who doesn't have it, however the sentence is punctuated" {
  line = each(
    "<dob> told Mr. Miller to hold <wren> back, and hid <comb>.",
    "<wren> said, “Good night.” <dob> waved <comb by wren>.",
  )
  expect after_planting(edited(comb, [(combs_last_line, line)])).starts_with("comb.tale:33: ")
}

test "an object's holder may use it, however the sentence is punctuated" {
  line = each(
    "<dob> said, “Good night.” <wren> put <comb> away.",
    "<dob> said, 'Good night.' <wren> put <comb> away.",
    "<wren> thanked Mr. Miller, and put <comb> away.",
  )
  expect after_planting(edited(comb, [(combs_last_line, line)])).starts_with("Planted comb")
}

table Lead | text: Str | is_abbreviation: Bool {
  night    | "night"   | false
  first    | "first"   | false
  west     | "WestSt"  | false
  team     | "tea.m"   | false
  mr       | "Mr"      | true
  mrs      | "Mrs"     | true
  ms       | "(Ms"     | true
  dr       | "Dr"      | true
  st       | "St"      | true
  am       | "9 a.m"   | true
  pm       | "9 p.m"   | true
}

table Stop | text: Str {
  nothing  | ""
  comma    | ","
  period   | "."
  question | "?"
  cry      | "!"
}

table Pair     | opening: Str | closing: Str | is_quote: Bool {
  double       | `"`          | `"`          | true
  single       | "'"          | "'"          | true
  curly_double | "“"          | "”"          | true
  curly_single | "‘"          | "’"          | true
  round        | "("          | ")"          | false
  square       | "["          | "]"          | false
}

table Space | text: Str {
  nothing   | ""
  ordinary  | " "
  no_break  | "\u{a0}"
}

type Pairs = List<Pair> where it.size <= 3

// The words between two slots.
data Gap { lead: Lead, stop: Stop, closed: Pairs, space: Space, opened: Pairs }

fn Gap.text(self) -> Text {
  " said {@lead.text}{@stop.text}{@closed.map(pair => pair.closing).join("")}{@space.text}"
    + @opened.map(pair => pair.opening).join("")
}

fn Gap.ends_sentence(self) -> Bool {
  @space is not :nothing and match @stop {
    :period => not @lead.is_abbreviation
    :question | :cry => not @closed.any(pair => pair.is_quote)
    :nothing | :comma => false
  }
}

test "users and capitals both go by where a sentence ends" (gaps: List<Gap>) {
  for gap in gaps {
    start = "<maren>{gap.text()}"
    he = if gap.ends_sentence() { "He" } else { "he" }
    expect told("{start}<pike.they> left.") == "Maren{gap.text()}{he} left."

    template = "{start}<pike> took <knife>."
    if gap.ends_sentence() {
      expect handling_in(template) == :used(who("pike"))
    } else {
      expect parsed(template) fails BadSlot { slot: "knife", .. }
    }
  }
}

table Mark     | straight: Str | curly: Str {
  nothing      | ""            | ""
  open_double  | `"`           | "“"
  close_double | `"`           | "”"
  open_single  | "'"           | "‘"
  close_single | "'"           | "’"
  period       | "."           | "."
  question     | "?"           | "?"
  space        | " "           | " "
  bracket      | ")"           | ")"
}

test "any four marks are read alike with straight and curly quotes" {
  marks = [each(Mark.all), each(Mark.all), each(Mark.all), each(Mark.all)]
  straight = "<maren> left{marks.map(mark => mark.straight).join("")}<pike.they> took"
  curly = "<maren> left{marks.map(mark => mark.curly).join("")}<pike.they> took"
  expect told(curly).ends_with("He took") == told(straight).ends_with("He took")
  expect (handling_in("{curly} <knife>") catch _ { none })
    == (handling_in("{straight} <knife>") catch _ { none })
}

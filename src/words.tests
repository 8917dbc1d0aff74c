import ./helpers { after_planting, comb, combs_last_line, edited, everyone, who }

fn parsed(template: Str) -> List<Piece> { parse(template, everyone()) }

fn told(template: Str) -> Text {
  setting = Setting {
    home: "Gullhaven",
    road: "the salt road",
    lair: "the Salt House",
    trouble: "the tide was out",
    mending: "the tide came in",
  }

  render(parsed(template), setting)
}

test "slots are filled with names, pronouns, objects and places" {
  expect told("So <maren> lost <maren.their> way to <lair>.")
    == "So Maren lost her way to the Salt House."
  expect told("It was <pike.introduced>, with <lantern.introduced>.")
    == "It was a one-legged heron called Pike, with a little horn lantern."
  expect told("In <home>,\n  <trouble> until <mending>.")
    == "In Gullhaven, the tide was out until the tide came in."
}

test "a slot may spell out its usual form" {
  file = edited(comb, [(combs_last_line, "<wren.named> put <comb.used> away.")])
  expect after_planting(file, ["read comb"]).ends_with("Wren put the wind comb away.")
}

test "a slot gets a capital only at the start of a sentence" {
  expect told("<salt_king> woke. <salt_king.they> saw <knife>.")
    == "The Salt King woke. He saw the knife."
  expect told(`"Go." <pike.they> went. "Why?" <pike.they> asked.`)
    == `"Go." He went. "Why?" he asked.`
}

test "a slot that begins a paragraph gets a capital, even behind quotes and brackets" {
  opening = each("", `"`, "“‘", "(", "['", "“ ‘")
  expect told("{opening}<salt_king> woke.") == "{opening}The Salt King woke."
}

test "an author can ask for a capital, which changes nothing else" {
  expect told("So: <Maren.they>, <Lair>, <Salt_king>, <Loaf.introduced>, <Knife by maren>")
    == "So: She, The Salt House, The Salt King, A round barley loaf, The knife"
  expect handling_in("<maren> cut it with <Knife>.") == :used(who("maren"))
  expect parsed("<oda> saw <Maren> with <Knife>.") fails BadSlot { slot: "Knife", .. }

  slot = each("MAREN", "mAren", "maren.They", "knife by Maren", "Élise", "")
  expect parsed("<{slot}>") fails BadSlot { slot, .. }
}

test uncapitalized {
  "_Dob.they" => "_dob.they"
  "__"        => "__"
}

test "what fills a slot ends no sentence, and hides no ending" {
  setting = Setting { home: "Westward Ho!", road: "", lair: "Elm St", trouble: "ill", mending: "" }
  expect render(parsed("In <home> <trouble> near <lair>. <trouble>"), setting)
    == "In Westward Ho! ill near Elm St. Ill"
}

test capitalized {
  "“the fox”" => "“The fox”"
  "the knife" => "The knife"
  "élise"     => "Élise"
  ""          => ""
}

test "a slot that means nothing is refused" {
  expect parsed("<nobody>") fails BadSlot { slot: "nobody", is_closed: true }
  expect parsed("<maren.whose>") fails BadSlot { slot: "maren.whose", is_closed: true }
  expect parsed("<knife.they>") fails BadSlot { slot: "knife.they", is_closed: true }
  expect parsed("and <maren") fails BadSlot { slot: "maren", is_closed: false }
}

// Returns what the words do with the last object in them.
fn handling_in(template: Str) -> Handling? {
  parsed(template).filter_map(piece => if piece is :thing(_, how) { how } else { none }).last()
}

test "an object's user is the one person whom its sentence has named" {
  expect handling_in("<maren> cut it with <knife>, said <oda>.") == :used(who("maren"))
  expect handling_in("<oda> slept. <maren> wiped <maren.their> <knife>.") == :used(who("maren"))
  expect handling_in(`<oda> said, "Here." <maren.they> took <knife.taken>.`) == :taken(who("maren"))
  expect handling_in("<maren> and <oda> longed for <knife.mentioned>.") == :mentioned
}

test "a slot has to say who, if its sentence names several people or nobody" {
  start = each("<maren> cut <oda> free with", "<oda> slept. They cut it with")
  expect parsed("{start} <knife>.") fails BadSlot { slot: "knife", is_closed: true }
  expect parsed("{start} <knife.taken>.") fails BadSlot { slot: "knife.taken", is_closed: true }
  expect handling_in("{start} <knife by maren>.") == :used(who("maren"))
  expect handling_in("{start} <knife.taken by maren>.") == :taken(who("maren"))
}

test "a slot can't name a user that its sentence doesn't bear out" {
  slot = each("knife by oda", "knife by nobody", "knife.mentioned by maren", "oda by maren")
  expect parsed("<maren> cut it with <{slot}>.") fails BadSlot { slot, is_closed: true }
}

table Lead | text: Str | is_abbreviation: Bool {
  night    | "night"   | false
  first    | "first"   | false
  west     | "WestSt"  | false
  team     | "tea.m"   | false
  mr       | "Mr"      | true
  mrs      | "Mrs"     | true
  ms       | "(Ms"     | true
  dr       | "Dr"      | true
  st       | "St"      | true
  am       | "9 a.m"   | true
  pm       | "9 p.m"   | true
}

table Stop | text: Str {
  nothing  | ""
  comma    | ","
  period   | "."
  question | "?"
  cry      | "!"
}

table Pair     | opening: Str | closing: Str | is_quote: Bool {
  double       | `"`          | `"`          | true
  single       | "'"          | "'"          | true
  curly_double | "“"          | "”"          | true
  curly_single | "‘"          | "’"          | true
  round        | "("          | ")"          | false
  square       | "["          | "]"          | false
}

table Space | text: Str {
  nothing   | ""
  ordinary  | " "
  no_break  | "\u{a0}"
}

type Pairs = List<Pair> where it.size <= 3

// The words between two slots.
data Gap { lead: Lead, stop: Stop, closed: Pairs, space: Space, opened: Pairs }

fn Gap.text(self) -> Text {
  " said {@lead.text}{@stop.text}{@closed.map(pair => pair.closing).join("")}{@space.text}"
    + @opened.map(pair => pair.opening).join("")
}

fn Gap.ends_sentence(self) -> Bool {
  @space is not :nothing and match @stop {
    :period => not @lead.is_abbreviation
    :question | :cry => not @closed.any(pair => pair.is_quote)
    :nothing | :comma => false
  }
}

test "users and capitals both go by where a sentence ends" (gaps: List<Gap>) {
  for gap in gaps {
    start = "<maren>{gap.text()}"
    he = if gap.ends_sentence() { "He" } else { "he" }
    expect told("{start}<pike.they> left.") == "Maren{gap.text()}{he} left."

    template = "{start}<pike> took <knife>."
    if gap.ends_sentence() {
      expect handling_in(template) == :used(who("pike"))
    } else {
      expect parsed(template) fails BadSlot { slot: "knife", .. }
    }
  }
}

table Mark     | straight: Str | curly: Str {
  nothing      | ""            | ""
  open_double  | `"`           | "“"
  close_double | `"`           | "”"
  open_single  | "'"           | "‘"
  close_single | "'"           | "’"
  period       | "."           | "."
  question     | "?"           | "?"
  space        | " "           | " "
  bracket      | ")"           | ")"
}

test "any four marks are read alike with straight and curly quotes" {
  marks = [each(Mark.all), each(Mark.all), each(Mark.all), each(Mark.all)]
  straight = "<maren> left{marks.map(mark => mark.straight).join("")}<pike.they> took"
  curly = "<maren> left{marks.map(mark => mark.curly).join("")}<pike.they> took"
  expect told(curly).ends_with("He took") == told(straight).ends_with("He took")
  expect (handling_in("{curly} <knife>") catch _ { none })
    == (handling_in("{straight} <knife>") catch _ { none })
}

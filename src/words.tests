fn told(template: Str) -> Text {
  setting = Setting {
    home: "Gullhaven",
    road: "the salt road",
    lair: "the Salt House",
    trouble: "the tide was out",
    mending: "the tide came in",
  }

  render(parse(template), setting)
}

test "slots are filled with names, pronouns, objects and places" {
  expect told("So <maren> lost <maren.their> way to <lair>.")
    == "So Maren lost her way to the Salt House."
  expect told("It was <pike.introduced>, with <lantern.introduced>.")
    == "It was a one-legged heron called Pike, with a little horn lantern."
  expect told("In <home>,\n  <trouble> until <mending>.")
    == "In Gullhaven, the tide was out until the tide came in."
}

test "a slot gets a capital only at the start of a sentence" {
  expect told("<salt_king> woke. <salt_king.they> saw <knife>.")
    == "The Salt King woke. He saw the knife."
  expect told(`"Go." <pike.they> went. "Why?" <pike.they> asked.`)
    == `"Go." He went. "Why?" he asked.`
}

test "a slot that means nothing is refused" {
  expect parse("<nobody>") fails BadSlot { slot: "nobody" }
  expect parse("<maren.whose>") fails BadSlot { slot: "maren.whose" }
  expect parse("<knife.they>") fails BadSlot { slot: "knife.they" }
  expect parse("and <maren") fails BadSlot { slot: "maren" }
}

import ./helpers { after_planting, comb, combs_last_line, edited, handling_in, parsed, told, who }

test "slots are filled with names, pronouns, objects and places" {
  expect told("So <maren> lost <maren.their> way to <lair>.")
    == "So Maren lost her way to the Salt House."
  expect told("It was <pike.introduced>, with <lantern.introduced>.")
    == "It was a one-legged heron called Pike, with a little horn lantern."
  expect told("In <home>,\n  <trouble> until <mending>.")
    == "In Gullhaven, the tide was out until the tide came in."
}

test "a slot may spell out its usual form" {
  file = edited(comb, [(combs_last_line, "<wren.named> put <comb.used> away.")])
  expect after_planting(file, ["read comb"]).ends_with("Wren put the wind comb away.")
}

test "an author can ask for a capital, which changes nothing else" {
  expect told("So: <Maren.they>, <Lair>, <Salt_king>, <Loaf.introduced>, <Knife by maren>")
    == "So: She, The Salt House, The Salt King, A round barley loaf, The knife"
  expect handling_in("<maren> cut it with <Knife>.") == :used(who("maren"))
  expect parsed("<oda> saw <Maren> with <Knife>.") fails BadSlot { slot: "Knife", .. }

  slot = each("MAREN", "mAren", "maren.They", "knife by Maren", "Élise", "")
  expect parsed("<{slot}>") fails BadSlot { slot, .. }
}

test uncapitalized {
  "_Dob.they" => "_dob.they"
  "__"        => "__"
}

test "a slot that means nothing is refused" {
  expect parsed("<nobody>") fails BadSlot { slot: "nobody", is_closed: true }
  expect parsed("<maren.whose>") fails BadSlot { slot: "maren.whose", is_closed: true }
  expect parsed("<knife.they>") fails BadSlot { slot: "knife.they", is_closed: true }
  expect parsed("and <maren") fails BadSlot { slot: "maren", is_closed: false }
}

test "an object's user is the one person whom its sentence has named" {
  expect handling_in("<maren> cut it with <knife>, said <oda>.") == :used(who("maren"))
  expect handling_in("<oda> slept. <maren> wiped <maren.their> <knife>.") == :used(who("maren"))
  expect handling_in(`<oda> said, "Here." <maren.they> took <knife.taken>.`) == :taken(who("maren"))
  expect handling_in("<maren> and <oda> longed for <knife.mentioned>.") == :mentioned
}

test "a slot has to say who, if its sentence names several people or nobody" {
  start = each("<maren> cut <oda> free with", "<oda> slept. They cut it with")
  expect parsed("{start} <knife>.") fails BadSlot { slot: "knife", is_closed: true }
  expect parsed("{start} <knife.taken>.") fails BadSlot { slot: "knife.taken", is_closed: true }
  expect handling_in("{start} <knife by maren>.") == :used(who("maren"))
  expect handling_in("{start} <knife.taken by maren>.") == :taken(who("maren"))
}

test "a slot can't name a user that its sentence doesn't bear out" {
  slot = each("knife by oda", "knife by nobody", "knife.mentioned by maren", "oda by maren")
  expect parsed("<maren> cut it with <{slot}>.") fails BadSlot { slot, is_closed: true }
}

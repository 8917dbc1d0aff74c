import ./words

// The bridge that supplies these wants just after the bell's opening.
fn bridge_for(wants: [Need]) -> Text {
  trunk = Trunk { tale: :bell, last: 1 }
  bridge = draft(trunk, Branch { tale: :jug, first: 2 }, Casting(), wants) else return ""
  words.render(bridge.event.words, trunk.tale.story().setting)
}

test "a second finder is named" {
  expect bridge_for([:has(:maren, :rope), :has(:oda, :mirror)])
    == "Soon after, coiled behind a milestone, Maren found forty feet of good rope. And farther "
      + "on, at the bottom of a puddle, Oda found a mirror of polished copper."
}

import ./helpers { what, who, written }

test "an event needs whatever its words take for granted" {
  event = written(
    "A gift",
    needs: [:at(who("maren"), :road)],
    consequences: [],
    text: "<maren> met <pike.introduced>. <pike> had <knife.introduced> from <oda>.",
  )

  expect event.needs == [
    :at(who("maren"), :road),
    :stranger(who("pike")),
    :unseen(what("knife")),
    :known(who("oda")),
  ]
}

test "an event's words, needs and consequences all go to the new players" {
  var casting =
    Casting().with_player(:maren, :tobin)?.with_player(:pike, :bramble) else panic("both are free")
  expect casting.set_prop(:knife, :sickle)
  original = Event(
    "A gift",
    needs: [:at(:maren, :road), :has(:maren, :knife)],
    consequences: [:gets(:pike, :knife), :leaves(:maren)],
    text: "<maren> wiped <knife>, and gave <maren.their> friend <pike> <knife.taken by pike>.",
  )

  expect casting.recast(original) == Event(
    "A gift",
    needs: [:at(:tobin, :road), :has(:tobin, :sickle)],
    consequences: [:gets(:bramble, :sickle), :leaves(:tobin)],
    text: "<tobin> wiped <sickle>, and gave <tobin.their> friend <bramble> <sickle.taken by bramble>.",
  )
}

test "nobody is given a second role" {
  casting = Casting().with_player(:maren, :tobin) else panic("Tobin is free")
  expect casting.with_player(:pike, :tobin) is none
}

test "no object stands in for two" {
  var casting = Casting()
  expect casting.set_prop(:knife, :sickle)
  expect not casting.set_prop(each(Thing.rope, Thing.sickle), :sickle)
  expect casting.set_prop(:rope, :line)
  expect casting.props == Map.of_pairs([(:knife, :sickle), (:rope, :line)])
}

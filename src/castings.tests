import ./helpers { what, who, written }

test "an event's words, needs and consequences all go to the new players" {
  var casting = Casting()
      .with_player(who("maren"), who("tobin"))
      ?.with_player(who("pike"), who("bramble"))
    else panic("both are free")
  expect casting.set_prop(what("knife"), what("sickle"))
  original = written(
    "A gift",
    needs: [:at(who("maren"), :road), :has(who("maren"), what("knife"))],
    consequences: [:gets(who("pike"), what("knife")), :leaves(who("maren"))],
    text: "<maren> wiped <knife>, and gave <maren.their> friend <pike> <knife.taken by pike>.",
  )

  expect casting.recast(original) == written(
    "A gift",
    needs: [:at(who("tobin"), :road), :has(who("tobin"), what("sickle"))],
    consequences: [:gets(who("bramble"), what("sickle")), :leaves(who("tobin"))],
    text: "<tobin> wiped <sickle>, and gave <tobin.their> friend <bramble> <sickle.taken by bramble>.",
  )
}

test "nobody is given a second role" {
  casting = Casting().with_player(who("maren"), who("tobin")) else panic("Tobin is free")
  expect casting.with_player(who("pike"), who("tobin")) is none
}

test "no object stands in for two" {
  var casting = Casting()
  expect casting.set_prop(what("knife"), what("sickle"))
  expect not casting.set_prop(each(what("rope"), what("sickle")), what("sickle"))
  expect casting.set_prop(what("rope"), what("line"))
  expect casting.props
    == Map.of_pairs([(what("knife"), what("sickle")), (what("rope"), what("line"))])
}

import ./tales { Native, Tale }

// The bridge that supplies these wants just after the bell's opening.
fn bridge_for(wants: [Need]) -> Text {
  trunk = Trunk { tale: Native.bell.tale(), last: 1 }
  bridge =
    draft(trunk, Branch { tale: Native.jug.tale(), first: 2 }, Casting(), wants) else return ""
  words.render(bridge.event.words, trunk.tale.story().setting)
}

test "a second finder is named" {
  expect bridge_for([:has(:maren, :rope), :has(:oda, :mirror)])
    == "Soon after, coiled behind a milestone, Maren found forty feet of good rope. And farther "
      + "on, at the bottom of a puddle, Oda found a mirror of polished copper."
}

test "an excuse is told as it was written, even if it looks like a slot" {
  trunk = Trunk { tale: Native.bell.tale(), last: 2 }
  branch = Branch { tale: Tale { ..Native.jug.tale(), excuse: "thought 2 < <who>" }, first: 4 }
  casting = Casting().with_player(:suri, :maren) else panic("Maren is free")
  bridge = draft(trunk, branch, casting, [:at(:pike, :road)]) else panic("Pike is missing")
  expect words.render(bridge.event.words, trunk.tale.story().setting)
    == "On the way Maren fell in with a one-legged heron called Pike, who thought 2 < <who>."
}

type Finder = Person where it is :maren | :oda | :salt_king

test "a reader takes each object to be found by the one who wanted it" (
  finds: List<(Thing, Finder)>,
) {
  finders = Map.of_pairs(finds.filter(((thing, _)) => thing.kind is not :prize))
  text = bridge_for(finders.map((thing, finder) => Need.has(finder, thing)))
  for thing, finder in finders {
    (before, some(_)) = text.cut_text(thing.introduction) else panic("nobody finds {thing}")
    since_named = before.split_text(finder.known_as).list()[1..].last()
      else panic("{finder} isn't named in: {text}")
    expect not Person.all.any(other => since_named.contains(other.known_as))
  }
}

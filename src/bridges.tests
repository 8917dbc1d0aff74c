import ./tales { Native }
import ./things { Thing }
import ./words

// The bridge that supplies these wants just after the bell's opening.
fn bridge_for(wants: [Need]) -> Text {
  trunk = Trunk { tale: Native.bell.tale(), last: 1 }
  bridge =
    draft(trunk, Branch { tale: Native.jug.tale(), first: 2 }, Casting(), wants) else return ""
  words.render(bridge.event.words, trunk.tale.story().setting)
}

test "a second finder is named" {
  expect bridge_for([:has(:maren, :rope), :has(:oda, :mirror)])
    == "Soon after, coiled behind a milestone, Maren found forty feet of good rope. And farther "
      + "on, at the bottom of a puddle, Oda found a mirror of polished copper."
}

type Finder = Person where it is :maren | :oda | :salt_king

test "a reader takes each object to be found by the one who wanted it" (
  finds: List<(Thing, Finder)>,
) {
  finders = Map.of_pairs(finds.filter(((thing, _)) => thing.kind is not :prize))
  text = bridge_for(finders.map((thing, finder) => Need.has(finder, thing)))
  for thing, finder in finders {
    (before, some(_)) = text.cut_text(thing.introduction) else panic("nobody finds {thing}")
    since_named = before.split_text(finder.known_as).list()[1..].last()
      else panic("{finder} isn't named in: {text}")
    expect not Person.all.any(other => since_named.contains(other.known_as))
  }
}

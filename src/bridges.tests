import ./helpers { all_people, all_things, what, who }
import ./tales { Native, Tale }

// The words that supply these wants just after the bell's opening, whatever the branch wants.
fn supplying(wants: [Need]) -> Text {
  trunk = Trunk { tale: Native.bell.tale(), last: 1 }
  bridge =
    draft(trunk, Branch { tale: Native.jug.tale(), first: 2 }, Casting(), wants) else return ""
  words.render(bridge.event.words, trunk.tale.story().setting)
}

test "a second finder is named" {
  expect supplying([:has(who("maren"), what("rope")), :has(who("oda"), what("mirror"))])
    == "Soon after, coiled behind a milestone, Maren found forty feet of good rope. And after "
      + "that, at the bottom of a puddle, Oda found a mirror of polished copper."
}

test "an excuse is told as it was written, even if it looks like a slot" {
  trunk = Trunk { tale: Native.bell.tale(), last: 2 }
  branch = Branch { tale: Tale { ..Native.jug.tale(), excuse: "thought 2 < <who>" }, first: 4 }
  with_hero = Casting().with_player(who("suri"), who("maren")) else panic("Maren is free")
  casting = with_hero.with_player(who("ambrose"), who("pike")) else panic("Pike is free")
  bridge = draft(trunk, branch, casting, [:at(who("pike"), :road)]) else panic("Pike is missing")
  expect words.render(bridge.event.words, trunk.tale.story().setting)
    == "On the way Maren fell in with a one-legged heron called Pike, who thought 2 < <who>."
}

type Finder = maren | oda | salt_king
type ThingNumber = Int where 0 <= it < 18

test "a reader takes each object to be found by the one who wanted it" (
  finds: List<(ThingNumber, Finder)>,
) {
  pairs = finds.map(((number, finder)) => (all_things()[number], who(finder.name)))
  finders = Map.of_pairs(pairs.filter(((thing, _)) => not thing.is_prize()))
  text = supplying(finders.map((thing, finder) => Need.has(finder, thing)))
  for thing, finder in finders {
    (before, some(_)) = text.cut_text(thing.introduction) else panic("nobody finds {thing}")
    since_named = before.split_text(finder.known_as).list()[1..].last()
      else panic("{finder} isn't named in: {text}")
    expect not all_people().any(other => since_named.contains(other.known_as))
  }
}

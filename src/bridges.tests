// These tests read single bridges, in the order of what a bridge can do. sweeps.tests tries them
// all.
import ./helpers {
  all_people, all_things, bell, bridge_in, comb, combs_last_line, edited, egg, ember, grafted, jug,
  slate, spindle, what, who,
}
import ./tales { Native, Tale }

test "there's no bridge when nothing is missing" {
  expect bridge_in(grafted(bell, 1, slate, 2)) == "" and bridge_in(grafted(egg, 4, slate, 5)) == ""
}

test "a bridge moves people, brings in strangers and finds objects" {
  expect bridge_in(grafted(bell, 1, jug, 5))
    == "Maren set out along the salt road before anyone could give advice. On the way Maren fell "
      + "in with a one-legged heron called Pike, who had nothing to offer but conversation. Soon "
      + "after, at the bottom of a puddle, Maren found a mirror of polished copper."
}

test "a bridge brings in whoever and whatever the event left out would have, if they're missing" {
  expect bridge_in(grafted(jug, 1, bell, 2, left_out: 3))
    .contains("a very large toad called Ambrose")
  expect bridge_in(grafted(egg, 2, bell, 3, left_out: 4))
    == "Soon after, in the window of an empty house, Corin found a little horn lantern."
  expect bridge_in(grafted(slate, 2, bell, 3, left_out: 4))
    == "Soon after, stuck in a gatepost, Anselm found a knife worn thin as a willow leaf."
}

test "the rival steals the prize back, or someone else does if the rival is gone" {
  expect bridge_in(grafted(bell, 5, jug, 5))
    .starts_with("But that night the Salt King came creeping after")
  expect bridge_in(grafted(bell, 6, jug, 5))
    .starts_with("But Dame Whelk had thought about the tide bell")
}

test "a thief comes after the prize only if she isn't with it already" {
  expect not bridge_in(grafted(ember, 6, jug, 5)).contains("Widow Frost came creeping after")
  expect bridge_in(grafted(bell, 6, ember, 5))
    .starts_with("But Oda had thought about the tide bell for too long, and one night came")
}

test "a thief who is with the prize already just takes it" {
  expect bridge_in(grafted(ember, 6, jug, 5)).starts_with(
    "But that night Widow Frost had a change of heart, stole the ember pot back, and carried it "
      + "off to the White Hall."
  )
  expect bridge_in(grafted(jug, 5, spindle, 5)).starts_with(
    "But Ambrose had thought about the rain jug for too long, and one night made off with it to "
      + "the Glass Palace, where there was a vacancy."
  )
}

test "a companion who has no role says goodbye" {
  expect bridge_in(grafted(bell, 5, spindle, 6))
    == "Here Pike said goodbye, having come quite far enough."
}

// The comb's tale with these consequences in its fourth event, just after Wren wins the comb.
fn comb_won_then(consequences: Str) -> Text {
  comb.cut_text("event: Full sail").0
    + "event: Later\nneeds: wren has comb, dob at road, hush at lair\nthen: {consequences}\nSo.\n"
    + "event: The end\nAll was still."
}

test "a friend who has been away says goodbye, but has come far enough only beside the hero" {
  expect bridge_in(grafted(comb_won_then("dob at home"), 4, spindle, 6))
    .starts_with("Dob said goodbye to the whole business, and stayed put. Meanwhile")
  expect bridge_in(grafted(comb_won_then("dob at home, wren at home"), 4, spindle, 6))
    .starts_with("Here Dob said goodbye, having come quite far enough. Wren set out")
}

test "a friend who has never left home gets no goodbye" {
  file = edited(comb, [
    ("shears, dob at road", "shears, dob at home"),
    (
      "There <wren.they> met <dob.introduced>, who knew the way.",
      "<dob.introduced> stayed at home in bed.",
    ),
    ("needs: wren at road, dob at road", "needs: wren at road"),
    (`"No more noise at night," <dob> promised.`, ""),
  ])
  expect bridge_in(grafted(file, 3, spindle, 6))
    == "Meanwhile a midwife called Mother Wick came to stay in Millbrook, and heard so much about "
      + "Wren that she took to watching the road."
}

test "a journey is told by who goes, from where and to where" {
  expect bridge_in(grafted(spindle, 5, ember, 6))
    == "Mother Wick could not bear the waiting in Nodding, and caught up by a short cut."
  expect bridge_in(grafted(slate, 5, bell, 5, left_out: 6))
    == "Anselm and Monday slipped out of the Counting House, and went back down the old toll road "
      + "to think again."
  expect bridge_in(grafted(ember, 6, bell, 6))
    == "Widow Frost thought better of the whole thing, and went back to the White Hall. Jory "
      + "hurried off to Thornwick, to say that help was coming. Soon after, stuck in a gatepost, "
      + "Tobin found a knife worn thin as a willow leaf."
}

test "someone who is wanted by the wayside sits down there" {
  donor = edited(comb, [
    ("shears, dob at road", "shears, dob at wayside"),
    ("dob at road, hush", "dob at wayside, hush"),
    ("did promise", "did promise, dob at road"),
  ])
  expect bridge_in(grafted(bell, 3, donor, 3)) == "Pike sat down by the wayside."
}

test "a hero who has won the prize doesn't lose heart" {
  feast = "event: The feast\nneeds: wren at home, wren has comb\n<wren> showed <comb> to everyone."
  bridge = bridge_in(grafted(bell, 6, "{comb}{feast}", 5))
  expect bridge.contains("Gullhaven") and not bridge.contains("lost heart")
}

test "a hero loses heart only if the prize hasn't been won, or has been stolen again" {
  donor = edited(comb, [("tale: comb", "tale: other")])
    + "event: Home\nneeds: wren at home, dob at home\nAll was still."
  expect bridge_in(grafted(comb_won_then(each("", "dob has comb", "comb gone")), 4, donor, 5))
    == "Wren and Dob turned for home, and came at last to Millbrook."
  expect bridge_in(grafted(comb_won_then("hush has comb"), 4, donor, 5))
    == "Wren and Dob lost heart, and turned back to Millbrook."
}

test "the rival brings no word of help" {
  file = edited(comb, [
    ("did promise", "did promise, hush at home"),
    ("after promise", "hush at home"),
    (combs_last_line, "<hush> was burning the houses."),
  ])
  bridge = bridge_in(grafted(bell, 5, file, 4))
  expect bridge.starts_with("The Salt King") and bridge.contains("Gullhaven")
  expect not bridge.contains("help")
}

// Another tale like the comb's, whose sixth event needs people to be at these places.
fn comb_needing(places: Str) -> Text {
  edited(comb, [("tale: comb", "tale: other")])
    + "event: Away\nthen: {places}\n<wren>, <dob> and <hush> sighed.\n"
    + "event: Apart\nneeds: {places}\nAll was still."
}

test "nobody promises help to a home that the hero is carrying the prize away from" {
  donor = comb_needing("wren at road, dob at home")
  expect bridge_in(grafted(comb_won_then("wren at home"), 4, donor, 6))
    == "Wren set out along the chalk road before anyone could give advice. Dob made for Millbrook "
      + "by the shortest way."
}

test "nobody promises help who brings the prize, or whom the hero follows home" {
  plain = "Dob made for Millbrook by the shortest way."
  apart = comb_needing("wren at road, dob at home")
  expect bridge_in(grafted(comb_won_then("dob has comb"), 4, apart, 6)) == plain

  both_home = comb_needing("dob at home, wren at home")
  expect bridge_in(grafted(comb_won_then("wren at lair"), 4, both_home, 6))
    == "{plain} Wren turned for home, and came at last to Millbrook."
}

test "the rival doesn't catch up like a friend who couldn't bear the waiting" {
  donor = comb_needing("wren at road, dob at road, hush at road")
  expect bridge_in(grafted(comb_won_then("hush at home"), 4, donor, 6))
    == "Lord Hush took to the chalk road, and did not stop to explain."
}

test "a hero who hasn't left home falls in with nobody on the way" {
  bridge = bridge_in(grafted(jug, 1, bell, 2, left_out: 3))
  expect bridge.contains("a very large toad called Ambrose") and not bridge.contains("Suri")
  expect bridge_in(grafted(bell, 1, slate, 6)).starts_with(
    "Maren followed the salt road to its end, and walked straight into the Salt House. Behind "
      + "Maren came a one-legged heron called Pike"
  )
}

test "a stranger waits beside the road for a hero who is still at home" {
  expect bridge_in(grafted(spindle, 1, egg, 2, left_out: 3))
    == "Meanwhile a gray cat called Thimble was waiting beside the poppy road, in the hope of "
      + "company."
}

// The bell's first four events, and then this ending.
fn bell_ending_in(ending: Str) -> Text {
  "{bell.cut_text("event: The wager").0}event: The end\n{ending}"
}

test "a bridge introduces a guest who is only named, at the place where she stood in her own tale" {
  expect bridge_in(grafted(comb, 1, bell_ending_in("<maren> thought of <oda>."), 5))
    == "Meanwhile a fisherman's widow called Oda came to stay in Millbrook."

  on_the_road = bell_ending_in("needs: maren at road\n<maren> thought of <oda>.")
  expect bridge_in(grafted(comb, 1, on_the_road, 5)).ends_with(
    "Meanwhile a fisherman's widow called Oda came to stay in Millbrook, and heard so much "
      + "about Wren that she took to watching the road."
  )
}

test "a bridge introduces strangers to a branch that has no hero" {
  expect bridge_in(grafted(comb, 1, bell_ending_in("<oda> wrote to <whelk>."), 5))
    == "Meanwhile a fisherman's widow called Oda came to stay in Millbrook. Along the chalk road "
      + "came a retired pirate called Dame Whelk, who knew exactly how such things should be done."
}

test "a stranger whom the event left out moved is met where she's needed, or else where she began" {
  start =
    bell_ending_in("<oda> sighed.\nevent: Away\nthen: oda at lair\n<oda> left.\nevent: Later\n")
  expect bridge_in(grafted(comb, 1, "{start}needs: oda at lair\n<oda> sat.", 5, left_out: 6))
    .starts_with("To the Still House came a fisherman's widow called Oda,")
  expect bridge_in(grafted(comb, 1, "{start}<oda> sat.", 5, left_out: 6))
    == "Meanwhile a fisherman's widow called Oda came to stay in Millbrook."
}

test "a stranger whom the event left out introduced is met where it put him" {
  donor = edited(comb.cut_text("event: A quiet").0 + "event: The end\n<dob> sighed.", [
    ("event: Setting out", "event: A pause\nTime passed.\nevent: Setting out"),
  ])
  expect grafted(bell, 1, donor, 2, left_out: 3).story.paragraphs()[1..] == [
    "Along the salt road came a one-legged heron called Pike, who had nothing better to do.",
    "Time passed.",
    "Pike sighed.",
  ]
}

// The comb's tale with a fourth event at the lair, where Dob has got by these two steps.
fn comb_ending_at_lair(first: Str, second: Str) -> Text {
  edited(comb.cut_text("event: A quiet").0, [("shears, dob at road", "shears, {first}")])
    + "event: On\nthen: {second}\n<wren> and <dob> sighed.\n"
    + "event: In\nneeds: wren at lair, dob at lair\nAll was dark."
}

test "a stranger comes into the lair behind the hero only if his role wasn't there before her" {
  entry = "Maren followed the salt road to its end, and walked straight into the Salt House."
  together = comb_ending_at_lair("dob at road", "wren at lair, dob at lair")
  expect bridge_in(grafted(bell, 2, together, 4))
    == "{entry} Behind Maren came a one-legged heron called Pike, who had nothing better to do."

  start = each("dob at lair", "dob at lair, wren at lair", "dob at road, dob at lair")
  expect bridge_in(grafted(bell, 2, comb_ending_at_lair(start, "wren at lair"), 4))
    == "{entry} Now at the Salt House there was a one-legged heron called Pike."
}

test "a captive is met at the lair, and not behind the hero" {
  file = edited(comb, [
    ("shears, dob at road", "shears, dob at lair"),
    ("dob at road, hush", "dob at lair, hush"),
    ("did promise", "did promise, dob at road"),
    (`"No more noise at night," <dob> promised.`, "<dob> had been in chains there for a year."),
  ])
  bridge = bridge_in(grafted(bell, 2, file, 3)).cut('.').0
  expect bridge.contains("called Pike") and bridge.contains("the Salt House")
  expect not bridge.contains("Maren")
}

test "an excuse is told as it was written, even if it looks like a slot" {
  trunk = Trunk { tale: Native.bell.tale(), last: 2 }
  branch = Branch { tale: Tale { ..Native.jug.tale(), excuse: "thought 2 < <who>" }, first: 4 }
  with_hero = Casting().with_player(who("suri"), who("maren")) else panic("Maren is free")
  casting = with_hero.with_player(who("ambrose"), who("pike")) else panic("Pike is free")
  bridge =
    draft(trunk, branch, casting, [:at(who("pike"), :road)]).event else panic("Pike is missing")
  expect words.render(bridge.words, trunk.tale.story().setting)
    == "On the way Maren fell in with a one-legged heron called Pike, who thought 2 < <who>."
}

test "an excuse's own full stop doesn't make a bridge too long" {
  donor = edited(comb, [("the promise\n", "the promise\nexcuse: was bored. Very bored")])
  expect bridge_in(grafted(bell, 1, donor, 3)).ends_with(
    "called Pike, who was bored. Very bored. Soon after, stuck in a gatepost, Maren found a pair "
      + "of sheep shears."
  )
}

test "a kind with a capital is another kind" {
  expect bridge_in(grafted(bell, 3, edited(comb, [("| blade", "| Blade")]), 3))
    == "Soon after, under a hedge, Maren found a pair of sheep shears."
}

test "a stranger is introduced before finding anything, even an object of a new kind" {
  donor = edited(comb, [
    ("| blade", "| charm"),
    ("wren has shears, dob at road", "dob at road, dob has shears"),
    ("wren at road, dob at road, hush at lair, hush has comb, wren has", "hush has comb, dob has"),
    ("<wren> snipped", "<dob> snipped"),
    ("wren at road, dob at road, wren has comb", "wren has comb"),
  ])
  expect bridge_in(grafted(bell, 2, donor, 3))
    == "On the way Maren fell in with a one-legged heron called Pike, who had nothing better to "
      + "do. Soon after, under a hedge, Pike found a pair of sheep shears."
}

// The words that supply these wants just after the bell's opening, whatever the branch wants.
fn supplying(wants: [Need]) -> Text {
  trunk = Trunk { tale: Native.bell.tale(), last: 1 }
  bridge = draft(trunk, Branch { tale: Native.jug.tale(), first: 2 }, Casting(), wants).event
    else return ""
  words.render(bridge.words, trunk.tale.story().setting)
}

test "a second finder is named" {
  expect supplying([:has(who("maren"), what("rope")), :has(who("oda"), what("mirror"))])
    == "Soon after, coiled behind a milestone, Maren found forty feet of good rope. And after "
      + "that, at the bottom of a puddle, Oda found a mirror of polished copper."
}

type Finder = maren | oda | salt_king
type ThingNumber = Int where 0 <= it < 18

test "a reader takes each object to be found by the one who wanted it" (
  finds: List<(ThingNumber, Finder)>,
) {
  pairs = finds.map(((number, finder)) => (all_things()[number], who(finder.name)))
  finders = Map.of_pairs(pairs.filter(((thing, _)) => not thing.is_prize()))
  text = supplying(finders.map((thing, finder) => Need.has(finder, thing)))
  for thing, finder in finders {
    (before, some(_)) = text.cut_text(thing.introduction) else panic("nobody finds {thing}")
    since_named = before.split_text(finder.known_as).list()[1..].last()
      else panic("{finder} isn't named in: {text}")
    expect not all_people().any(other => since_named.contains(other.known_as))
  }
}

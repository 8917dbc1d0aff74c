import ./helpers { bell, comb, deed, edited, egg, ember, grafted, jug, slate, what, who }
import ./tales { Native }

test "an ending is retold with the trunk's people, prize, places and trouble" {
  told = grafted(bell, 5, egg, 6).story.paragraphs()
  expect told.size == 7 and told[..5] == Native.bell.tale().story().paragraphs()[..5]
  expect told[5].starts_with("That night Maren unwrapped the tide bell, only to see")
  expect told[6].contains("In Gullhaven, year after year, the boats lay on their sides in the mud")
}

test "a join that won't take is refused with the reason" {
  expect grafted(bell, 3, bell, 4) fails :same_tale
  expect grafted(bell, 4, ember, 4) fails :nobody_to_play(who("jory"))
  expect grafted(bell, 4, egg, 6) fails :missing(:has(who("maren"), what("tide_bell")))
  expect grafted(bell, 5, egg, 7) fails :missing(:after(deed("quarrel")))
  expect grafted(egg, 1, slate, 7) fails :missing(:after(deed("bargain")))
}

test "a branch that can't do without the event left out is refused with what that supplied" {
  expect grafted(jug, 3, bell, 4, left_out: 5) fails :missing(:has(who("suri"), what("rain_jug")))
  expect grafted(jug, 1, slate, each(2, 4), left_out: 5) fails :missing(:at(who("suri"), :lair))
  expect grafted(jug, 4, ember, 5, left_out: 6) fails :missing(:after(deed("invitation")))
}

test "nobody becomes the rival without stealing the prize" {
  expect grafted(jug, 5, bell, 6) fails :nobody_to_play(who("salt_king"))
}

test "a bridge is short" { expect grafted(ember, 2, bell, 5) fails :too_far(4) }

test "a join that would give two objects one name is refused with the name" {
  name = each("the knife", "THE Knife", "the tide bell")
  donor = edited(comb, [("blade | the shears", "charm | {name}")])
  expect grafted(bell, 3, donor, 3) fails :shared_name(name)
}

test "a name is shared only if both who bear it are in the story" {
  columns = each("blade | the knife", "charm | the lantern", "charm | Maren")
  donor = edited(comb, [("blade | the shears", columns), ("| Dob |", "| Oda |")])
  expect grafted(bell, 3, donor, 3) succeeds
}

test "a guest can't join a namesake, so another casting is used if there is one" {
  expect grafted(edited(comb, [("| Dob |", "| oda |")]), 2, bell, 5) fails :shared_name("Oda")

  two_friends = edited(comb, [
    ("| Dob |", "| Oda |"),
    ("deed:", "person: al | friend | he | Al | a mole\ndeed:"),
    ("were quiet.", "were quiet, and so did <al.introduced>."),
  ])
  expect grafted(two_friends, 1, bell, 2).casting.player(who("pike")).known_as == "Al"
}

import ./words
import ./tales { Tale }

fn grafted(tale: Tale, last: Int, donor: Tale, first: Int) -> Graft {
  graft(Trunk { tale, last }, Branch { tale: donor, first })
}

test "an ending is retold with the trunk's people, prize, places and trouble" {
  told = grafted(:bell, 5, :egg, 6).story.paragraphs()
  expect told.size == 7 and told[..5] == Tale.bell.story().paragraphs()[..5]
  expect told[5].starts_with("That night Maren unwrapped the tide bell, only to see")
  expect told[6].contains("In Gullhaven, year after year, the boats lay on their sides in the mud")
}

test "a join that won't take is refused with the reason" {
  expect grafted(:bell, 3, :bell, 4) fails :same_tale
  expect grafted(:bell, 4, :ember, 4) fails :nobody_to_play(:jory)
  expect grafted(:bell, 4, :egg, 6) fails :missing(:has(:maren, :tide_bell))
  expect grafted(:bell, 5, :egg, 7) fails :missing(:after(:quarrel))
}

fn bridge_of(tale: Tale, last: Int, donor: Tale, first: Int) -> Text {
  joined = grafted(tale, last, donor, first)
  words.render((joined.bridge else return "").words, joined.story.setting)
}

test "there's no bridge when nothing is missing" {
  expect bridge_of(:bell, 1, :slate, 2) == "" and bridge_of(:egg, 4, :slate, 5) == ""
}

test "a bridge moves people, brings in strangers and finds objects" {
  expect bridge_of(:bell, 1, :jug, 5)
    == "Maren set out along the salt road before anyone could give advice. On the way Maren fell "
      + "in with a one-legged heron called Pike, who had nothing to offer but conversation. Soon "
      + "after, at the bottom of a puddle, Maren found a mirror of polished copper."
}

test "a companion who has no role says goodbye" {
  expect bridge_of(:bell, 5, :spindle, 6) == "Here Pike said goodbye, having come quite far enough."
}

test "the rival steals the prize back, or someone else does if the rival is gone" {
  expect bridge_of(:bell, 5, :jug, 5)
    .starts_with("But that night the Salt King came creeping after")
  expect bridge_of(:bell, 6, :jug, 5).starts_with("But Dame Whelk had thought about the tide bell")
}

test "nobody becomes the rival without stealing the prize" {
  expect grafted(:jug, 5, :bell, 6) fails :nobody_to_play(:salt_king)
}

test "a bridge is short" { expect grafted(:ember, 2, :bell, 5) fails :too_far(4) }

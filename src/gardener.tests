import ./tales { Tale }

fn grafted(tale: Tale, last: Int, donor: Tale, first: Int) -> Graft {
  graft(Trunk { tale, last }, Branch { tale: donor, first })
}

test "an ending is retold with the trunk's people, prize, places and trouble" {
  told = grafted(:bell, 5, :egg, 6).story.paragraphs()
  expect told.size == 7 and told[..5] == Tale.bell.story().paragraphs()[..5]
  expect told[5].starts_with("That night Maren unwrapped the tide bell, only to see")
  expect told[6].contains("In Gullhaven, year after year, the boats lay on their sides in the mud")
}

test "a join that won't take is refused with the reason" {
  expect grafted(:bell, 3, :bell, 4) fails :same_tale
  expect grafted(:bell, 4, :ember, 4) fails :nobody_to_play(:jory)
  expect grafted(:bell, 4, :egg, 6) fails :missing(:has(:maren, :tide_bell))
  expect grafted(:bell, 5, :egg, 7) fails :missing(:after(:quarrel))
}

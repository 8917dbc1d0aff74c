import ./events { Consequence, Need }

// Says whether an event with these needs and words can follow these consequences.
fn follows(past: [Consequence], needs: [Need], text: Str = "") -> Bool {
  setting = Setting { home: "", road: "", lair: "", trouble: "", mending: "" }
  all = [Event("Before", [], past, ""), Event("After", needs, [], text)]
  Story.of(setting, all) is not none
}

test "a person is where they last moved to" {
  past: List<Consequence> = [:moves(:maren, :home), :moves(:maren, :road), :moves(:oda, :home)]
  expect follows(past, [:at(:maren, :road), :at(:oda, :home), :stranger(:pike)])
  expect not follows(past, [:at(:maren, :home)])
  expect not follows(past, [:known(:pike)])
  expect not follows(past, [], "<maren.introduced>")
}

test "someone who is gone can't be used, mentioned, introduced again or brought back" {
  past: List<Consequence> = [:moves(:pike, :road), :leaves(:pike), :moves(:pike, :road)]
  expect follows(past[..1], [:at(:pike, :road)], "<pike>")
  expect not follows(past, [:at(:pike, :road)])
  expect not follows(past, [], each("<pike>", "<pike.they>", "<pike.introduced>"))
}

test "an object can be used only by whoever got it last" {
  past: List<Consequence> = [:gets(:oda, :knife), :gets(:maren, :knife)]
  expect follows(past, [:has(:maren, :knife), :unseen(:lantern)], "<knife>")
  expect not follows(past, [:has(:oda, :knife)])
  expect not follows(past, [:has(:maren, :lantern)])
  expect not follows(past, [], each("<knife>", "<knife.introduced>"))
}

test "an object is lost when it's used up, or its holder is gone" {
  loss = each(Consequence.spends(:knife), Consequence.leaves(:maren))
  expect not follows(
    [:gets(:maren, :knife), loss],
    [each(Need.has(:maren, :knife), Need.unseen(:knife))],
  )
}

test "an event can look back only on what was done" {
  expect follows([:does(:bargain)], [:after(:bargain)])
  expect not follows([:does(:quarrel)], [:after(:bargain)])
}

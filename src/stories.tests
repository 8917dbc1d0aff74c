// Says whether such an event can follow these consequences. They're taken on trust, so that a
// refusal is always about the event itself.
fn follows(
  past: [Consequence],
  needs: [Need],
  text: Str = "",
  consequences: [Consequence] = [],
) -> Bool {
  is_possible([Event("Before", [], past, "")], Event("After", needs, consequences, text))
}

test "a person is where they last moved to" {
  past: List<Consequence> = [:moves(:maren, :home), :moves(:maren, :road), :moves(:oda, :home)]
  expect follows(past, [:at(:maren, :road), :at(:oda, :home), :stranger(:pike)])
  expect not follows(past, [:at(:maren, :home)])
  expect not follows(past, [:known(:pike)])
  expect not follows(past, [], "<maren.introduced>")
}

test "someone who is gone can't be used, mentioned, introduced again or brought back" {
  past: List<Consequence> = [:moves(:pike, :road), :leaves(:pike), :moves(:pike, :road)]
  expect follows(past[..1], [:at(:pike, :road)], "<pike>")
  expect not follows(past, [:at(:pike, :road)])
  expect not follows(past, [], each("<pike>", "<pike.they>", "<pike.introduced>"))
}

test "an object can be used only by whoever got it last" {
  past: List<Consequence> = [:gets(:oda, :knife), :gets(:maren, :knife)]
  expect follows(past, [:has(:maren, :knife), :unseen(:lantern)], "<knife by maren>")
  expect not follows(past, [:has(:oda, :knife)])
  expect not follows(past, [:has(:maren, :lantern)])
  expect not follows(past, [], each("<knife by maren>", "<knife.mentioned>", "<knife.introduced>"))
}

test "an object is lost when it's used up, or its holder is gone" {
  loss = each(Consequence.spends(:knife), Consequence.leaves(:maren))
  expect not follows(
    [:gets(:maren, :knife), loss],
    [each(Need.has(:maren, :knife), Need.unseen(:knife))],
  )
}

test "an event can look back only on what was done" {
  expect follows([:does(:bargain)], [:after(:bargain)])
  expect not follows([:does(:quarrel)], [:after(:bargain)])
}

// Maren and Oda are at home, and Oda has the knife. Pike has left, and taken the rope.
const at_home: List<Consequence> = [
  :moves(:maren, :home),
  :moves(:oda, :home),
  :moves(:pike, :home),
  :gets(:oda, :knife),
  :gets(:pike, :rope),
  :leaves(:pike),
]

fn can_end_with(consequences: [Consequence]) -> Bool {
  needs: List<Need> = [:known(:maren), :has(:oda, :knife), :stranger(:whelk), :unseen(:loaf)]
  follows(at_home, needs, consequences: consequences)
}

test "an object goes only to someone who has appeared, and isn't gone" {
  expect can_end_with([:gets(:maren, :knife), :leaves(:maren)])
  expect can_end_with([:moves(:whelk, :home), :gets(:whelk, :knife)])
  expect not can_end_with([:gets(:pike, :knife)])
  expect not can_end_with([:gets(:whelk, :knife)])
  expect not can_end_with([:leaves(:maren), :gets(:maren, :knife)])
}

test "an object is used up only while someone has it" {
  expect can_end_with([:spends(:knife), :gets(:maren, :loaf), :spends(:loaf)])
  expect not can_end_with([:spends(each(Thing.loaf, Thing.rope))])
  expect not can_end_with([:spends(:knife), :spends(:knife)])
  expect not can_end_with([:leaves(:oda), :spends(:knife)])
}

test "nobody gets an object that's used up, or has gone with its holder" {
  expect can_end_with([:gets(:maren, :knife), :leaves(:oda)])
  expect not can_end_with([:gets(:maren, :rope)])
  expect not can_end_with([:leaves(:oda), :gets(:maren, :knife)])
  expect not can_end_with([:spends(:knife), :gets(:maren, :knife)])
}

test "nobody moves or leaves once they're gone, or leaves before they've appeared" {
  expect can_end_with([:moves(:oda, :road), :leaves(:oda)])
  expect not can_end_with([:moves(:pike, :road)])
  expect not can_end_with([:leaves(:oda), each(Consequence.moves(:oda, :road), :leaves(:oda))])
  expect not can_end_with([:leaves(:whelk)])
}

test "an event changes only the people and objects that its needs list" {
  step = each(Consequence.moves(:oda, :road), :leaves(:oda), :gets(:maren, :knife), :spends(:knife))
  expect follows(at_home, [:known(:maren), :has(:oda, :knife)], consequences: [step])
  expect not follows(at_home, [:known(:maren)], consequences: [step])
}

fn can_say(text: Str, consequences: [Consequence] = []) -> Bool {
  follows(at_home, [:has(:oda, :knife)], text, consequences)
}

test "only an object's holder uses it, though anyone may speak of it" {
  expect can_say("<oda> cut it with <knife>.")
  expect can_say("<maren> asked for <knife.mentioned>.")
  expect not can_say("<maren> cut it with <knife>.")
  expect not can_say("<maren> cut <oda> free with <knife by maren>.")
  expect not can_say("It was cut with <knife by pike>.")
}

test "an object's user changes where the words say that it's taken" {
  handover: List<Consequence> = [:gets(:maren, :knife)]
  expect can_say("<oda> wiped <knife>. <maren> took <knife.taken>, and used <knife>.", handover)
  expect not can_say("<maren> used <knife>, and then took <knife.taken>.", handover)
  expect not can_say("<maren> took <knife.taken>. <oda> used <knife>.", handover)
  expect not can_say("<maren> took <knife.taken>, and used <knife>.")
}

test "the words and the consequences leave an object with the same person" {
  there_and_back: List<Consequence> = [:gets(:maren, :knife), :gets(:oda, :knife)]
  expect can_say("<maren> took <knife.taken>. <oda> snatched <knife.taken>.", there_and_back)
  expect not can_say("<oda> took <knife.taken>. <maren> snatched <knife.taken>.", there_and_back)
  expect not can_say("<maren> took <knife.taken>, and kept it.", there_and_back)
}

test "an object that's new to the story has to be taken before it's used" {
  finding: List<Consequence> = [:gets(:maren, :loaf)]
  expect can_say("There lay <loaf.introduced>. <maren> ate <loaf.taken>.", finding)
  expect not can_say("There lay <loaf.introduced>. <maren> ate <loaf>.", finding)
  expect not follows(at_home, [:unseen(:loaf)], "<maren> ate <loaf>.")
}

test "an object that nobody has can't be spoken of, or taken out of thin air" {
  finding: List<Consequence> = [:gets(:maren, :loaf)]
  expect can_say("<maren> found <loaf.introduced>. <oda> eyed <loaf.mentioned>.", finding)
  expect not follows(at_home, [:unseen(:loaf)], "<maren> ate <loaf.taken>.", finding)
  expect not follows(at_home, [:unseen(:loaf)], "<oda> eyed <loaf.mentioned>.")
  expect not can_say("<maren> ate <loaf.taken>. There lay <loaf.introduced>.", finding)
  expect not can_say("<maren> cut it with <sickle.introduced>.")
}

test "a story is refused if any of its events is, even the last" {
  setting = Setting { home: "", road: "", lair: "", trouble: "", mending: "" }
  arrival = Event("Arrival", [], [:moves(:oda, :home)], "<oda.introduced> came.")
  gift = Event("Gift", [:unseen(:loaf)], [:gets(:oda, :loaf)], "<oda> was lucky.")
  meal = Event("Meal", [:unseen(:loaf)], [:spends(:loaf)], "<oda> was hungry.")
  expect Story.of(setting, [arrival, gift]) is not none
  expect Story.of(setting, [gift, arrival]) is none
  expect Story.of(setting, [arrival, meal]) is none
}

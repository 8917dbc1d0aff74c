import ./helpers { deed, what, who, written }
import ./people { Character }

// Says whether such an event can follow these consequences. They're taken on trust, so that a
// refusal is always about the event itself.
fn follows(
  past: [Consequence],
  needs: [Need],
  text: Str = "",
  consequences: [Consequence] = [],
) -> Bool {
  is_possible([written("Before", [], past, "")], written("After", needs, consequences, text))
}

test "a person is where they last moved to" {
  past: List<Consequence> = [
    :moves(who("maren"), :home),
    :moves(who("maren"), :road),
    :moves(who("oda"), :home),
  ]
  expect follows(past, [:at(who("maren"), :road), :at(who("oda"), :home), :stranger(who("pike"))])
  expect not follows(past, [:at(who("maren"), :home)])
  expect not follows(past, [:known(who("pike"))])
  expect not follows(past, [], "<maren.introduced>")
}

test "someone who is gone can't be used, mentioned, introduced again or brought back" {
  past: List<Consequence> = [
    :moves(who("pike"), :road),
    :leaves(who("pike")),
    :moves(who("pike"), :road),
  ]
  expect follows(past[..1], [:at(who("pike"), :road)], "<pike>")
  expect not follows(past, [:at(who("pike"), :road)])
  expect not follows(past, [], each("<pike>", "<pike.they>", "<pike.introduced>"))
}

test "an object can be used only by whoever got it last" {
  past: List<Consequence> = [:gets(who("oda"), what("knife")), :gets(who("maren"), what("knife"))]
  expect follows(
    past,
    [:has(who("maren"), what("knife")), :unseen(what("lantern"))],
    "<knife by maren>",
  )
  expect not follows(past, [:has(who("oda"), what("knife"))])
  expect not follows(past, [:has(who("maren"), what("lantern"))])
  expect not follows(past, [], each("<knife by maren>", "<knife.mentioned>", "<knife.introduced>"))
}

test "an object is lost when it's used up, or its holder is gone" {
  loss = each(Consequence.spends(what("knife")), Consequence.leaves(who("maren")))
  expect not follows(
    [:gets(who("maren"), what("knife")), loss],
    [each(Need.has(who("maren"), what("knife")), Need.unseen(what("knife")))],
  )
}

test "an event can look back only on what was done" {
  expect follows([:does(deed("bargain"))], [:after(deed("bargain"))])
  expect not follows([:does(deed("quarrel"))], [:after(deed("bargain"))])
}

// Maren and Oda are at home, and Oda has the knife. Pike has left, and taken the rope.
fn at_home() -> List<Consequence> {
  [
    :moves(who("maren"), :home),
    :moves(who("oda"), :home),
    :moves(who("pike"), :home),
    :gets(who("oda"), what("knife")),
    :gets(who("pike"), what("rope")),
    :leaves(who("pike")),
  ]
}

fn can_end_with(consequences: [Consequence]) -> Bool {
  needs: List<Need> = [
    :known(who("maren")),
    :has(who("oda"), what("knife")),
    :stranger(who("whelk")),
    :unseen(what("loaf")),
  ]
  follows(at_home(), needs, consequences: consequences)
}

test "an object goes only to someone who has appeared, and isn't gone" {
  expect can_end_with([:gets(who("maren"), what("knife")), :leaves(who("maren"))])
  expect can_end_with([:moves(who("whelk"), :home), :gets(who("whelk"), what("knife"))])
  expect not can_end_with([:gets(who("pike"), what("knife"))])
  expect not can_end_with([:gets(who("whelk"), what("knife"))])
  expect not can_end_with([:leaves(who("maren")), :gets(who("maren"), what("knife"))])
}

test "an object is used up only while someone has it" {
  expect can_end_with([
    :spends(what("knife")),
    :gets(who("maren"), what("loaf")),
    :spends(what("loaf")),
  ])
  expect not can_end_with([:spends(each(what("loaf"), what("rope")))])
  expect not can_end_with([:spends(what("knife")), :spends(what("knife"))])
  expect not can_end_with([:leaves(who("oda")), :spends(what("knife"))])
}

test "nobody gets an object that's used up, or has gone with its holder" {
  expect can_end_with([:gets(who("maren"), what("knife")), :leaves(who("oda"))])
  expect not can_end_with([:gets(who("maren"), what("rope"))])
  expect not can_end_with([:leaves(who("oda")), :gets(who("maren"), what("knife"))])
  expect not can_end_with([:spends(what("knife")), :gets(who("maren"), what("knife"))])
}

test "nobody moves or leaves once they're gone, or leaves before they've appeared" {
  expect can_end_with([:moves(who("oda"), :road), :leaves(who("oda"))])
  expect not can_end_with([:moves(who("pike"), :road)])
  expect not can_end_with([
    :leaves(who("oda")),
    each(Consequence.moves(who("oda"), :road), :leaves(who("oda"))),
  ])
  expect not can_end_with([:leaves(who("whelk"))])
}

test "an event changes only the people and objects that its needs list" {
  step = each(
    Consequence.moves(who("oda"), :road),
    :leaves(who("oda")),
    :gets(who("maren"), what("knife")),
    :spends(what("knife")),
  )
  expect follows(at_home(), [:known(who("maren")), :has(who("oda"), what("knife"))], consequences: [
    step,
  ])
  expect not follows(at_home(), [:known(who("maren"))], consequences: [step])
}

fn can_say(text: Str, consequences: [Consequence] = []) -> Bool {
  follows(at_home(), [:has(who("oda"), what("knife"))], text, consequences)
}

test "only an object's holder uses it, though anyone may speak of it" {
  expect can_say("<oda> cut it with <knife>.")
  expect can_say("<maren> asked for <knife.mentioned>.")
  expect not can_say("<maren> cut it with <knife>.")
  expect not can_say("<maren> cut <oda> free with <knife by maren>.")
  expect not can_say("It was cut with <knife by pike>.")
}

test "an object's user changes where the words say that it's taken" {
  handover: List<Consequence> = [:gets(who("maren"), what("knife"))]
  expect can_say("<oda> wiped <knife>. <maren> took <knife.taken>, and used <knife>.", handover)
  expect not can_say("<maren> used <knife>, and then took <knife.taken>.", handover)
  expect not can_say("<maren> took <knife.taken>. <oda> used <knife>.", handover)
  expect not can_say("<maren> took <knife.taken>, and used <knife>.")
}

test "the words and the consequences leave an object with the same person" {
  there_and_back: List<Consequence> = [
    :gets(who("maren"), what("knife")),
    :gets(who("oda"), what("knife")),
  ]
  expect can_say("<maren> took <knife.taken>. <oda> snatched <knife.taken>.", there_and_back)
  expect not can_say("<oda> took <knife.taken>. <maren> snatched <knife.taken>.", there_and_back)
  expect not can_say("<maren> took <knife.taken>, and kept it.", there_and_back)
}

test "an object that's new to the story has to be taken before it's used" {
  finding: List<Consequence> = [:gets(who("maren"), what("loaf"))]
  expect can_say("There lay <loaf.introduced>. <maren> ate <loaf.taken>.", finding)
  expect not can_say("There lay <loaf.introduced>. <maren> ate <loaf>.", finding)
  expect not follows(at_home(), [:unseen(what("loaf"))], "<maren> ate <loaf>.")
}

test "an object that nobody has can't be spoken of, or taken out of thin air" {
  finding: List<Consequence> = [:gets(who("maren"), what("loaf"))]
  expect can_say("<maren> found <loaf.introduced>. <oda> eyed <loaf.mentioned>.", finding)
  expect not follows(at_home(), [:unseen(what("loaf"))], "<maren> ate <loaf.taken>.", finding)
  expect not follows(at_home(), [:unseen(what("loaf"))], "<oda> eyed <loaf.mentioned>.")
  expect not can_say("<maren> ate <loaf.taken>. There lay <loaf.introduced>.", finding)
  expect not can_say("<maren> cut it with <sickle.introduced>.")
}

test "a story is refused if any of its events is, even the last" {
  setting = Setting { home: "", road: "", lair: "", trouble: "", mending: "" }
  arrival = written("Arrival", [], [:moves(who("oda"), :home)], "<oda.introduced> came.")
  gift =
    written("Gift", [:unseen(what("loaf"))], [:gets(who("oda"), what("loaf"))], "<oda> was lucky.")
  meal = written("Meal", [:unseen(what("loaf"))], [:spends(what("loaf"))], "<oda> was hungry.")
  expect Story.of(setting, [arrival, gift]) is not none
  expect Story.of(setting, [gift, arrival]) is none
  expect Story.of(setting, [arrival, meal]) is none
}

test "a story is refused if two of its people have one name" {
  setting = Setting { home: "", road: "", lair: "", trouble: "", mending: "" }
  name = each("Oda", "ODA", "Odo")
  other = Frozen.of(Character { ..who("pike").value, known_as: name })
  arrivals = [who("oda"), other].map(person => {
    Event.of("Arrival", [], [:moves(person, :home)], [:person(person, :introduced)])
  })

  expect (Story.of(setting, arrivals) is not none) == (name == "Odo")
}

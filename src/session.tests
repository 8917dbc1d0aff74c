import ./helpers {
  after_planting, ask, comb, edited, last_answer, paragraphs_in, unwrapped, unwrapped_answer,
}
import ./tales { Native }

test "a graft is reported with its casting and its bridge" {
  expect last_answer(["cut spindle 4", "graft jug 5"]) == """
    The join takes.
      Ilse plays Suri, the hero.
      Grebe plays Ambrose, the friend.
      Doctor Tock plays the Duchess of Dust, the rival.
      Mother Wick plays Uncle Bashir, the elder.
      The sleep spindle will stand in for the rain jug.
    The gardener adds a bridge:
      Grebe could not stop wondering how it would all end, and came hurrying
      after. Soon after, at the bottom of a puddle, Ilse found a mirror of
      polished copper.
    To read the whole story, type: read 1

    """
}

table Attempt | cut: Str  | graft: Str          | reason: Str {
  same_tale   | "bell 3"  | "bell 5"            | "The branch has to come from another tale."
  gone        | "jug 5"   | "bell 6"            | "Nobody is free to play the Salt King, the rival. The Duchess of Dust is gone."
  met         | "bell 4"  | "egg 4"             | "Nobody is free to play Osk, the wayfarer. Dame Whelk has been met already."
  met_friend  | "bell 3"  | "ember 3"           | "Nobody is free to play Bramble, the friend. Pike has been met already."
  no_prize    | "bell 4"  | "egg 6"             | "The branch assumes that Maren has the tide bell, and no bridge can do so much."
  too_far     | "ember 2" | "bell 5"            | "Too much is missing. The bridge would run to 4 sentences, and 3 is all that it can bear."
  gap         | "bell 3"  | "slate 4 without 5" | "The branch assumes that Maren is at the Salt House, and no bridge can do so much."
}

test "a refusal gives its reason, and grows nothing" {
  attempt = each(Attempt.all)
  lines = ["cut {attempt.cut}", "graft {attempt.graft}"]
  expect last_answer([lines[0], lines[1]])
    == pages.paragraph("The join won't take. {attempt.reason}")
  expect last_answer([lines[0], lines[1], "read 1"]) == "There's no graft 1.\n"
}

test "of two reasons, a refusal gives what's missing, then a shared name, then a long bridge" {
  expect after_planting(comb, ["cut comb 1", "graft bell 5"])
    .contains("The bridge would run to 5 sentences")

  namesake = edited(comb, [("Dob", "Oda")])
  expect after_planting(namesake, ["cut comb 1", "graft bell 5"])
    .contains("The story would have two called Oda")
  expect after_planting(namesake, ["cut comb 1", "graft bell 7"])
    .contains("The branch assumes that Wren has the wind comb")
}

test "a branch isn't grafted twice at one cut" {
  expect last_answer(["cut bell 3", "graft jug 4", "graft jug 4"])
    == "That branch already grows here, as graft 1.\n"
}

test "numbers that are out of range get advice" {
  odd = each("0", "-1", "8", "three", "-9223372036854775808", "99999999999999999999")
  expect last_answer(["cut bell {odd}"]) == "That tale can be cut after any event from 1 to 6.\n"
  expect last_answer(["cut bell 3", "graft jug {odd}"])
    == "A branch of that tale can begin at any event from 2 to 7.\n"
  expect last_answer(["read {odd}"]).contains("no graft") or odd.to_int() is none
}

test "half a command gets an example" {
  expect last_answer([each("cut", "cut bell", "cut bell 3 4")])
    == "Name a tale and an event, as in: cut bell 3\n"
  expect last_answer(["cut bell 3", each("graft", "graft jug", "graft jug 4 5")])
    == "Name a tale and an event, as in: graft jug 4\n"
}

test "a graft needs a cut, which a mistaken cut leaves open" {
  expect last_answer(["graft jug 4"]) == "Cut a tale first, as in: cut bell 3\n"
  expect last_answer(["cut bell 3", "cut egg 7", "graft jug 4", "read 1"])
    .starts_with(Native.bell.tale().title)
}

type Number = Int where 1 <= it <= 7

test "whatever is grafted later, every tale and graft reads as it did" (
  attempts: List<(Native, Number, Native, Number, Number?)>,
) {
  set_time_limit(120s)
  var visit = Session(), readings = Map<Text, Text?>()
  for tale in Native.all {
    readings["read {tale.name}"] = visit.answer("read {tale.name}")
  }

  for (tale, last, donor, first, left_out) in attempts {
    _ = visit.answer("cut {tale.name} {last}")
    without = if left_out is some(number) { " without {number}" } else { "" }
    _ = visit.answer("graft {donor.name} {first}{without}")
    for command, reading in readings { expect visit.answer(command) == reading }

    newest = "read {visit.orchard.grafts.size}"
    readings[newest] = visit.answer(newest)
  }
}

test "a cut shows how things stand, and what would take" {
  expect last_answer(["cut spindle 4"]) == """
    You cut The Town That Could Not Sleep after event 4, "The black river".
      Mother Wick is in Nodding.
      Doctor Tock is at the Clock Tower, with the sleep spindle.
      Ilse is on the poppy road, with the whistle and the fishing line.
      Thimble is gone.
      Grebe is by the wayside.
    These branches would take. A star means that no bridge is needed.
      graft bell     5
      graft ember    5
      graft slate    5 or 6
      graft jug      5
      graft egg      5

    """
  expect last_answer(["cut bell 1"]).contains("graft jug      2* or 3 or 4 or 5\n")
}

test "the pages say so when there's nothing to list" {
  file = edited(comb.cut_text("event: Full sail").0, [("did promise", "did promise, comb gone")])
    + "event: Calm\nAll was still."
  expect after_planting(file, ["events comb"]).ends_with("Calm needs: nothing then: nothing")
  expect after_planting(file, ["cut comb 3"]).ends_with("No branch would take here.")
}

test "someone who was introduced without a place has been met" {
  file = edited(comb, [
    ("deed:", "person: al | elder | he | Al | a mole\ndeed:"),
    ("to grind.", "to grind for <al.introduced>."),
  ])
  expect after_planting(file, ["cut comb 1"]).contains("Al has been met, but has no place.")
  expect after_planting(file, ["cut comb 1", "graft bell 5"])
    .ends_with("Nobody is free to play Oda, the elder. Al has been met already.")
}

test "an object of a new kind is found under a hedge, unless its name is taken" {
  charm = edited(comb, [("| blade", "| charm")])
  expect after_planting(charm, ["cut bell 3", "graft comb 3"])
    .contains("bridge: Soon after, under a hedge, Maren found a pair of sheep shears. To read")

  namesake = edited(charm, [("| the shears", "| the knife")])
  expect after_planting(namesake).starts_with("Planted comb")
  expect not after_planting(namesake, ["cut bell 3"]).contains("comb")
  expect after_planting(namesake, ["cut bell 3", "graft comb 3"])
    == "The join won't take. The story would have two called the knife, and no way to tell them apart."
}

test "a tale's events are shown with their needs and consequences" {
  expect last_answer(["events ember"]).contains("""
    2  Last words
       needs: Tobin is in Thornwick; Gaffer Ash is in Thornwick; the loaf hasn't
              appeared yet
       then:  Tobin has the loaf; Gaffer Ash is gone; Tobin is on the drovers'
              track
    """)
}

test "the orchard shows five endings on one opening" {
  expect last_answer(["orchard"]) == "Nothing has been grafted yet.\n"
  grafts = ["graft ember 4", "graft spindle 4", "graft slate 6", "graft jug 4", "graft egg 5"]
  expect last_answer(["cut bell 3"] + grafts + ["orchard"]) == """
    The Bell That Called the Tide
      1 The tide is stolen
      2 A parting gift
      3 The snare
      |\\__ [1] A chair in every kitchen (a bridge, then ember from event 4)
      |\\__ [2] A step at the gate (a bridge, then spindle from event 4)
      |\\__ [3] An open window (a bridge, then slate from event 6)
      |\\__ [4] The breaking (jug from event 4)
      |\\__ [5] The new keeper (a bridge, then egg from event 5)
      4 A long story
      5 The wager
      6 The rope bridge
      7 A hero's welcome

    """
}

table closing_words(donor: Native) -> Str {
  :bell    => "was hardly in it at all."
  :ember   => "for old times' sake."
  :spindle => "it is time they were in bed."
  :slate   => "are prepared to wait."
  :jug     => "idea."
  :egg     => "the tale is only beginning."
}

test "one opening bears five endings at once, and each is read from its start to its end" {
  tale = each(Native.all)
  donors = Native.all.filter(donor => donor != tale)
  var visit = Session()
  _ = visit.answer("cut {tale.name} 1")
  for donor in donors { _ = visit.answer("graft {donor.name} 2") }

  expect donors.size == 5
  for i, donor in donors {
    page = unwrapped(ask(edit visit, "read {i + 1}"))
    expect page.contains("= {tale.tale().story().paragraphs()[0]} ")
    expect page.ends_with(closing_words(donor))
  }
}

test "a graft that leaves an event out is cast, bridged and told without it" {
  lines = ["cut jug 4", "graft bell 5 without 6"]
  expect last_answer(lines) == """
    The join takes.
      Suri plays Maren, the hero.
      Ambrose plays Pike, the friend.
      The Duchess of Dust plays the Salt King, the rival.
      Uncle Bashir plays Oda, the elder.
      The rain jug will stand in for the tide bell.
    The gardener adds a bridge:
      Soon after, in the window of an empty house, Suri found a little horn
      lantern.
    To read the whole story, type: read 1

    """

  story = last_answer(lines + ["read 1"])
  paragraphs = paragraphs_in(story)
  expect paragraphs[1..].size == 7
  expect paragraphs[6].ends_with("still searching the corners for a gap.")
  expect paragraphs[7].starts_with("When Suri brought the rain jug into Sallow Wells")
  expect not story.contains("knife") and not story.contains("gorge")
}

test "a graft that leaves an event out grows beside the whole branch, but only once" {
  lines = ["cut jug 4", "graft bell 5 without 6", "graft bell 5"]
  expect unwrapped_answer(lines)
    .ends_with("found a knife worn thin as a willow leaf. To read the whole story, type: read 2")
  expect last_answer(lines + ["read 2"]).count("\n\n") == 8
  expect last_answer(lines + ["GRAFT bell 5  Without 6"])
    == "That branch already grows here, as graft 1.\n"
  expect last_answer(lines + ["orchard"]).contains("""
      |\\__ [1] A hero's welcome (a bridge, then bell from event 5, without 6)
      |\\__ [2] A hero's welcome (a bridge, then bell from event 5)
    """)
}

test "grafts differ if they begin elsewhere, or leave out another event" {
  other = each("graft bell 2 without 4", "graft bell 3 without 6")
  expect last_answer(["cut jug 1", "graft bell 2 without 6", other]).ends_with("type: read 2\n")
}

test "leaving an event out can shorten a bridge enough for the join to take" {
  report = unwrapped_answer(["cut ember 2", "graft bell 5", "graft bell 5 without 6"])
  expect report.contains("Jory plays Oda, the elder.")
  expect report.ends_with(
    "bridge: On the way Tobin fell in with a nanny goat called Bramble, who knew exactly how such "
      + "things should be done. Meanwhile a tinker called Jory came to stay in Thornwick, and "
      + "heard so much about Tobin that he took to watching the road. Soon after, in the window of "
      + "an empty house, Tobin found a little horn lantern. To read the whole story, type: read 1"
  )
}

test "leaving an event out can do away with the bridge" {
  expect last_answer(["cut slate 4", "graft bell 5 without 6"]).contains(
    "\n  The candle will stand in for the lantern.\nNothing is missing, so it needs no bridge.\n"
  )
}

test "an event that can't be left out gets advice, and nothing grows" {
  only_six = "That branch can leave out only event 6.\n"
  too_short = "That branch has no event between its first and its last to leave out.\n"
  example = "Name one event to leave out, as in: graft bell 5 without 6\n"
  (rest, advice) = each(
    ("5 without 5", only_six),
    ("5 without 7", only_six),
    ("5 without 3", only_six),
    ("5 without six", only_six),
    ("5 without -9223372036854775808", only_six),
    ("5 without 99999999999999999999", only_six),
    ("6 without 6", too_short),
    ("7 without 8", too_short),
    ("5 without", example),
    ("5 without 6 6", example),
    ("2 without 7", "That branch can leave out any event from 3 to 6.\n"),
    ("1 without 6", "A branch of that tale can begin at any event from 2 to 7.\n"),
    ("5 with 6", "Name a tale and an event, as in: graft jug 4\n"),
  )
  command = "graft bell {rest}"
  expect last_answer(["cut jug 4", command]) == advice
  expect last_answer(["cut jug 4", command, "orchard"]) == "Nothing has been grafted yet.\n"
}

test "help tells how to leave an event out" {
  expect last_answer(["help"]).contains("graft TALE N without M")
}

test "the hero doesn't come alone when the drowning is left out" {
  story = unwrapped_answer(["cut bell 2", "graft spindle 3 without 4", "read 1"])
  expect story.contains("Maren came at last to the Salt House") and not story.contains("alone")
  expect last_answer(["read spindle"]).contains("\n5  Ilse came at last to the Clock Tower")
}

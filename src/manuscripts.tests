import ./helpers { after_planting, bell, comb, combs_last_line, edited, fault_with, tale_in }
import ./sentences

test "blank lines, comments, extra spaces and Windows line ends are harmless" {
  expect tale_in(edited(bell, [("\n", each("\r\n", "\n\n# event: No\n", " \n\t"))]))
    == tale_in(bell)
  expect tale_in("\u{feff}{bell}") == tale_in(bell.trim())
}

test "a line of words that begins with # is dropped" {
  file = edited(comb, [(combs_last_line, "#1 in the town was <dob>.")])
  expect after_planting(file, ["read comb"]).ends_with("every sail turned.")
}

test "a fault is blamed on its line, or on the first if something is missing" {
  expect fault_with(bell, [("home: Gullhaven", "")]) == "1: The home: line is missing."
  expect fault_with(bell, [("home: Gullhaven", "home:")]) == "3: The home: line is empty."
  expect fault_with(bell, [("lair: the", "home: the")]) == "5: There's a home: line already."
  expect fault_with(bell, [("lair: the", "den: the")]).starts_with("5: Before the first event")
}

test "of two faults, a repeated line comes before a faulty declaration" {
  file = edited(comb, [("| hero", "| heroine"), ("the promise\n", "the promise\nhome: Elsewhere")])
  expect after_planting(file) == "comb.tale:14: There's a home: line already."
}

test "of two faults, a faulty declaration comes before a name in the heading" {
  file = edited(comb, [
    ("the wind got up and every sail turned", "Dob danced"),
    (" | a pair of sheep shears", ""),
  ])
  expect after_planting(file).starts_with("comb.tale:12: Write an object as")
}

test "of two faults, a name in an event's words comes before an unmet need" {
  file = edited(comb, [
    ("wren at road, dob at road, wren has comb", "wren at lair, dob at road, wren has comb"),
    (combs_last_line, "Dob saw to it."),
  ])
  expect after_planting(file).starts_with("comb.tale:33: The words spell out Dob")
}

test "a declaration has all its columns, and a key of its own" {
  expect fault_with(bell, [(" | a net-mender", "")]).starts_with("9: Write a person as")
  expect fault_with(comb, [("| the shears", "")]).starts_with("12: Write an object as")
  expect fault_with(comb, [("| the promise", "| the | promise")]).starts_with("13: Write a deed as")
  expect fault_with(bell, [("| Maren |", "| |")]).starts_with("9: There has to be something")
  expect fault_with(bell, [("| hero |", "| heroine |")]).starts_with(`9: "heroine" isn't a part.`)
  expect fault_with(bell, [("she | Oda", "it | Oda")])
    == `11: Oda has to be she or he, and not "it".`
  expect fault_with(bell, [("| blade", "| thin blade")])
    == "15: The kind of the knife has to be one word."
  expect fault_with(bell, [("object: knife", "object: oda")])
    == `15: The key "oda" is used already, on line 11.`
  key = each("Oda", "oda2", "o da", "öda", "home", "road", "lair", "trouble", "mending")
  expect fault_with(bell, [("person: oda", "person: {key}")]).starts_with("11: ")
}

test "a tale's people, objects and deeds are its own" {
  twin = tale_in(edited(bell, [("tale: bell", "tale: twin")]))
  expect not twin.people.any(person => tale_in(bell).people.has(person))
  expect not twin.things.any(thing => tale_in(bell).things.has(thing))
  expect fault_with(bell, [("then: pike at road", "then: tobin at road")])
    == `34: No person has the key "tobin".`
  expect fault_with(bell, [("then: pike at road", "then: did quarrel")])
    == `34: No deed has the key "quarrel".`
}

test "a fault of the story is blamed on its event, and names who or what is wrong" {
  expect fault_with(comb, [("comb, wren has shears", "comb")])
    == "26: The words name the shears, but the needs: line doesn't say that Wren has the shears."
  expect fault_with(comb, [("did promise", "did promise, dob gone")])
    == "33: This event assumes that Dob is on the chalk road, but Dob is gone."
  expect fault_with(comb, [("<dob> saw", "Dob saw")])
    == "33: The words spell out Dob, which couldn't be recast. Write <dob> instead."
  expect fault_with(comb, [("<dob> saw", "<bob> saw")])
    .starts_with("33: <bob> isn't a slot. It has")
  expect fault_with(comb, [("<dob> saw", "<dob.it> saw")])
    .starts_with("33: <dob.it> isn't a slot for Dob")
  expect fault_with(comb, [("<dob> saw", "<comb> saw")]).starts_with("33: <comb> doesn't say what")
  expect fault_with(comb, [("<dob> saw", "<Comb> saw")]).starts_with("33: <Comb> doesn't say what")
  expect fault_with(comb, [("<dob> saw", "<dob saw")]).starts_with("33: The slot <dob saw")
}

test "after the first event, a name is a mistake in whole words, as declared or capitalized" {
  spelled = each(
    "Dob's",
    "(Dob)",
    "Dobbin, Dob",
    "Lord\nHush",
    "The shears",
    "the wind comb",
    "Millbrook",
    "The chalk road",
    "the Still House",
  )
  expect fault_with(comb, [("were quiet.", "were quiet. {spelled}")])
    .starts_with("33: The words spell")
  expect fault_with(comb, [("to grind.", "to grind. {spelled}")]) == "none"
}

test "other words aren't taken for a name" {
  other =
    each("Dobbin", "Dobé", "éDob", "dob", "Hush", "shears", "bathe shears", "the mill stood idle")
  expect fault_with(comb, [("were quiet.", "were quiet. {other}")]) == "none"
}

test "a name is found in a contraction" {
  file = edited(comb, [("Dob", "Don"), (combs_last_line, "Don't ask.")])
  expect after_planting(file).starts_with("comb.tale:33: The words spell out Don")
}

test "an accent makes another name, and a blank name is nowhere spelled out" {
  file =
    edited(comb, [("were quiet.", "were quiet, and so was {each("Jos\u{e9}", "Jose\u{301}")}.")])
  expect fault_with(file, [("| Dob |", each("| Jose |", "| \u{a0} |"))]) == "none"
}

test "no heading line has a <, though a comment may" {
  at = each(0..13)
  line = comb.lines()[at]
  expect fault_with(comb, [(line, "{line} <")])
    == "{at + 1}: Slots don't work in a heading line, so it can't have a <."
  expect fault_with(comb, [(line, "{line}\n# <")]) == "none"
}

test "the trouble, the mending and the excuse spell out no person or object, but may name a place" {
  (number, label) = each((6, "trouble"), (7, "mending"), (8, "excuse"))
  file = edited(comb, [("sail turned\n", "sail turned\nexcuse: was bored\n")])
  name = each("Wren", "Lord Hush", "Dob", "the wind comb", "the shears")
  expect fault_with(file, [("{label}:", "{label}: {sentences.capitalized(name)},")])
    == "{number}: This line spells out {name}, which a graft may have lost or never had. Reword it."
  expect fault_with(file, [("{label}:", "{label}: in Millbrook, Dobbin")]) == "none"
}

test "a calling or an object may not name another person, but may name an object" {
  expect fault_with(comb, [("a miller's girl", "a friend of Dob")])
    .starts_with("8: This line spells")
  expect fault_with(comb, [("| the shears", "| Dob's shears")]).starts_with("12: This line spells")
  expect fault_with(comb, [("a lame fox", each("the son of old Dob", "keeper of the shears"))])
    == "none"
  expect fault_with(comb, [("sheep shears", "shears as old as the wind comb")]) == "none"
}

test "a heading line that names someone who may be absent is refused" {
  (number, original, replacement, fault) = each(
    (7, "every sail turned", "Dob danced on the mill roof", "spells out Dob"),
    (7, "every sail turned", "<dob> danced on the mill roof", "Slots don't work"),
    (6, "the mill stood idle", "the shears lay idle", "spells out the shears"),
    (14, "the promise\n", "the promise\nexcuse: owed Wren a favor", "spells out Wren"),
    (12, "a pair of sheep shears", "Wren's old shears", "spells out Wren"),
    (10, "a lame fox", "Wren's fox", "spells out Wren"),
  )
  answer = after_planting(edited(comb, [(original, replacement)]))
  expect answer.starts_with("comb.tale:{number}: ") and answer.contains(fault)
}

test "the prize and the places may be named after someone" {
  file = edited(comb, [("the Still House", "Lord Hush's house"), ("the wind comb", "Wren's comb")])
  expect after_planting(file).starts_with("Planted comb")
}

test "a person may be named after someone" {
  expect after_planting(edited(comb, [("Dob", "Wren's mother")])).starts_with("Planted comb")
}

test "a tale has one hero, rival and prize, and its first event introduces them" {
  expect fault_with(comb, [("| friend", "| hero")])
    == "10: Dob can't be the hero, since Wren is already."
  expect fault_with(comb, [("| friend", "| rival")]).starts_with("10: Dob can't be the rival")
  expect fault_with(comb, [("| blade", "| prize")]).starts_with("12: The shears can't be the prize")
  expect fault_with(comb, [("| hero", "| friend")]) == "1: The tale has no hero."
  expect fault_with(comb, [("| rival", "| elder")]) == "1: The tale has no rival."
  expect fault_with(comb, [("| prize", "| comb")]) == "1: The tale has no prize."
  expect fault_with(comb, [("<wren.introduced>", "nobody")])
    .starts_with("15: The first event has to introduce Wren, the hero")
  expect fault_with(comb, [("<hush.introduced>", "Someone")]).contains("introduce Lord Hush")
  expect fault_with(comb, [("<comb.introduced>", "it")]).contains("introduce the wind comb")
}

test "everyone and everything appears, and under a name of their own" {
  extra = "deed: promise | the promise"
  expect fault_with(comb, [(extra, "{extra}\nperson: al | elder | he | Al | a man")])
    == "14: Al never appears."
  expect fault_with(comb, [(extra, "{extra}\nobject: cup | cup | the cup | a cup")])
    == "14: The cup never appears."
  expect fault_with(comb, [("| Dob |", "| lord  HUSH |")]) == "10: Two people are called lord HUSH."
  expect fault_with(comb, [("| Wren |", "| Élise |"), ("| Dob |", "| éLISE |")])
    .starts_with("10: Two")
  expect fault_with(comb, [("| the shears |", "| The Wind Comb |")]).starts_with("12: Two objects")
}

test "a tale's name is short, in lower case and not in use" {
  expect fault_with(comb, [("tale: comb", "tale: {each("a", "abcdefghijkl")}")]) == "none"
  bad = each("", "abcdefghijklm", "Comb", "my comb", "my_comb", "7", "cömb")
  expect fault_with(comb, [("tale: comb", "\ntale: {bad}")]).starts_with("2: ")
  expect read(comb, [tale_in(comb)]) fails Fault { line: 1, .. }
}

// The comb's tale, made up to this size.
fn comb_with(people: Int, things: Int, event_count: Int) -> Text {
  var heading = "", slots = "", gains = ""
  for i in 3..people {
    key = "p".repeat(i)
    heading.add("person: {key} | friend | he | P{i} | a man\n")
    slots.add(" <{key}.introduced>")
  }

  for i in 2..things {
    key = "t".repeat(i)
    heading.add("object: {key} | toy | toy {i} | a toy\n")
    slots.add(" <{key}.introduced>")
    gains.add(", wren has {key}")
  }

  edited(comb, [
    ("deed:", "{heading}deed:"),
    ("to grind.", "to grind.{slots}"),
    ("hush at lair, hush has comb\n", "hush at lair, hush has comb{gains}\n"),
  ]) + "event: More\nTime passed.\n".repeat(event_count - 4)
}

test "a tale has 2 to 15 events, and at most 7 people and 12 objects" {
  largest = tale_in(comb_with(7, 12, 15))
  expect largest.people.size == 7 and largest.things.size == 12 and largest.length() == 15
  expect read(comb_with(8, 2, 4), []) fails Fault { line: 17, .. }
  expect read(comb_with(3, 13, 4), []) fails Fault { line: 23, .. }
  expect read(comb_with(3, 2, 16), []) fails Fault { line: 60, .. }
  expect tale_in(comb.cut_text("event: A quiet").0).length() == 2
  expect read(comb.cut_text(each("event: Setting", "event:", "tale:")).0, []) fails Fault {
    line: 1,
    ..,
  }
}

test "every heading line has 300 characters at most, not counting extra spaces" {
  (number, original, label, start) = each(
    (2, "title: The Comb of the Wind", "title", "A"),
    (3, "home: Millbrook", "home", "A"),
    (4, "road: the chalk road", "road", "a"),
    (5, "lair: the Still House", "lair", "a"),
    (6, "trouble: the mill stood idle", "trouble", "a"),
    (7, "mending: the wind got up and every sail turned", "mending", "a"),
    (10, "person: dob | friend | he | Dob | a lame fox", "person", "dob | friend | he | Dob | a"),
    (11, "object: comb | prize | the wind comb | the wind comb", "object", "comb|prize|the comb|a"),
    (13, "deed: promise | the promise", "deed", "promise | a"),
    (14, "excuse: was bored", "excuse", "was"),
  )
  file = edited(comb, [("the promise\n", "the promise\nexcuse: was bored\n")])
  longest = "{label}:  {start} \t {"é".repeat(299 - start.size)}"
  expect fault_with(file, [(original, "{longest}  ")]) == "none"

  // A combining accent is a code point of its own.
  expect fault_with(file, [(original, "{longest}\u{301}")])
    == "{number}: A heading line can have 300 characters at most, after its label."
}

test "a title of 300 characters plants, and a longer one is refused with the limit" {
  longest = edited(comb, [("The Comb of the Wind", "é".repeat(300))])
  expect after_planting(longest) == "Planted comb: {"é".repeat(300)}, 4 events."
  expect after_planting(edited(longest, [("title: ", "title: é")]))
    == "comb.tale:2: A heading line can have 300 characters at most, after its label."
}

test "an event's words have 5,000 characters at most, with slots as they're written" {
  start = "were quiet.\nevent: More\n  <dob>  \r\n\n# Not counted.\n\t<home>   "
  longest = start + "é".repeat(5000 - "<dob> <home> ".size)
  expect fault_with(comb, [("were quiet.", "{longest} \n")]) == "none"
  expect fault_with(comb, [("were quiet.", "{longest}.")])
    == "38: An event's words can have 5,000 characters at most."
}

test "an event of 5,000 characters plants, and a longer one is refused with the limit" {
  longest = comb.cut_text("<wren> carried").0 + "a".repeat(5000)
  expect after_planting(longest).starts_with("Planted comb")
  expect after_planting("{longest}a")
    == "comb.tale:33: An event's words can have 5,000 characters at most."
}

test "an event's title, needs and consequences count towards neither limit" {
  (original, more) = each(
    ("Full sail", " again"),
    ("after promise", ", dob at road"),
    ("dob at home", ", did promise"),
  )
  expect fault_with(comb, [(original, original + more.repeat(1000))]) == "none"
}

test "an event has a title, its needs and consequences, and then its words" {
  expect fault_with(comb, [("event: The wind drops", "")])
    == "16: A then: line belongs under an event."
  expect fault_with(comb, [("event: Full sail", "event:")]) == "33: This event has no title."
  expect fault_with(comb, [("were quiet.", "were quiet.\nevent: Hush")])
    == "38: This event has no words."
  expect fault_with(comb, [("were quiet.", "were quiet.\nHe said: good night.")]) == "none"
  expect fault_with(comb, [("then: wren at home, dob at home", each("", "then:"))]) == "none"
  expect fault_with(comb, [("then: wren at home, dob", "needs: dob")])
    .starts_with("35: An event has one")
  expect fault_with(comb, [("were quiet.", "were quiet.\n{each("then: dob gone", "deed: a | b")}")])
    .starts_with("38: ")
  item = each("dob", "dob at sea", "comb at home", "dob has wren", "promise gone", "after dob", "")
  expect fault_with(comb, [("after promise", "after promise, {item}")]).starts_with("34: ")
  expect fault_with(comb, [("dob at home", "dob at home, {item}")]).starts_with("35: ")
}

test "a file that isn't UTF-8 is refused at the first line that isn't" {
  expect read(concat([comb, "# caf", [0xe9], "\n", [0xff]]), []) fails Fault { line: 38, .. }
}

const bell: Str = embed "tales/bell.tale"

// Returns "LINE: message" for this file with one change, or "none".
fn fault_with(file: Str, original: Str, changed: Str) -> Text {
  expect file.contains(original)
  _ = read(file.replace(original, changed)) catch e { return "{e.line}: {e.message}" }
  "none"
}

test "blank lines, comments, extra spaces and Windows line ends are harmless" {
  expect read(bell.replace("\n", each("\r\n", "\n\n# event: No\n", " \n\t"))) == read(bell)
  expect read("\u{feff}{bell}") == read(bell.trim())
}

test "a fault is blamed on its line, or on the first if something is missing" {
  expect fault_with(bell, "home: Gullhaven", "") == "1: The home: line is missing."
  expect fault_with(bell, "home: Gullhaven", "home:") == "3: The home: line is empty."
  expect fault_with(bell, "lair: the", "home: the") == "5: There's a home: line already."
  expect fault_with(bell, "lair: the", "den: the").starts_with("5: Before the first event")
}

test "a declaration has all its columns, and a key of its own" {
  expect fault_with(bell, " | a net-mender", "").starts_with("9: Write a person as")
  expect fault_with(bell, "| Maren |", "| |").starts_with("9: There has to be something")
  expect fault_with(bell, "| hero |", "| heroine |").starts_with(`9: "heroine" isn't a part.`)
  expect fault_with(bell, "she | Oda", "it | Oda") == `11: Oda has to be she or he, and not "it".`
  expect fault_with(bell, "| blade", "| thin blade")
    == "15: The kind of the knife has to be one word."
  expect fault_with(bell, "object: knife", "object: oda")
    == `15: The key "oda" is used already, on line 11.`
  key = each("Oda", "oda2", "o da", "öda", "home", "road", "lair", "trouble", "mending")
  expect fault_with(bell, "person: oda", "person: {key}").starts_with("11: ")
}

test "a tale's people, objects and deeds are its own" {
  twin = read(bell.replace("tale: bell", "tale: twin"))
  expect not twin.cast().any(person => read(bell).cast().has(person))
  expect not twin.props().any(thing => read(bell).props().has(thing))
  expect fault_with(bell, "then: pike at road", "then: tobin at road")
    == `34: No person has the key "tobin".`
  expect fault_with(bell, "then: pike at road", "then: did quarrel")
    == `34: No deed has the key "quarrel".`
}

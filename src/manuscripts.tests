const bell: Str = embed "tales/bell.tale"

// Returns "LINE: message" for this file with one change, or "none".
fn fault_with(file: Str, original: Str, changed: Str) -> Text {
  expect file.contains(original)
  _ = read(file.replace(original, changed)) catch e { return "{e.line}: {e.message}" }
  "none"
}

test "blank lines, comments, extra spaces and Windows line ends are harmless" {
  expect read(bell.replace("\n", each("\r\n", "\n\n# event: No\n", " \n\t"))) == read(bell)
  expect read("\u{feff}{bell}") == read(bell.trim())
}

test "a fault is blamed on its line, or on the first if something is missing" {
  expect fault_with(bell, "home: Gullhaven", "") == "1: The home: line is missing."
  expect fault_with(bell, "home: Gullhaven", "home:") == "3: The home: line is empty."
  expect fault_with(bell, "lair: the", "home: the") == "5: There's a home: line already."
  expect fault_with(bell, "lair: the", "den: the").starts_with("5: Before the first event")
}

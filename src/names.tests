// Types one name in two ways, and tries them wherever names are compared.
import ./helpers { after_planting, comb, combs_last_line, edited, fault_with, grafted }

// Each has two forms that look alike.
table Glyph       | usual: Str | other: Str {
  letter          | "b"        | "b"
  apostrophe      | "'"        | "’"
  opening_single  | "'"        | "‘"
  opening_double  | `"`        | "“"
  closing_double  | `"`        | "”"
  acute           | "\u{e9}"   | "e\u{301}"
  two_accents     | "\u{1ec7}" | "e\u{302}\u{323}"
  no_break        | " "        | "\u{a0}"
  narrow_no_break | " "        | "\u{202f}"
}

// For each glyph, whether the first name has its other form, and whether the second has.
type Typing = List<(Glyph, Bool, Bool)> where it.size <= 6

fn both_ways(start: Typing, end: Typing) -> (Text, Text) {
  var first = "", second = ""
  for (glyph, in_first, in_second) in start + [(Glyph.acute, false, false)] + end {
    first.add(if in_first { glyph.other } else { glyph.usual })
    second.add(if in_second { glyph.other } else { glyph.usual })
  }

  (first, second)
}

test "a name that's typed another way is still spelled out" {
  changes = each(
    [("Millbrook", "Miller's End"), ("into <home>", "into Miller’s End")],
    [("Dob", "Jos\u{e9}"), (combs_last_line, "Jose\u{301} saw to it.")],
    [("Dob", "Dob\u{a0}"), (combs_last_line, "Dob saw to it.")],
  )
  expect after_planting(edited(comb, changes)).starts_with("comb.tale:33: The words spell out ")
}

test "two people have one name even if it's typed in two ways" {
  expect after_planting(edited(comb, [("Wren", "O'Hara"), ("Dob", "O’Hara")]))
    == "comb.tale:10: Two people are called O’Hara."
}

test "a name is spelled out however it's typed, and no other is" (start: Typing, end: Typing) {
  (name, typed) = both_ways(start, end)
  for declared in ["Dob", "the shears", "Millbrook"] {
    for said in [typed, sentences.capitalized(typed)] {
      expect fault_with(comb, [(declared, name), ("were quiet.", "were quiet. {said} left.")])
        .starts_with("33: The words spell out")
    }

    expect fault_with(comb, [(declared, name), ("quiet.", "quiet. {typed.replace("\u{e9}", "e")}")])
      == "none"
  }

  expect fault_with(comb, [("Dob", name), ("every sail", typed)])
    .starts_with("7: This line spells out")
  expect fault_with(comb, [("Dob", name), ("sheep", typed)]).starts_with("12: This line spells out")
}

test "a name is shared however it's typed, in a tale or a graft" (start: Typing, end: Typing) {
  (name, typed) = both_ways(start, end)
  expect fault_with(comb, [("Wren", name), ("Dob", typed)]).starts_with("10: Two people")
  expect fault_with(comb, [("the wind comb", name), ("the shears", typed)])
    .starts_with("12: Two objects")

  // The donor's charm is found beside the trunk's shears, and its elder is a guest beside Dob.
  for (declared, new_sort) in [("the shears", ("blade", "charm")), ("Dob", ("friend", "elder"))] {
    trunk = edited(comb, [(declared, name)])
    donor = edited(comb, [("tale: comb", "tale: other"), (declared, typed), new_sort])
    expect grafted(trunk, 2, donor, 3) fails :shared_name(_)
  }
}

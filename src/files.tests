// These tests type the commands that read and write files.
import system { FakeDisk }
import ./helpers { comb }
import ./session { Session }

fn disk_with_comb() -> FakeDisk {
  var disk = FakeDisk.new()
  disk.files["comb.tale"] = copy comb.bytes
  disk
}

with Fs, Disk, FileInfo, FileControl = disk_with_comb()

fn ask(edit visit: Session, line: Str) -> Text { visit.answer(line) else panic("it isn't quit") }

// Returns the answer to the last of these lines, on one line.
fn last_answer(lines: [Str]) -> Text {
  var visit = Session(), page = ""
  for line in lines { page = ask(edit visit, line) }
  page.words().list().join(" ")
}

fn change(file: Str, original: Str, replacement: Str) {
  text = io.read_text(system.any_path(file))
  expect text.contains(original)
  Fs.files[file] = text.replace(original, replacement).into_bytes()
}

test "a planted tale is listed last, is read like the others, and can't be planted again" {
  var visit = Session()
  expect ask(edit visit, "plant comb.tale") == "Planted comb: The Comb of the Wind, 4 events.\n"
  expect ask(edit visit, "tales").ends_with("The Morning Egg\n  comb     The Comb of the Wind\n")
  expect ask(edit visit, "plant comb.tale").starts_with("comb.tale:1: A tale named comb grows")
  expect last_answer(["plant comb.tale", "read comb"]).contains(
    "1 A light sleeper called Lord Hush took the wind comb away to the Still House. In Millbrook "
      + "the mill stood idle, and a miller's girl called Wren had nothing to grind. 2 "
  )
  expect last_answer(["plant comb.tale", "read oak"]).ends_with("jug, egg, comb.")
}

test "a planted tale gives branches" {
  expect last_answer(["plant comb.tale", "cut bell 3"]).ends_with("graft comb 2 or 3*")
  expect last_answer(["plant comb.tale", "cut bell 3", "graft comb 3"]).starts_with(
    "The join takes. Maren plays Wren, the hero. Pike plays Dob, the friend. The Salt King plays "
      + "Lord Hush, the rival. The tide bell stands in for the wind comb. The knife stands in for "
      + "the shears. Nothing is missing"
  )
  expect last_answer(["plant comb.tale", "cut bell 3", "graft comb 3", "read 1"]).ends_with(
    "Maren carried the tide bell into Gullhaven, and the tide came running up the harbor and "
      + "lifted every boat. Pike saw to it that the nights were quiet."
  )
  expect last_answer(["plant comb.tale", "cut bell 3", "graft comb 4"])
    .contains("The branch assumes that the promise has happened")
}

test "a planted tale takes branches, with a guest for the part that it lacks" {
  report = last_answer(["plant comb.tale", "cut comb 2", "graft bell 5"])
  expect report.contains("Oda comes as a guest, the elder.")
  expect report.contains("The shears stands in for the knife.")
  expect report.contains(
    "bridge: Meanwhile a fisherman's widow called Oda came to stay in Millbrook, and heard so much "
      + "about Wren that she took to watching the road. Soon after, in the window of an empty "
      + "house, Wren found a little horn lantern. To read"
  )
  expect last_answer(["plant comb.tale", "cut comb 2", "graft bell 5", "orchard"])
    .starts_with("The Comb of the Wind 1 The wind drops 2 Setting out |\\__ [1] A hero's welcome")
}

test "a faulty file is refused with its name and line, and plants nothing" {
  (original, replacement, start) = each(
    ("comb, wren has shears", "comb", "comb.tale:26: "),
    ("did promise", "did promise, dob gone", "comb.tale:33: "),
    ("<dob> saw", "Dob saw", "comb.tale:33: "),
    ("| friend", "| hero", "comb.tale:10: "),
    ("| friend", "| \u{1b}[2J", "comb.tale:10: \"\u{fffd}[2J\""),
  )
  change("comb.tale", original, replacement)
  expect last_answer(["plant comb.tale"]).starts_with(start)
  expect last_answer(["plant comb.tale", "tales"]) == last_answer(["tales"])
}

test "an object of a new kind is found under a hedge, unless its name is taken" {
  change("comb.tale", "| blade", "| charm")
  expect last_answer(["plant comb.tale", "cut bell 3", "graft comb 3"])
    .contains("bridge: Soon after, under a hedge, Maren found a pair of sheep shears. To read")

  change("comb.tale", "| the shears", "| the knife")
  expect last_answer(["plant comb.tale"]).starts_with("Planted comb")
  expect not last_answer(["plant comb.tale", "cut bell 3"]).contains("comb")
  expect last_answer(["plant comb.tale", "cut bell 3", "graft comb 3"])
    == "The join won't take. The story would have two called the knife, and no way to tell them apart."
}

test "a file's name is the rest of the line, with its case and inner spaces" {
  Fs.files["My  Comb.tale"] = copy comb.bytes
  var visit = Session()
  expect ask(edit visit, "plant my comb.tale").starts_with("Can't read my comb.tale: no such file")
  expect ask(edit visit, "  PLANT \t My  Comb.tale ").starts_with("Planted comb")
  expect ask(edit visit, "plant My  Comb.tale").starts_with("My  Comb.tale:1: ")
  expect ask(edit visit, "plant ") == "Name a file, as in: plant comb.tale\n"
}

test "the pages say so when there's nothing to list" {
  change("comb.tale", "did promise", "did promise, comb gone")
  change("comb.tale", "event: Full sail", "event: Calm\nAll was still.\n#")
  text = io.read_text("comb.tale").cut_text("\n#").0
  Fs.files["comb.tale"] = copy text.bytes
  expect last_answer(["plant comb.tale", "events comb"])
    .ends_with("Calm needs: nothing then: nothing")
  expect last_answer(["plant comb.tale", "cut comb 3"]).ends_with("No branch would take here.")
}

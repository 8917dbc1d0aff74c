// These tests type the commands that read and write files.
import system { FakeDisk }
import ./helpers {
  after_planting, ask, comb, combs_last_line, edited, paragraphs_in, unwrapped_answer,
}
import ./session { Session }
import ./tales { Native }

fn disk_with_comb() -> FakeDisk {
  var disk = FakeDisk.new()
  disk.files["comb.tale"] = copy comb.bytes
  disk
}

with Fs, Disk, FileInfo, FileControl = disk_with_comb()

test "a planted tale is listed last, is read like the others, and can't be planted again" {
  var visit = Session()
  expect ask(edit visit, "plant comb.tale") == "Planted comb: The Comb of the Wind, 4 events.\n"
  expect ask(edit visit, "tales").ends_with("The Morning Egg\n  comb     The Comb of the Wind\n")
  expect ask(edit visit, "plant comb.tale").starts_with("comb.tale:1: A tale named comb grows")
  expect unwrapped_answer(["plant comb.tale", "read comb"]).contains(
    "1 A light sleeper called Lord Hush took the wind comb away to the Still House. In Millbrook "
      + "the mill stood idle, and a miller's girl called Wren had nothing to grind. 2 "
  )
  expect unwrapped_answer(["plant comb.tale", "read oak"]).ends_with("jug, egg, comb.")
}

test "a planted tale gives branches" {
  expect unwrapped_answer(["plant comb.tale", "cut bell 3"]).ends_with("graft comb 2 or 3*")
  expect unwrapped_answer(["plant comb.tale", "cut bell 3", "graft comb 3"]).starts_with(
    "The join takes. Maren plays Wren, the hero. Pike plays Dob, the friend. The Salt King plays "
      + "Lord Hush, the rival. The tide bell will stand in for the wind comb. The knife will stand "
      + "in for the shears. Nothing is missing"
  )
  expect unwrapped_answer(["plant comb.tale", "cut bell 3", "graft comb 3", "read 1"]).ends_with(
    "Maren carried the tide bell into Gullhaven, and the tide came running up the harbor and "
      + "lifted every boat. Pike saw to it that the nights were quiet."
  )
  expect unwrapped_answer(["plant comb.tale", "cut bell 3", "graft comb 4"])
    .contains("The branch assumes that the promise has happened")
}

test "a planted tale takes branches, with a guest for the part that it lacks" {
  report = unwrapped_answer(["plant comb.tale", "cut comb 2", "graft bell 5"])
  expect report.contains("Oda comes as a guest, the elder.")
  expect report.contains("The shears will stand in for the knife.")
  expect report.contains(
    "bridge: Meanwhile a fisherman's widow called Oda came to stay in Millbrook, and heard so much "
      + "about Wren that she took to watching the road. Soon after, in the window of an empty "
      + "house, Wren found a little horn lantern. To read"
  )
  expect unwrapped_answer(["plant comb.tale", "cut comb 2", "graft bell 5", "orchard"])
    .starts_with("The Comb of the Wind 1 The wind drops 2 Setting out |\\__ [1] A hero's welcome")
}

test "nothing stands in for an object that only the event left out called for" {
  report =
    unwrapped_answer(["plant comb.tale", "cut comb 2", "graft bell 5", "graft bell 5 without 6"])
  expect report.starts_with("The join takes.")
  expect not report.contains("shears") and not report.contains("knife")
}

test "a faulty file is refused with its name and line, and plants nothing" {
  (original, replacement, start) = each(
    ("comb, wren has shears", "comb", "comb.tale:26: "),
    ("did promise", "did promise, dob gone", "comb.tale:33: "),
    ("<dob> saw", "Dob saw", "comb.tale:33: "),
    ("| friend", "| hero", "comb.tale:10: "),
    ("| friend", "| \u{1b}[2J", "comb.tale:10: \"\u{fffd}[2J\""),
  )
  file = edited(comb, [(original, replacement)])
  expect after_planting(file).starts_with(start)
  expect after_planting(file, ["tales"]) == unwrapped_answer(["tales"])
}

test "a file's name is the rest of the line, with its case and inner spaces" {
  Fs.files["My  Comb.tale"] = copy comb.bytes
  var visit = Session()
  expect ask(edit visit, "plant my comb.tale").starts_with("Can't read my comb.tale: no such file")
  expect ask(edit visit, "  PLANT \t My  Comb.tale ").starts_with("Planted comb")
  expect ask(edit visit, "plant My  Comb.tale").starts_with("My  Comb.tale:1: ")
  expect ask(edit visit, "plant ") == "Name a file, as in: plant comb.tale\n"
}

test "a refusal says when a tale has too few people for a branch" {
  two_friends = edited(comb, [
    ("tale: comb", "tale: two"),
    ("deed:", "person: al | friend | he | Al | a mole\ndeed:"),
    ("were quiet.", "were quiet, and so did <al.introduced>."),
  ])
  io.save("two.tale", two_friends)
  expect unwrapped_answer(["plant comb.tale", "plant two.tale", "cut comb 1", "graft two 2"])
    == "The join won't take. Nobody is free to play Al, the friend. There are too few people to go round."
}

fn rename_as_twin(saved: Path, name: Str) {
  io.save(saved, edited(io.read_text(saved), [("tale: {name}", "tale: twin")]))
}

test "a saved tale can be renamed and planted, and grafted back onto its original" {
  expect unwrapped_answer(["save bell My Bell.tale"]) == "Saved My Bell.tale."
  rename_as_twin("My Bell.tale", "bell")
  var visit = Session()
  expect ask(edit visit, "plant My Bell.tale").starts_with("Planted twin")
  _ = ask(edit visit, "cut bell 3")
  expect ask(edit visit, "graft twin 4").contains("it needs no bridge")
  expect paragraphs_in(ask(edit visit, "read 1"))[1..] == Native.bell.tale().story().paragraphs()
}

test "a saved tale, renamed and planted, reads and grafts just as its original does" {
  names = Native.all.map(native => "{native.name}") + ["comb"]
  name = each(names)
  var first = Session(), second = Session()
  _ = ask(edit first, "plant comb.tale")
  _ = ask(edit first, "SAVE {name.upper_ascii()} twin.tale")
  rename_as_twin("twin.tale", name)
  for file in ["comb.tale", "twin.tale"] { _ = ask(edit second, "plant {file}") }

  // Each command is typed for the original in one session, and for its twin in the other.
  var commands: List<Text> = ["read @", "events @"]
  for other in names.filter(other => other != name) {
    for (trunk, donor) in [("@", other[..]), (other[..], "@")] {
      for last in 1..=6 {
        commands.push("cut {trunk} {last}")
        for start in 2..=7 { commands.push("graft {donor} {start}") }
      }
    }
  }

  for command in commands + List.filled_by(200, i => "read {i + 1}") {
    original = ask(edit first, command.replace("@", name))
    twin = ask(edit second, command.replace("@", "twin"))
    expect original.cut_text("These branches").0 == twin.cut_text("These branches").0
  }
}

test "dialogue gets its capitals in a graft, and keeps them when its tale is saved" {
  line = `"<hush> is asleep!" <Hush> snored. “Good night.” <dob.they> yawned. `
    + "“Is it late?” <dob.they> asked. At 9 p.m. <dob.they> left."
  io.save("comb.tale", edited(comb, [(combs_last_line, line)]))
  story = unwrapped_answer(["plant comb.tale", "cut bell 4", "graft comb 3", "read 1"])
  expect story.ends_with(
    `"The Salt King is asleep!" The Salt King snored. “Good night.” He yawned. `
      + "“Is it late?” he asked. At 9 p.m. he left."
  )

  _ = unwrapped_answer(["plant comb.tale", "save comb twin.tale"])
  rename_as_twin("twin.tale", "comb")
  expect unwrapped_answer(["plant twin.tale", "cut bell 4", "graft twin 3", "read 1"]) == story
}

test "a graft is saved as it's read, and a refused save or plant changes nothing" {
  var visit = Session()
  for line in ["cut spindle 4", "graft jug 5"] { _ = ask(edit visit, line) }
  story = ask(edit visit, "read 1")
  expect ask(edit visit, "save 1 story.txt") == "Saved story.txt.\n"
  expect ask(edit visit, "save {each("1", "bell")} story.txt")
    == "story.txt exists already. Choose another name.\n"
  expect io.read_text("story.txt") == story
  expect ask(edit visit, "save 2 other.txt") == "There's no graft 2.\n"
  expect ask(edit visit, "save oak other.txt").starts_with("No such tale grows here.")
  expect ask(edit visit, "save 1").starts_with("Name a graft or a tale, and a file")
  expect ask(edit visit, "save 1 no/other.txt").starts_with("Can't write no/other.txt: ")
  expect ask(edit visit, "plant nowhere.tale").starts_with("Can't read nowhere.tale: ")
  expect Fs.files.keys().sorted() == ["comb.tale", "story.txt"]

  expect ask(edit visit, "plant comb.tale").starts_with("Planted")
  expect ask(edit visit, "read 1") == story
  expect ask(edit visit, "graft comb 3").contains("Mother Wick plays Dob")
}

test "a graft that leaves an event out is saved as it's read" {
  lines = ["cut jug 4", "graft bell 5 without 6"]
  expect unwrapped_answer(lines + ["save 1 story.txt"]) == "Saved story.txt."

  var visit = Session()
  for line in lines { _ = ask(edit visit, line) }
  expect io.read_text("story.txt") == ask(edit visit, "read 1")
}

test "a save that doesn't fit on the disk leaves no file" {
  Fs.free_bytes = each(0, 100)
  expect unwrapped_answer(["save bell bell.tale"]).starts_with("Can't write bell.tale: ")
  expect Fs.files.keys() == ["comb.tale"]
}

test "a save is all or nothing, wherever the disk fails" {
  Fs.failing_changes = [each(0..8)]
  is_saved = unwrapped_answer(["save bell bell.tale"]).starts_with("Saved bell.tale.")
  expect Fs.files.has("bell.tale") == is_saved
  if is_saved {
    expect io.read_text("bell.tale") == Native.bell.tale().manuscript.value
  }
}

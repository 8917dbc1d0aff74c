// These tests type every cut with every branch, and hold the pages against each other. They know
// a graft only by what's printed about it.
import ./events
import ./helpers { all_people, all_things, ask, paragraphs_in, unwrapped }
import ./sentences
import ./session { Session }
import ./tales { Native }
import ./things { Thing }
import ./words { Piece }

// What `graft` says that it did.
data Report {
  players: Map<Person, Person> = Map(),
  stand_ins: Map<Thing, Thing> = Map(),
  bridge: Text? = none,
  read_command: Text = "",
}

fn person_called(name: Str) -> Person {
  all_people().first_where(person => person.known_as.equals_no_case_ascii(name))
    else panic("nobody is called {name}")
}

fn thing_called(name: Str) -> Thing {
  all_things().first_where(thing => thing.known_as.equals_no_case_ascii(name))
    else panic("nothing is called {name}")
}

// Returns none for a refusal. Every line of a report has to mean something.
fn parse_report(page: Str) -> Report? {
  if page.starts_with("The join won't take.") { return none }
  (body, some(command)) =
    page.cut_text("To read the whole story, type: ") else panic("this is no report: {page}")
  (cast, bridge) = body.cut_text("The gardener adds a bridge:\n")
  var report = Report { bridge: bridge.map(text => unwrapped(text)), read_command: command.trim() }
  lines = cast.lines()
  expect lines[0] == "The join takes."
  expect (lines.last() == "Nothing is missing, so it needs no bridge.") == (bridge is none)

  for line in lines[1..lines.size - if bridge is none { 1 } else { 0 }] {
    sentence = line.trim().trim_suffix(".")
    if sentence.cut_text(" will stand in for ") is (prop, some(thing)) {
      expect not report.stand_ins.has(thing_called(thing))
      report.stand_ins[thing_called(thing)] = thing_called(prop)
    } else {
      (player, some(rest)) = sentence.cut_text(" plays ") else panic("this is no role: {line}")
      (name, part) = rest.cut_text(", the ")
      role = person_called(name)
      expect not report.players.has(role) and part == role.part.name
      report.players[role] = person_called(player)
    }
  }

  report
}

// A plain version of Casting.recast, for words alone.
fn Report.retell(self, pieces: [Piece], setting: Setting) -> Text {
  words.render(
    pieces.map(piece => match piece {
      :person(role, form) => Piece.person(@players.get(role) else panic("{role} isn't cast"), form)
      :thing(thing, handling) => Piece.thing(@stand_ins.get(thing) else thing, handling)
      :plain(_) | :backdrop(_) | :capital => piece
    }),
    setting,
  )
}

// Each command that grafts a branch of this tale, with the events that it should keep.
fn endings_of(donor: Tale) -> Map<Text, List<events.Event>> {
  var endings = Map<Text, List<events.Event>>()
  for first in 2..=7 {
    whole = donor.story().events[first - 1..]
    endings["graft {donor.name} {first}"] = whole
    for left_out in first + 1..7 {
      var kept = copy whole
      _ = kept.remove(left_out - first)
      endings["graft {donor.name} {first} without {left_out}"] = kept
    }
  }

  endings
}

test "every graft reads as its opening, then the bridge and the cast that were reported" {
  root = each(Native.all).tale()
  var visit = Session(), promised = Map<Text, List<Text>>()
  numbered = paragraphs_in(ask(edit visit, "read {root.name}"))
  for last in 1..=6 {
    _ = ask(edit visit, "cut {root.name} {last}")
    opening = List.filled_by(last + 1, i => "{numbered[i].trim_prefix("{i} ")}")
    for donor in tales.natives() {
      for command, ending in endings_of(donor) {
        report = parse_report(ask(edit visit, command)) else continue
        expect Set.of(report.players.keys()) == Set.of(events.people_in(ending))
        expect Set.of(report.players.values()).size == report.players.size

        objects = events.things_in(ending)
        props = objects.map(thing => report.stand_ins.get(thing) else thing)
        expect report.stand_ins.all((thing, prop) => objects.has(thing) and prop != thing)
        expect Set.of(props).size == objects.size

        found = all_things()
          .filter(thing => (report.bridge else "").contains("found {thing.introduction}"))
        expect found.all(thing => props.has(thing))

        var expected = copy opening
        if report.bridge is some(bridge) { expected.push(bridge) }
        expected.append(ending.map(event => report.retell(event.words, root.story().setting)))
        expect paragraphs_in(ask(edit visit, report.read_command)) == expected
        promised[report.read_command] = expected
      }
    }
  }

  // Each still reads that way when all the others have grown.
  expect promised.size >= 50
  for command, expected in promised { expect paragraphs_in(ask(edit visit, command)) == expected }
  expect paragraphs_in(ask(edit visit, "read {root.name}")) == numbered
}

test "a cut offers just the branches that take, and stars just those that get no bridge" {
  root = each(Native.all).tale()
  for last in 1..=6 {
    var visit = Session(), taken = List<Text>()
    page = ask(edit visit, "cut {root.name} {last}")
    for donor in tales.natives() {
      var starts = List<Text>()
      for first in 2..=7 {
        report = parse_report(ask(edit visit, "graft {donor.name} {first}")) else continue
        starts.push(if report.bridge is none { "{first}*" } else { "{first}" })
      }

      if not starts.is_empty() { taken.push("graft {donor.name} {starts.join(" or ")}") }
    }

    expect page.lines().filter(line => line.starts_with("  graft ")).map(line => unwrapped(line))
      == taken
  }
}

test "when nobody can play a role, the refusal says what keeps the obvious player from it" {
  root = each(Native.all).tale()
  var visit = Session(), refusal_count = 0
  for trunk in cuts.trunks_of(root) {
    standings = ask(edit visit, "cut {root.name} {trunk.last}")
    for branch in tales.natives().flat_map(donor => cuts.branches_of(donor)) {
      page = unwrapped(ask(edit visit, "graft {branch.tale.name} {branch.first}"))
      (_, some(rest)) = page.cut_text("Nobody is free to play ") else continue
      role = person_called(rest.cut(',').0)
      obvious = root.player_of(role.part) else panic("each of the six has every part")
      player = sentences.capitalized(obvious.known_as)
      refusal_count += 1
      expect events.people_in(branch.events()).has(role)
      if standings.contains("{player} is gone.") {
        expect page.contains("{player} is gone.")
      } else {
        expect page.contains("{player} has been met already.")
        expect not standings.contains("{player} hasn't appeared yet.")
        expect branch.events().any(event => event.words.has(:person(role, :introduced)))
      }
    }
  }

  expect refusal_count > 0
}

// These tests make up tales at random, plant them, and try every join between them.
import random { Rng }
import ./pages
import ./people { Part, Person }
import ./events
import ./helpers { bridge_in, every_branch_of }
import ./history { History }
import ./proofreader

// Something to add to a tale's last event. It may well be a mistake.
data Addition { declaration: Text = "", need: Text = "", consequence: Text = "", words: Text = "" }

fn pick(edit rng: Rng, choices: Str) -> Text {
  all = choices.words().list()
  all[rng.below(all.size)]
}

// There are few keys and names, so that they often meet, within a tale and between tales.
fn propose(edit rng: Rng) -> Addition {
  who = pick(edit rng, "hero hero rival a b c d e")
  what = pick(edit rng, "prize prize t u v w")
  place = pick(edit rng, "home road road wayside lair")
  holder = pick(edit rng, "hero hero rival a b")
  name = pick(edit rng, "Al AL Bo Cy Di Ed Flo Gus Hal Ida Jo Kit Lu Mo Ned Oz")
  match rng.below(14) {
    0 | 1 => Addition {
      declaration: "person: {who} | {pick(edit rng, "elder friend friend wayfarer")} | he | {name} | a man",
      consequence: if rng.below(8) == 0 { "" } else { "{who} at {place}" },
      words: "<{who}.introduced> came.",
    }
    2 => Addition {
      declaration: "object: {what} | {pick(edit rng, "blade blade charm")} | the {name} | a thing",
      consequence: "{who} has {what}",
      words: "<{who}> found <{what}.introduced>.",
    }
    3 => Addition { words: "<{who}> sighed." }
    4 => Addition { need: "{who} at {place}" }
    5 => Addition { consequence: "{who} at {place}", words: "<{who}.they> walked." }
    6 => Addition { consequence: "{who} gone", words: "<{who}> left." }
    7 => Addition { need: "{who} has {what}", words: "<{who}> used <{what}>." }
    8 => Addition { need: "{holder} has {what}", words: "<{what}.mentioned> shone." }
    9 => Addition {
      need: "{holder} has {what}",
      consequence: "{who} has {what}",
      words: "<{who}> took <{what}.taken>.",
    }
    10 => Addition { need: "{holder} has {what}", consequence: "{what} gone" }
    11 => Addition { consequence: "{who} at {place}", words: "<{who}.introduced> came at last." }
    12 => Addition { consequence: "{who} has {what}" }
    else => if rng.below(4) == 0 {
      Addition { need: "after vow" }
    } else {
      Addition { consequence: "did vow" }
    }
  }
}

fn file_of(name: Str, all: [List<Addition>]) -> Text {
  var heading = "tale: {name}\ntitle: T\nhome: H\nroad: R\nlair: L\ntrouble: T\nmending: M\n"
  var body = ""
  for event in all {
    heading.add(event.map(part => "{part.declaration}\n").join(""))
    needs = event.map(part => part.need).filter(need => need != "").join(",")
    steps = event.map(part => part.consequence).filter(step => step != "").join(",")
    body.add(
      "event: E\nneeds: {needs}\nthen: {steps}\nSo. {event.map(part => part.words).join(" ")}\n"
    )
  }

  "{heading}{body}event: End\nSo it ended.\n"
}

// Keeps each addition that leaves a tale which can be planted.
fn made_up(edit rng: Rng, name: Str) -> Text {
  opening = Addition {
    declaration: "person: hero | hero | she | Hero | a girl\nperson: rival | rival | he | Rival | a man\n"
      + "object: prize | prize | the cup | a cup\ndeed: vow | the vow",
    consequence: match rng.below(8) {
      0 => "hero at road, hero has prize"
      1 => "rival at home, rival has prize"
      else => "hero at home, rival at lair, rival has prize"
    },
    words: "<hero.introduced>, <rival.introduced> and <prize.introduced>.",
  }

  var all: List<List<Addition>> = [[opening]]
  for last in 0..6 {
    if last > 0 { all.push([]) }
    for _ in 0..14 {
      all[last].push(propose(edit rng))
      _ = manuscripts.read(file_of(name, all), []) catch _ {
        _ = all[last].pop()
        continue
      }
    }
  }

  file_of(name, all)
}

fn introductions(all: [events.Event], person: Person) -> Int {
  all.sum(event => event.words.count(piece => piece == :person(person, :introduced)))
}

fn check_graft(joined: Graft) {
  all = joined.story.events
  names = events.people_in(all).map(person => person.known_as.lower_ascii())
  objects = events.things_in(all).map(thing => thing.known_as.lower_ascii())
  expect Set.of(names).size == names.size and Set.of(objects).size == objects.size

  cast = joined.trunk.tale.people
  for role, player in joined.casting.players {
    expect if cast.any(person => person.part == role.part) {
      cast.has(player)
    } else {
      player == role
    }

    expect role.part == player.part or player.part is not :hero | :rival

    // The join never introduces anyone again, though an author may have.
    by_authors =
      introductions(joined.trunk.events(), player) + introductions(joined.branch.events(), role)
    expect introductions(all, player) == max(by_authors, 1)
  }

  proofreader.check_bridge(joined)
  bridge = joined.bridge else return
  expect 1 <= bridge_in(joined).count(".") <= 3
  for at, piece in bridge.words {
    if piece is :person(person, form) and form is not :introduced {
      expect joined.trunk.has_met(person) or bridge.words[..at].has(:person(person, :introduced))
    }
  }
}

test "any join of any two tales is refused in words, or takes by the rules" (seed: u64) {
  set_time_limit(120s)
  var rng = random.new(seed), orchard = Orchard()
  one = orchard.plant(made_up(edit rng, "one"))
  two = orchard.plant(made_up(edit rng, "two"))
  expect manuscripts.read(one.manuscript.value, []) == one

  native = orchard.tales[rng.below(6)]
  for (root, donor) in [(one, two), (two, one), (one, native), (native, two)] {
    for trunk in cuts.trunks_of(root) {
      for branch in every_branch_of(donor) {
        number = orchard.graft(trunk, branch) catch gardener.Refusal(reason) {
          expect pages.refusal(trunk, branch, reason).starts_with("The join won't take. ")
          continue
        }

        check_graft(orchard.grafts[number - 1])
      }
    }
  }
}

// Whether each of the branch's needs is met in its turn, after an opening that's made to order.
fn could_be_told(branch: Branch) -> Bool {
  var so_far = History { past: [] }
  for need in branch.wants() {
    if need is :known(person) | :has(person, _) { so_far.past.insert(0, :moves(person, :home)) }
    if need is :at(person, place) { so_far.past.push(:moves(person, place)) }
    if need is :has(person, thing) { so_far.past.push(:gets(person, thing)) }
    if need is :after(deed) { so_far.past.push(:does(deed)) }
  }

  for event in branch.events() {
    if not event.needs.all(need => so_far.meets(need)) { return false }
    so_far.past.extend(event.consequences)
  }

  true
}

test "a branch has a gap just if no opening would suit it" (seed: u64) {
  set_time_limit(120s)
  var rng = random.new(seed)
  for branch in every_branch_of(manuscripts.read(made_up(edit rng, "one"), [])) {
    expect (branch.demands().gap is none) == could_be_told(branch)
  }
}

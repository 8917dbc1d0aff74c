// These tests try every cut of every tale with every branch, whole or with an event left out.
// They go by the printed words where they can, and keep their own account of who has what.
import ./cuts { Branch, Trunk }
import ./events { Consequence, Event }
import ./gardener { Graft, graft, prospects }
import ./helpers {
  all_people, all_things, bell, bridge_in, comb, edited, every_branch_of, grafted, jug, spindle,
}
import ./history { History }
import ./manuscripts
import ./people { Person }
import ./proofreader
import ./stories { Story }
import ./tales { Native, Tale }
import ./things { Thing }
import ./words { Backdrop }

fn every_graft_on(tale: Tale) -> List<Graft> {
  branches = tales.natives().flat_map(donor => every_branch_of(donor))
  cuts.trunks_of(tale)
    .flat_map(trunk => branches.filter_map(branch => some(graft(trunk, branch)) catch _ { none }))
}

test "no event names a person who is gone, or one from another tale" {
  tale = each(Native.all).tale()
  for joined in every_graft_on(tale) {
    var absent = all_people().filter(person => not tale.people.has(person))
    for i, text in joined.story.paragraphs() {
      for person in absent {
        expect not text.contains(person.known_as.trim_prefix("the "))
      }

      for step in joined.story.events[i].consequences {
        if step is :leaves(person) { absent.push(person) }
      }
    }
  }
}

test "no event names another tale's places, trouble or prize" {
  tale = each(Native.all).tale()
  foreign = tales.natives().filter(other => other != tale).flat_map(other => {
    Backdrop.all.map(backdrop => "{other.story().setting.describe(backdrop)}")
      + ["{other.prize().known_as.trim_prefix("the ")}"]
  })

  for joined in every_graft_on(tale) {
    text = joined.story.paragraphs().join(" ")
    for phrase in foreign { expect not text.contains(phrase) }
  }
}

test "an object is introduced once, and is named only while it's held, and used only by its holder" {
  for joined in every_graft_on(each(Native.all).tale()) {
    var holders = Map<Thing, Person>(), introduced = Set<Thing>()
    for i, text in joined.story.paragraphs() {
      event = joined.story.events[i]
      for thing in all_things() {
        if event.words.has(:thing(thing, :introduced)) {
          expect introduced.add(thing)
        } else if text.contains(thing.known_as) {
          holder = holders.get(thing) else panic("nobody has {thing} in: {text}")
          expect event.needs.has(:has(holder, thing))
        }
      }

      var in_words = copy holders
      for piece in event.words {
        if piece is :thing(thing, :taken(user)) { in_words[thing] = user }
        if piece is :thing(thing, :used(user)) { expect in_words.get(thing) == user }
      }

      for step in event.consequences {
        match step {
          :gets(person, thing) => holders[thing] = person
          :spends(spent) => expect holders.swap_remove(spent) is not none
          :leaves(person) => holders.retain((_, holder) => holder != person)
          :moves(_, _) | :does(_) => {}
        }
      }
    }
  }
}

test "each person is introduced once, before anything else is said of them" {
  for joined in every_graft_on(each(Native.all).tale()) {
    var introduced = Set<Person>()
    for piece in joined.story.events.flat_map(event => event.words) {
      if piece is :person(person, form) { expect introduced.add(person) == (form is :introduced) }
    }
  }
}

test "the last paragraph says what became of the opening's trouble" {
  tale = each(Native.all).tale()
  setting = tale.story().setting
  for joined in every_graft_on(tale) {
    ending = joined.story.paragraphs().last() else panic("a story has events")
    expect ending.contains(setting.home)
    expect ending.contains(setting.mending) or ending.contains(setting.trouble)
  }
}

const solitude: List<Text> = ["alone", "by herself", "by himself", "on her own", "on his own"]

// No needs: line can ask for this, so only the words show that an event relies on it.
test "whoever is said to be alone has no company" {
  for joined in every_graft_on(each(Native.all).tale()) {
    for i, event in joined.story.events {
      so_far = History.after(joined.story.events[..i])
      for at, piece in event.words {
        :person(person, _) = piece else continue
        some(:plain(text)) = event.words.get(at + 1) else continue
        if not solitude.any(phrase => text.cut('.').0.contains(phrase)) { continue }
        place = so_far.place_of(person)
        expect events.people_in(joined.story.events)
            .filter(other => so_far.place_of(other) == place)
          == [person]
      }
    }
  }
}

test "every bridge has one to three sentences" {
  for joined in every_graft_on(each(Native.all).tale()) {
    if joined.bridge is none { continue }
    expect 1 <= bridge_in(joined).count(".") <= 3
  }
}

test "no bridge contradicts where anyone is or has been, who has the prize or who is the rival" {
  for joined in every_graft_on(each(Native.all).tale()) { proofreader.check_bridge(joined) }
}

// Whether this is a farewell to someone whom the rest of the story has no use for.
fn is_goodbye(joined: Graft, step: Consequence) -> Bool {
  step is :moves(person, :wayside)
    and not ending_of(joined).any(event => event.needs_person(person))
}

fn ending_of(joined: Graft) -> [Event] {
  branch = joined.branch
  whole_size = branch.tale.length() - branch.first + 1
  joined.story.events.last_items(if branch.left_out is none { whole_size } else { whole_size - 1 })
}

test "without its bridge a story would fall apart, unless the bridge is only a goodbye" {
  for joined in every_graft_on(each(Native.all).tale()) {
    bridge = joined.bridge else continue
    unbridged = Story.of(joined.story.setting, joined.trunk.events() + ending_of(joined))
    expect not bridge.consequences.is_empty()
    expect (unbridged is not none) == bridge.consequences.all(step => is_goodbye(joined, step))
  }
}

// Whether the story would hold together if its bridge had these consequences.
fn holds_with(joined: Graft, consequences: [Consequence]) -> Bool {
  bridge = Event { title: "", needs: joined.bridge?.needs else [], consequences, words: [] }
  Story.of(joined.story.setting, joined.trunk.events() + [bridge] + ending_of(joined)) is not none
}

test "nothing in a bridge could be left out" {
  for joined in every_graft_on(each(Native.all).tale()) {
    bridge = joined.bridge else continue
    at_cut = joined.trunk.history()
    prize = joined.trunk.tale.prize()
    expect holds_with(joined, bridge.consequences)
    for i, step in bridge.consequences {
      // A thief who was in the lair at the cut goes back there with the prize.
      is_getaway = step is :moves(thief, :lair)
        and at_cut.place_of(thief) == :lair
        and bridge.consequences.has(:gets(thief, prize))

      // Whoever takes over as the rival has to steal the prize, even if it's in their keeping.
      is_inside_job = at_cut.holder_of(prize) is some(keeper)
        and keeper.part is not :rival
        and step == :gets(keeper, prize)
      if is_getaway or is_inside_job or is_goodbye(joined, step) { continue }

      expect not holds_with(joined, bridge.consequences[..i] + bridge.consequences[i + 1..])
    }
  }
}

test "a bridge says goodbye to just those companions who would drop out of the story" {
  for joined in every_graft_on(each(Native.all).tale()) {
    at_cut = joined.trunk.history()
    for person in all_people() {
      place = at_cut.place_of(person)
      has_left_home =
        at_cut.past.any(step => step is :moves(mover, to) and mover == person and to != :home)
      is_companion =
        place == :road or (place is not none and person.part is :friend and has_left_home)
      is_needed = ending_of(joined).any(event => event.needs_person(person))
      says_goodbye =
        joined.bridge is some(bridge) and bridge.consequences.has(:moves(person, :wayside))
      expect says_goodbye == (is_companion and not is_needed)
    }
  }
}

test "a bridge does no deed, loses nothing, and gives the prize only to the rival's player" {
  for joined in every_graft_on(each(Native.all).tale()) {
    steps = joined.bridge?.consequences else []
    rival = joined.casting.players.get(joined.branch.tale.rival())
    for step in steps {
      expect step is :moves(_, _) | :gets(_, _)
      if step is :gets(person, thing) and thing.is_prize() { expect rival == person }
    }

    if rival is some(thief) and thief.part is not :rival {
      expect thief.part is not :hero and steps.has(:gets(thief, joined.trunk.tale.prize()))
    }
  }
}

test "whoever takes an object in a bridge is said to come for it just if it was somewhere else" {
  for joined in every_graft_on(each(Native.all).tale()) {
    bridge = joined.bridge else continue
    at_cut = joined.trunk.history()
    text = bridge_in(joined)
    for step in bridge.consequences {
      :gets(taker, thing) = step else continue
      holder = at_cut.holder_of(thing) else continue
      sentence = text.split('.').first_where(part => part.contains(thing.known_as))
        else panic("the bridge doesn't speak of {thing}")
      expect sentence.contains(taker.known_as)
      expect sentence.contains(" came ") == (at_cut.place_of(taker) != at_cut.place_of(holder))
    }
  }
}

// The last paragraph with its slots left blank, which is the same under any casting.
fn last_words(joined: Graft) -> Text {
  last = joined.story.events.last() else panic("a story has events")
  last.words.map(piece => if piece is :plain(text) { text } else { "_" }).join("")
}

fn count_endings(grafts: [Graft]) -> Int { Set.of(grafts.map(joined => last_words(joined))).size }

test "one ending under two castings counts once" {
  twins = [grafted(bell, 4, jug, 5), grafted(spindle, 4, jug, 5)]
  expect twins[0].story.paragraphs().last() != twins[1].story.paragraphs().last()
  expect count_endings(twins) == 1
}

test "every tale's opening takes all five other endings, and every cut takes some" {
  for trunk in cuts.trunks_of(each(Native.all).tale()) {
    grafts = prospects(trunk, tales.natives())
    donors = Set.of(grafts.map(joined => joined.branch.tale))
    expect not donors.has(trunk.tale) and count_endings(grafts) == donors.size
    expect donors.size >= if trunk.last == 1 { 5 } else { 3 }
  }
}

// The comb's tale, once for each column of this line, with these words added to that column.
fn combs_with(at: Int, addition: Str) -> List<Text> {
  lines = edited(comb, [("the promise\n", "the promise\nexcuse: was bored\n")])
    .lines()
    .map(line => "{line}")
  columns = lines[at].split('|').map(column => "{column}")
  List.filled_by(columns.size, i => {
    var new_columns = copy columns, new_lines = copy lines
    new_columns[i].add(" {addition} ")
    new_lines[at] = new_columns.join("|")
    new_lines.join("\n")
  })
}

test "whatever a heading says, a paragraph names only those whom its event needs, and no slot" {
  addition = each("near Wren", "near Lord Hush", "near Dob", "near <dob>")
  for file in combs_with(each(0..14), addition) {
    tale = manuscripts.read(file, []) catch _ { continue }

    // A place, the prize or a person may be named after someone.
    setting = tale.story().setting
    names = tale.people.map(person => person.known_as)
      + [setting.home, setting.road, setting.lair, tale.prize().known_as, tale.prize().introduction]
    if addition != "near <dob>" and names.any(name => name.contains(addition)) { continue }

    as_donor = cuts.trunks_of(Native.bell.tale()).flat_map(trunk => prospects(trunk, [tale]))
    for joined in every_graft_on(tale) + as_donor {
      for i, text in joined.story.paragraphs() {
        expect not text.has('<')
        for person in tale.people {
          expect joined.story.events[i].needs_person(person) or not text.contains(person.known_as)
        }
      }
    }
  }
}

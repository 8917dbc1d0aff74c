import ./events { Consequence }
import ./helpers {
  all_people, all_things, bell, bridge_in, comb, deed, edited, egg, ember, every_branch_of, grafted,
  jug, slate, spindle, tale_in, what, who,
}
import ./history { History }
import ./manuscripts
import ./proofreader
import ./tales { Native }
import ./words { Backdrop }

test "an ending is retold with the trunk's people, prize, places and trouble" {
  told = grafted(bell, 5, egg, 6).story.paragraphs()
  expect told.size == 7 and told[..5] == Native.bell.tale().story().paragraphs()[..5]
  expect told[5].starts_with("That night Maren unwrapped the tide bell, only to see")
  expect told[6].contains("In Gullhaven, year after year, the boats lay on their sides in the mud")
}

test "a join that won't take is refused with the reason" {
  expect grafted(bell, 3, bell, 4) fails :same_tale
  expect grafted(bell, 4, ember, 4) fails :nobody_to_play(who("jory"))
  expect grafted(bell, 4, egg, 6) fails :missing(:has(who("maren"), what("tide_bell")))
  expect grafted(bell, 5, egg, 7) fails :missing(:after(deed("quarrel")))
  expect grafted(egg, 1, slate, 7) fails :missing(:after(deed("bargain")))
}

test "a branch that can't do without the event left out is refused with what that supplied" {
  expect grafted(jug, 3, bell, 4, left_out: 5) fails :missing(:has(who("suri"), what("rain_jug")))
  expect grafted(jug, 1, slate, each(2, 4), left_out: 5) fails :missing(:at(who("suri"), :lair))
  expect grafted(jug, 4, ember, 5, left_out: 6) fails :missing(:after(deed("invitation")))
}

test "there's no bridge when nothing is missing" {
  expect bridge_in(grafted(bell, 1, slate, 2)) == "" and bridge_in(grafted(egg, 4, slate, 5)) == ""
}

test "a bridge moves people, brings in strangers and finds objects" {
  expect bridge_in(grafted(bell, 1, jug, 5))
    == "Maren set out along the salt road before anyone could give advice. On the way Maren fell "
      + "in with a one-legged heron called Pike, who had nothing to offer but conversation. Soon "
      + "after, at the bottom of a puddle, Maren found a mirror of polished copper."
}

test "a bridge brings in whoever and whatever the event left out would have, if they're missing" {
  expect bridge_in(grafted(jug, 1, bell, 2, left_out: 3))
    .contains("a very large toad called Ambrose")
  expect bridge_in(grafted(egg, 2, bell, 3, left_out: 4))
    == "Soon after, in the window of an empty house, Corin found a little horn lantern."
  expect bridge_in(grafted(slate, 2, bell, 3, left_out: 4))
    == "Soon after, stuck in a gatepost, Anselm found a knife worn thin as a willow leaf."
}

test "a companion who has no role says goodbye" {
  expect bridge_in(grafted(bell, 5, spindle, 6))
    == "Here Pike said goodbye, having come quite far enough."
}

test "the rival steals the prize back, or someone else does if the rival is gone" {
  expect bridge_in(grafted(bell, 5, jug, 5))
    .starts_with("But that night the Salt King came creeping after")
  expect bridge_in(grafted(bell, 6, jug, 5))
    .starts_with("But Dame Whelk had thought about the tide bell")
}

test "a thief comes after the prize only if she isn't with it already" {
  expect not bridge_in(grafted(ember, 6, jug, 5)).contains("Widow Frost came creeping after")
  expect bridge_in(grafted(bell, 6, ember, 5))
    .starts_with("But Oda had thought about the tide bell for too long, and one night came")
}

test "nobody becomes the rival without stealing the prize" {
  expect grafted(jug, 5, bell, 6) fails :nobody_to_play(who("salt_king"))
}

test "a bridge is short" { expect grafted(ember, 2, bell, 5) fails :too_far(4) }

// The bell's first four events, and then this ending.
fn bell_ending_in(ending: Str) -> Text {
  "{bell.cut_text("event: The wager").0}event: The end\n{ending}"
}

test "a bridge introduces a guest who is only named, at the place where she stood in her own tale" {
  expect bridge_in(grafted(comb, 1, bell_ending_in("<maren> thought of <oda>."), 5))
    == "Meanwhile a fisherman's widow called Oda came to stay in Millbrook."

  on_the_road = bell_ending_in("needs: maren at road\n<maren> thought of <oda>.")
  expect bridge_in(grafted(comb, 1, on_the_road, 5)).ends_with(
    "Meanwhile a fisherman's widow called Oda came to stay in Millbrook, and heard so much "
      + "about Wren that she took to watching the road."
  )
}

test "a bridge introduces strangers to a branch that has no hero" {
  expect bridge_in(grafted(comb, 1, bell_ending_in("<oda> wrote to <whelk>."), 5))
    == "Meanwhile a fisherman's widow called Oda came to stay in Millbrook. Along the chalk road "
      + "came a retired pirate called Dame Whelk, who knew exactly how such things should be done."
}

test "a stranger whom the event left out moved is met where she's needed, or else where she began" {
  start =
    bell_ending_in("<oda> sighed.\nevent: Away\nthen: oda at lair\n<oda> left.\nevent: Later\n")
  expect bridge_in(grafted(comb, 1, "{start}needs: oda at lair\n<oda> sat.", 5, left_out: 6))
    .starts_with("To the Still House came a fisherman's widow called Oda,")
  expect bridge_in(grafted(comb, 1, "{start}<oda> sat.", 5, left_out: 6))
    == "Meanwhile a fisherman's widow called Oda came to stay in Millbrook."
}

test "a stranger whom the event left out introduced is met where it put him" {
  donor = edited(comb.cut_text("event: A quiet").0 + "event: The end\n<dob> sighed.", [
    ("event: Setting out", "event: A pause\nTime passed.\nevent: Setting out"),
  ])
  expect grafted(bell, 1, donor, 2, left_out: 3).story.paragraphs()[1..] == [
    "Along the salt road came a one-legged heron called Pike, who had nothing better to do.",
    "Time passed.",
    "Pike sighed.",
  ]
}

// The comb's tale with a fourth event at the lair, where Dob has got by these two steps.
fn comb_ending_at_lair(first: Str, second: Str) -> Text {
  edited(comb.cut_text("event: A quiet").0, [("shears, dob at road", "shears, {first}")])
    + "event: On\nthen: {second}\n<wren> and <dob> sighed.\n"
    + "event: In\nneeds: wren at lair, dob at lair\nAll was dark."
}

test "a stranger comes into the lair behind the hero only if his role wasn't there before her" {
  entry = "Maren followed the salt road to its end, and walked straight into the Salt House."
  together = comb_ending_at_lair("dob at road", "wren at lair, dob at lair")
  expect bridge_in(grafted(bell, 2, together, 4))
    == "{entry} Behind Maren came a one-legged heron called Pike, who had nothing better to do."

  start = each("dob at lair", "dob at lair, wren at lair", "dob at road, dob at lair")
  expect bridge_in(grafted(bell, 2, comb_ending_at_lair(start, "wren at lair"), 4))
    == "{entry} Now at the Salt House there was a one-legged heron called Pike."
}

// The comb's tale with these consequences in its fourth event, just after Wren wins the comb.
fn comb_won_then(consequences: Str) -> Text {
  comb.cut_text("event: Full sail").0
    + "event: Later\nneeds: wren has comb, dob at road, hush at lair\nthen: {consequences}\nSo.\n"
    + "event: The end\nAll was still."
}

test "a friend who has been away says goodbye, but has come far enough only beside the hero" {
  expect bridge_in(grafted(comb_won_then("dob at home"), 4, spindle, 6))
    .starts_with("Dob said goodbye to the whole business, and stayed put. Meanwhile")
  expect bridge_in(grafted(comb_won_then("dob at home, wren at home"), 4, spindle, 6))
    .starts_with("Here Dob said goodbye, having come quite far enough. Wren set out")
}

test "a hero loses heart only if the prize hasn't been won, or has been stolen again" {
  donor = edited(comb, [("tale: comb", "tale: other")])
    + "event: Home\nneeds: wren at home, dob at home\nAll was still."
  expect bridge_in(grafted(comb_won_then(each("", "dob has comb", "comb gone")), 4, donor, 5))
    == "Wren and Dob turned for home, and came at last to Millbrook."
  expect bridge_in(grafted(comb_won_then("hush has comb"), 4, donor, 5))
    == "Wren and Dob lost heart, and turned back to Millbrook."
}

// Another tale like the comb's, whose sixth event needs people to be at these places.
fn comb_needing(places: Str) -> Text {
  edited(comb, [("tale: comb", "tale: other")])
    + "event: Away\nthen: {places}\n<wren>, <dob> and <hush> sighed.\n"
    + "event: Apart\nneeds: {places}\nAll was still."
}

test "nobody promises help to a home that the hero is carrying the prize away from" {
  donor = comb_needing("wren at road, dob at home")
  expect bridge_in(grafted(comb_won_then("wren at home"), 4, donor, 6))
    == "Wren set out along the chalk road before anyone could give advice. Dob made for Millbrook "
      + "by the shortest way."
}

test "nobody promises help who brings the prize, or whom the hero follows home" {
  plain = "Dob made for Millbrook by the shortest way."
  apart = comb_needing("wren at road, dob at home")
  expect bridge_in(grafted(comb_won_then("dob has comb"), 4, apart, 6)) == plain

  both_home = comb_needing("dob at home, wren at home")
  expect bridge_in(grafted(comb_won_then("wren at lair"), 4, both_home, 6))
    == "{plain} Wren turned for home, and came at last to Millbrook."
}

test "the rival doesn't catch up like a friend who couldn't bear the waiting" {
  donor = comb_needing("wren at road, dob at road, hush at road")
  expect bridge_in(grafted(comb_won_then("hush at home"), 4, donor, 6))
    == "Lord Hush took to the chalk road, and did not stop to explain."
}

test "a stranger is introduced before finding anything, even an object of a new kind" {
  donor = edited(comb, [
    ("| blade", "| charm"),
    ("wren has shears, dob at road", "dob at road, dob has shears"),
    ("wren at road, dob at road, hush at lair, hush has comb, wren has", "hush has comb, dob has"),
    ("<wren> snipped", "<dob> snipped"),
    ("wren at road, dob at road, wren has comb", "wren has comb"),
  ])
  expect bridge_in(grafted(bell, 2, donor, 3))
    == "On the way Maren fell in with a one-legged heron called Pike, who had nothing better to "
      + "do. Soon after, under a hedge, Pike found a pair of sheep shears."
}

test "a join that would give two objects one name is refused with the name" {
  name = each("the knife", "THE Knife", "the tide bell")
  donor = edited(comb, [("blade | the shears", "charm | {name}")])
  expect grafted(bell, 3, donor, 3) fails :shared_name(name)
}

test "a name is shared only if both who bear it are in the story" {
  columns = each("blade | the knife", "charm | the lantern", "charm | Maren")
  donor = edited(comb, [("blade | the shears", columns), ("| Dob |", "| Oda |")])
  expect grafted(bell, 3, donor, 3) succeeds
}

test "a guest can't join a namesake, so another casting is used if there is one" {
  expect grafted(edited(comb, [("| Dob |", "| oda |")]), 2, bell, 5) fails :shared_name("Oda")

  two_friends = edited(comb, [
    ("| Dob |", "| Oda |"),
    ("deed:", "person: al | friend | he | Al | a mole\ndeed:"),
    ("were quiet.", "were quiet, and so did <al.introduced>."),
  ])
  expect grafted(two_friends, 1, bell, 2).casting.player(who("pike")).known_as == "Al"
}

// The tests below try every cut of every tale with every branch, whole or with an event left out.
// They go by the printed words where they can, and keep their own account of who has what.

fn every_graft_on(tale: Tale) -> List<Graft> {
  branches = tales.natives().flat_map(donor => every_branch_of(donor))
  cuts.trunks_of(tale)
    .flat_map(trunk => branches.filter_map(branch => some(graft(trunk, branch)) catch _ { none }))
}

test "no event names a person who is gone, or one from another tale" {
  tale = each(Native.all).tale()
  for joined in every_graft_on(tale) {
    var absent = all_people().filter(person => not tale.people.has(person))
    for i, text in joined.story.paragraphs() {
      for person in absent {
        expect not text.contains(person.known_as.trim_prefix("the "))
      }

      for step in joined.story.events[i].consequences {
        if step is :leaves(person) { absent.push(person) }
      }
    }
  }
}

test "no event names another tale's places, trouble or prize" {
  tale = each(Native.all).tale()
  foreign = tales.natives().filter(other => other != tale).flat_map(other => {
    Backdrop.all.map(backdrop => "{other.story().setting.describe(backdrop)}")
      + ["{other.prize().known_as.trim_prefix("the ")}"]
  })

  for joined in every_graft_on(tale) {
    text = joined.story.paragraphs().join(" ")
    for phrase in foreign { expect not text.contains(phrase) }
  }
}

test "an object is introduced once, and is named only while it's held, and used only by its holder" {
  for joined in every_graft_on(each(Native.all).tale()) {
    var holders = Map<Thing, Person>(), introduced = Set<Thing>()
    for i, text in joined.story.paragraphs() {
      event = joined.story.events[i]
      for thing in all_things() {
        if event.words.has(:thing(thing, :introduced)) {
          expect introduced.add(thing)
        } else if text.contains(thing.known_as) {
          holder = holders.get(thing) else panic("nobody has {thing} in: {text}")
          expect event.needs.has(:has(holder, thing))
        }
      }

      var in_words = copy holders
      for piece in event.words {
        if piece is :thing(thing, :taken(user)) { in_words[thing] = user }
        if piece is :thing(thing, :used(user)) { expect in_words.get(thing) == user }
      }

      for step in event.consequences {
        match step {
          :gets(person, thing) => holders[thing] = person
          :spends(spent) => expect holders.swap_remove(spent) is not none
          :leaves(person) => holders.retain((_, holder) => holder != person)
          :moves(_, _) | :does(_) => {}
        }
      }
    }
  }
}

test "each person is introduced once, before anything else is said of them" {
  for joined in every_graft_on(each(Native.all).tale()) {
    var introduced = Set<Person>()
    for piece in joined.story.events.flat_map(event => event.words) {
      if piece is :person(person, form) { expect introduced.add(person) == (form is :introduced) }
    }
  }
}

test "the last paragraph says what became of the opening's trouble" {
  tale = each(Native.all).tale()
  setting = tale.story().setting
  for joined in every_graft_on(tale) {
    ending = joined.story.paragraphs().last() else panic("a story has events")
    expect ending.contains(setting.home)
    expect ending.contains(setting.mending) or ending.contains(setting.trouble)
  }
}

const solitude: List<Text> = ["alone", "by herself", "by himself", "on her own", "on his own"]

// No needs: line can ask for this, so only the words show that an event relies on it.
test "whoever is said to be alone has no company" {
  for joined in every_graft_on(each(Native.all).tale()) {
    for i, event in joined.story.events {
      so_far = History.after(joined.story.events[..i])
      for at, piece in event.words {
        :person(person, _) = piece else continue
        some(:plain(text)) = event.words.get(at + 1) else continue
        if not solitude.any(phrase => text.cut('.').0.contains(phrase)) { continue }
        place = so_far.place_of(person)
        expect events.people_in(joined.story.events)
            .filter(other => so_far.place_of(other) == place)
          == [person]
      }
    }
  }
}

test "every bridge has one to three sentences" {
  for joined in every_graft_on(each(Native.all).tale()) {
    if joined.bridge is none { continue }
    expect 1 <= bridge_in(joined).count(".") <= 3
  }
}

test "no bridge contradicts where anyone is or has been, who has the prize or who is the rival" {
  for joined in every_graft_on(each(Native.all).tale()) { proofreader.check_bridge(joined) }
}

// Whether this is a farewell to someone whom the rest of the story has no use for.
fn is_goodbye(joined: Graft, step: Consequence) -> Bool {
  step is :moves(person, :wayside)
    and not ending_of(joined).any(event => event.needs_person(person))
}

fn ending_of(joined: Graft) -> [Event] {
  branch = joined.branch
  whole_size = branch.tale.length() - branch.first + 1
  joined.story.events.last_items(if branch.left_out is none { whole_size } else { whole_size - 1 })
}

test "without its bridge a story would fall apart, unless the bridge is only a goodbye" {
  for joined in every_graft_on(each(Native.all).tale()) {
    bridge = joined.bridge else continue
    unbridged = Story.of(joined.story.setting, joined.trunk.events() + ending_of(joined))
    expect not bridge.consequences.is_empty()
    expect (unbridged is not none) == bridge.consequences.all(step => is_goodbye(joined, step))
  }
}

// Whether the story would hold together if its bridge had these consequences.
fn holds_with(joined: Graft, consequences: [Consequence]) -> Bool {
  bridge = Event { title: "", needs: joined.bridge?.needs else [], consequences, words: [] }
  Story.of(joined.story.setting, joined.trunk.events() + [bridge] + ending_of(joined)) is not none
}

test "nothing in a bridge could be left out" {
  for joined in every_graft_on(each(Native.all).tale()) {
    bridge = joined.bridge else continue
    at_cut = joined.trunk.history()
    prize = joined.trunk.tale.prize()
    expect holds_with(joined, bridge.consequences)
    for i, step in bridge.consequences {
      // A thief who was in the lair at the cut goes back there with the prize.
      is_getaway = step is :moves(thief, :lair)
        and at_cut.place_of(thief) == :lair
        and bridge.consequences.has(:gets(thief, prize))

      // Whoever takes over as the rival has to steal the prize, even if it's in their keeping.
      is_inside_job = at_cut.holder_of(prize) is some(keeper)
        and keeper.part is not :rival
        and step == :gets(keeper, prize)
      if is_getaway or is_inside_job or is_goodbye(joined, step) { continue }

      expect not holds_with(joined, bridge.consequences[..i] + bridge.consequences[i + 1..])
    }
  }
}

test "a bridge says goodbye to just those companions who would drop out of the story" {
  for joined in every_graft_on(each(Native.all).tale()) {
    at_cut = joined.trunk.history()
    for person in all_people() {
      place = at_cut.place_of(person)
      has_left_home =
        at_cut.past.any(step => step is :moves(mover, to) and mover == person and to != :home)
      is_companion =
        place == :road or (place is not none and person.part is :friend and has_left_home)
      is_needed = ending_of(joined).any(event => event.needs_person(person))
      says_goodbye =
        joined.bridge is some(bridge) and bridge.consequences.has(:moves(person, :wayside))
      expect says_goodbye == (is_companion and not is_needed)
    }
  }
}

test "a bridge does no deed, loses nothing, and gives the prize only to the rival's player" {
  for joined in every_graft_on(each(Native.all).tale()) {
    steps = joined.bridge?.consequences else []
    rival = joined.casting.players.get(joined.branch.tale.player_of(:rival))
    for step in steps {
      expect step is :moves(_, _) | :gets(_, _)
      if step is :gets(person, thing) and thing.is_prize() { expect rival == person }
    }

    if rival is some(thief) and thief.part is not :rival {
      expect thief.part is not :hero and steps.has(:gets(thief, joined.trunk.tale.prize()))
    }
  }
}

test "whoever takes an object in a bridge is said to come for it just if it was somewhere else" {
  for joined in every_graft_on(each(Native.all).tale()) {
    bridge = joined.bridge else continue
    at_cut = joined.trunk.history()
    text = bridge_in(joined)
    for step in bridge.consequences {
      :gets(taker, thing) = step else continue
      holder = at_cut.holder_of(thing) else continue
      sentence = text.split('.').first_where(part => part.contains(thing.known_as))
        else panic("the bridge doesn't speak of {thing}")
      expect sentence.contains(taker.known_as)
      expect sentence.contains(" came ") == (at_cut.place_of(taker) != at_cut.place_of(holder))
    }
  }
}

// The last paragraph with its slots left blank, which is the same under any casting.
fn last_words(joined: Graft) -> Text {
  last = joined.story.events.last() else panic("a story has events")
  last.words.map(piece => if piece is :plain(text) { text } else { "_" }).join("")
}

fn count_endings(grafts: [Graft]) -> Int { Set.of(grafts.map(joined => last_words(joined))).size }

test "one ending under two castings counts once" {
  twins = [grafted(bell, 4, jug, 5), grafted(spindle, 4, jug, 5)]
  expect twins[0].story.paragraphs().last() != twins[1].story.paragraphs().last()
  expect count_endings(twins) == 1
}

test "every tale's opening takes all five other endings, and every cut takes some" {
  for trunk in cuts.trunks_of(each(Native.all).tale()) {
    grafts = prospects(trunk, tales.natives())
    donors = Set.of(grafts.map(joined => joined.branch.tale))
    expect not donors.has(trunk.tale) and count_endings(grafts) == donors.size
    expect donors.size >= if trunk.last == 1 { 5 } else { 3 }
  }
}

// The comb's tale, once for each column of this line, with these words added to that column.
fn combs_with(at: Int, addition: Str) -> List<Text> {
  lines = edited(comb, [("the promise\n", "the promise\nexcuse: was bored\n")])
    .lines()
    .map(line => "{line}")
  columns = lines[at].split('|').map(column => "{column}")
  List.filled_by(columns.size, i => {
    var new_columns = copy columns, new_lines = copy lines
    new_columns[i].add(" {addition} ")
    new_lines[at] = new_columns.join("|")
    new_lines.join("\n")
  })
}

test "whatever a heading says, a paragraph names only those whom its event needs, and no slot" {
  addition = each("near Wren", "near Lord Hush", "near Dob", "near <dob>")
  for file in combs_with(each(0..14), addition) {
    tale = manuscripts.read(file, []) catch _ { continue }

    // A place, the prize or a person may be named after someone.
    setting = tale.story().setting
    names = tale.people.map(person => person.known_as)
      + [setting.home, setting.road, setting.lair, tale.prize().known_as, tale.prize().introduction]
    if addition != "near <dob>" and names.any(name => name.contains(addition)) { continue }

    as_donor = cuts.trunks_of(Native.bell.tale()).flat_map(trunk => prospects(trunk, [tale]))
    for joined in every_graft_on(tale) + as_donor {
      for i, text in joined.story.paragraphs() {
        expect not text.has('<')
        for person in tale.people {
          expect joined.story.events[i].needs_person(person) or not text.contains(person.known_as)
        }
      }
    }
  }
}

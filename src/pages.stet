// What the storyteller sees. Each page is whole lines of text.
import unicode
import unicode/wrapping
import ./auditions
import ./bridges
import ./cuts { Branch, Trunk }
import ./events { Consequence, Need, Place }
import ./gardener { Graft, Refusal }
import ./people { Person }
import ./sentences
import ./tales { Tale }
import ./words { Setting }

const width = 78

// Wraps a paragraph, with `label` before its first line and as much space before the others.
pub fn paragraph(text: Str, label: Str = "") -> Text {
  var page = ""
  for i, row in wrapping.at_spaces(text, F64(width - label.size), word => F64(word.char_count())) {
    page.add(if i == 0 { "{label}{row}\n" } else { "{" ".repeat(label.size)}{row}\n" })
  }

  page
}

fn heading(title: Str) -> Text { "{title}\n{"=".repeat(unicode.display_width(title))}\n" }

pub fn list_of_tales(all: [Tale]) -> Text {
  unicode.format_table(all.map(tale => ["  {tale.name}", "{tale.title}"]), [])
}

pub fn tale(told: Tale) -> Text {
  var page = heading(told.title)
  for i, text in told.story().paragraphs() { page.add("\n" + paragraph(text, "{i + 1}  ")) }
  page
}

// The tale as the gardener sees it.
pub fn needs_and_consequences(told: Tale) -> Text {
  setting = told.story().setting
  var page = heading(told.title)
  for i, event in told.story().events {
    page.add("\n{i + 1}  {event.title}\n")
    page.add(clauses(event.needs.map(need => condition(need, setting)), "   needs: "))
    page.add(clauses(event.consequences.map(step => outcome(step, setting)), "   then:  "))
  }

  page
}

fn clauses(all: [Text], label: Str) -> Text {
  paragraph(if all.is_empty() { "nothing" } else { all.join("; ") }, label)
}

// The whole story, with nothing to show where the join is.
pub fn story(graft: Graft) -> Text {
  var page = heading(graft.trunk.tale.title)
  for text in graft.story.paragraphs() { page.add("\n" + paragraph(text)) }
  page
}

// Says how things stand at the cut, and which branches would take there.
pub fn cut(trunk: Trunk, donors: [Tale]) -> Text {
  last_event = trunk.events()[trunk.last - 1]
  var page = "You cut {trunk.tale.title} after event {trunk.last}, \"{last_event.title}\".\n"
  for person in trunk.tale.people {
    page.add(
      paragraph("{sentences.capitalized(person.known_as)} {state_at_cut(trunk, person)}.", "  ")
    )
  }

  prospects = gardener.prospects(trunk, donors)
  if prospects.is_empty() { return page + "No branch would take here.\n" }
  page.add("These branches would take. A star means that no bridge is needed.\n")
  for donor in donors {
    starts = prospects
      .filter(graft => graft.branch.tale == donor)
      .map(graft => "{graft.branch.first}{if graft.bridge is none { "*" } else { "" }}")
    if not starts.is_empty() {
      page.add("  graft {donor.name.pad_end(8)} {starts.join(" or ")}\n")
    }
  }

  page
}

fn state_at_cut(trunk: Trunk, person: Person) -> Text {
  so_far = trunk.history()
  if so_far.is_gone(person) { return "is gone" }
  if not trunk.has_met(person) { return "hasn't appeared yet" }
  place = so_far.place_of(person) else return "has been met, but has no place"
  held = trunk.tale.things.filter(thing => so_far.holder_of(thing) == person)
  carrying = if held.is_empty() { "" } else { ", with {listed(held.map(thing => thing.known_as))}" }
  "is {whereabouts(place, trunk.tale.story().setting)}{carrying}"
}

fn listed(names: [Str]) -> Text {
  if names.size < 2 { return names.join("") }
  "{names[..names.size - 1].join(", ")} and {names[names.size - 1]}"
}

pub fn new_graft(number: Int, graft: Graft) -> Text {
  var page = "The join takes.\n"
  for role, player in graft.casting.players {
    playing = if player == role { "comes as a guest" } else { "plays {role.known_as}" }
    page.add("  {sentences.capitalized(player.known_as)} {playing}, the {role.part.name}.\n")
  }

  for thing, prop in graft.casting.props {
    if prop != thing {
      page.add("  {sentences.capitalized(prop.known_as)} will stand in for {thing.known_as}.\n")
    }
  }

  if graft.bridge is some(bridge) {
    page.add("The gardener adds a bridge:\n")
    page.add(paragraph(words.render(bridge.words, graft.story.setting), "  "))
  } else {
    page.add("Nothing is missing, so it needs no bridge.\n")
  }

  page + "To read the whole story, type: read {number}\n"
}

pub fn refusal(trunk: Trunk, branch: Branch, reason: Refusal) -> Text {
  why = match reason {
    :same_tale => "The branch has to come from another tale."
    :nobody_to_play(role) => "Nobody is free to play {role.known_as}, the {role.part.name}.{why_so_few(trunk, branch, role)}"
    :missing(need) => "The branch assumes that {condition(need, trunk.tale.story().setting)}, and no bridge can do so much."
    :shared_name(name) => "The story would have two called {name}, and no way to tell them apart."
    :too_far(count) => "Too much is missing. The bridge would run to {count} sentences, and "
      + "{bridges.max_sentences} is all that it can bear."
  }

  paragraph("The join won't take. {why}")
}

fn why_so_few(trunk: Trunk, branch: Branch, role: Person) -> Text {
  so_far = trunk.history()
  var text = ""
  for person in trunk.tale.people {
    if so_far.is_gone(person) {
      text.add(" {sentences.capitalized(person.known_as)} is gone.")
    } else if person.part == role.part
        and auditions.is_ruled_out_by_meeting(trunk, person, branch.wants(), role) {
      text.add(" {sentences.capitalized(person.known_as)} has been met already.")
    }
  }

  if text.is_empty() { " There are too few people to go round." } else { text }
}

pub fn condition(need: Need, setting: Setting) -> Text {
  match need {
    :stranger(person) => "{person.known_as} hasn't appeared yet"
    :known(person) => "{person.known_as} has appeared, and isn't gone"
    :at(person, place) => "{person.known_as} is {whereabouts(place, setting)}"
    :unseen(thing) => "{thing.known_as} hasn't appeared yet"
    :has(person, thing) => "{person.known_as} has {thing.known_as}"
    :after(deed) => "{deed.known_as} has happened"
  }
}

pub fn outcome(step: Consequence, setting: Setting) -> Text {
  match step {
    :moves(person, place) => condition(:at(person, place), setting)
    :leaves(person) => "{person.known_as} is gone"
    :gets(person, thing) => condition(:has(person, thing), setting)
    :spends(thing) => "{thing.known_as} is no more"
    :does(deed) => condition(:after(deed), setting)
  }
}

fn whereabouts(place: Place, setting: Setting) -> Text {
  match place {
    :home => "in {setting.home}"
    :road => "on {setting.road}"
    :wayside => "by the wayside"
    :lair => "at {setting.lair}"
  }
}

// Draws each tale that has grafts as a trunk, with its branches where they were attached.
pub fn orchard(roots: [Tale], grafts: [Graft]) -> Text {
  if grafts.is_empty() { return "Nothing has been grafted yet.\n" }
  roots
    .filter(root => grafts.any(graft => graft.trunk.tale == root))
    .map(root => tree(root, grafts))
    .join("\n")
}

fn tree(root: Tale, grafts: [Graft]) -> Text {
  var page = "{root.title}\n"
  for i, event in root.story().events {
    page.add("  {i + 1} {event.title}\n")
    for at, graft in grafts {
      if graft.trunk.tale == root and graft.trunk.last == i + 1 {
        page.add("  |\\__ [{at + 1}] {twig(graft)}\n")
      }
    }
  }

  page
}

fn twig(graft: Graft) -> Text {
  branch = graft.branch
  ending = branch.tale.story().events.last() else panic("a tale has events")
  joint = if graft.bridge is none { "" } else { "a bridge, then " }
  without = if branch.left_out is some(number) { ", without {number}" } else { "" }
  "{ending.title} ({joint}{branch.tale.name} from event {branch.first}{without})"
}

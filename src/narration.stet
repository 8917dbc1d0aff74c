// The words for each thing that a bridge can do. Each sentence goes by the scene just before it,
// and may imply only what the story bears out. proofreader.tests lists what each implies.
import ./events { Place }
import ./people { Person }
import ./scenes { Scene }
import ./things { Thing }
import ./words { Piece, Roster }

// Fills in the gardener's own words, which have the slots <who>, <hero> and <what>. <who> names the
// whole party, and its other forms are for a party of one. No text from a tale goes into a
// template, since it would be searched for slots and for the ends of sentences.
fn phrase(
  template: Str,
  party: [Person],
  hero: Person? = none,
  what: Thing? = none,
) -> List<Piece> {
  var roster = Roster {}
  for i, person in party {
    roster.people[if i == 0 { "who" } else { "who{i}" }] = person
  }

  everyone = roster.people.map((key, _) => "<{key}>").join(" and ")
  if hero is some(person) { roster.people["hero"] = person }
  if what is some(thing) { roster.things["what"] = thing }
  words.parse(template.replace("<who>", everyone), roster) catch e {
    panic("a bridge has the bad slot {e.slot}")
  }
}

// The thief takes the prize from its holder to the lair.
pub fn theft(scene: Scene, thief: Person, holder: Person) -> List<Piece> {
  is_at_lair = scene.so_far.meets(:at(holder, :lair))
  away = if is_at_lair { "into the depths of <lair>" } else { "to <lair>" }
  template = if thief.part is :rival {
    "But that night <who> {rivals_theft(scene, thief, holder)}, and carried it off {away}."
  } else {
    "But <who> had thought about <what.mentioned> for too long, and one night "
      + "{successors_theft(scene, thief, holder)} with it {away}, where there was a vacancy."
  }

  phrase(template, [thief], what: scene.trunk.tale.prize())
}

fn rivals_theft(scene: Scene, thief: Person, holder: Person) -> Text {
  approach = if are_together(scene, thief, holder) {
    "had a change of heart"
  } else if scene.so_far.has_traveled(holder) {
    "came creeping after"
  } else {
    "came creeping up"
  }

  has_had_it = scene.so_far.holders_of(scene.trunk.tale.prize()).has(thief)
  "{approach}, stole <what.taken>{if has_had_it { " back" } else { "" }}"
}

fn successors_theft(scene: Scene, thief: Person, holder: Person) -> Str {
  if are_together(scene, thief, holder) { "made off" } else { "came creeping up and made off" }
}

fn are_together(scene: Scene, one: Person, other: Person) -> Bool {
  scene.so_far.place_of(one) == scene.so_far.place_of(other)
}

// Companions who have come along drop out by the wayside.
pub fn parting(party: [Person]) -> List<Piece> {
  phrase("Here <who> said goodbye, having come quite far enough.", party)
}

// Companions drop out wherever they are.
pub fn staying(party: [Person]) -> List<Piece> {
  phrase("<who> said goodbye to the whole business, and stayed put.", party)
}

pub fn journey(scene: Scene, party: [Person], from: Place, to: Place) -> List<Piece> {
  phrase("<who> {way_to_go(scene, party, from, to)}.", party)
}

// The last arm for each place takes nothing for granted.
fn way_to_go(scene: Scene, party: [Person], from: Place, to: Place) -> Str {
  has_hero = party.any(person => scene.hero_player() == person)
  has_villain = party.any(person => is_villain(scene, person))
  match (from, to) {
    (_, :home) if has_hero and is_empty_handed(scene, party) =>
      "lost heart, and turned back to <home>"
    (_, :home) if has_hero => "turned for home, and came at last to <home>"
    (_, :home) if not has_villain and is_help_coming(scene, party) =>
      "hurried off to <home>, to say that help was coming"
    (_, :home) => "made for <home> by the shortest way"

    (:home, :road) if has_hero => "set out along <road> before anyone could give advice"
    (:home, :road) if not has_villain and protagonist_keeps_to(scene, [:road]) =>
      "could not bear the waiting in <home>, and caught up by a short cut"
    (:lair, :road)
      if is_empty_handed(scene, party) and party.all(person => scene.so_far.has_traveled(person)) =>
        "slipped out of <lair>, and went back down <road> to think again"
    (:wayside, :road) if protagonist_keeps_to(scene, [:road, :lair]) =>
      "could not stop wondering how it would all end, and came hurrying after"
    (_, :road) => "took to <road>, and did not stop to explain"

    (_, :lair) if has_hero => "followed <road> to its end, and walked straight into <lair>"
    (:road, :lair) if party.all(person => scene.so_far.has_been(person, :lair)) =>
      "thought better of the whole thing, and went back to <lair>"
    (_, :lair) => "made for <lair> by the shortest way"

    (_, :wayside) => "sat down by the wayside"
  }
}

// The protagonist is at one of these places, and isn't about to leave for any other.
fn protagonist_keeps_to(scene: Scene, places: [Place]) -> Bool {
  protagonist = scene.protagonist()
  places.any(place => scene.so_far.meets(:at(protagonist, place)))
    and not scene.wants.any(
      need => need is :at(person, to) and person == protagonist and not places.has(to)
    )
}

// The party doesn't have the prize, and it has never been won or else has been stolen again.
fn is_empty_handed(scene: Scene, party: [Person]) -> Bool {
  holders = scene.so_far.holders_of(scene.trunk.tale.prize())
  last = holders.last() else panic("a tale's first event gives the prize to someone")
  not party.has(last)
    and (is_villain(scene, last) or not holders.any(holder => holder.part is :hero | :friend))
}

// The protagonist is still away, these messengers don't have the prize, and it hasn't just been
// safe at home.
fn is_help_coming(scene: Scene, party: [Person]) -> Bool {
  if not protagonist_keeps_to(scene, [:road, :wayside, :lair]) { return false }
  holder = scene.so_far.holder_of(scene.trunk.tale.prize()) else return true
  was_home =
    scene.trunk.history().meets(:at(holder, :home)) or scene.so_far.meets(:at(holder, :home))
  not party.has(holder) and (is_villain(scene, holder) or not was_home)
}

fn is_villain(scene: Scene, person: Person) -> Bool {
  person.part is :rival or scene.rival_player() == person
}

pub fn arrival(scene: Scene, stranger: Person, place: Place) -> List<Piece> {
  way = way_in(scene, scene.role_of(stranger), place)
  ending = if way.gives_excuse { ", who {scene.branch.tale.excuse}." } else { "." }
  phrase(way.template, [stranger], scene.hero_player()) + [Piece.plain(ending)]
}

// The ways in which a stranger comes into the story.
table Arrival   | gives_excuse: Bool | template: Str {
  stays         | false              | "Meanwhile <who.introduced> came to stay in <home>"
  watches_road  | false              | "Meanwhile <who.introduced> came to stay in <home>, and heard so much about <hero> that <who.they> took to watching the road"
  is_at_lair    | false              | "Now at <lair> there was <who.introduced>"
  comes_to_lair | true               | "To <lair> came <who.introduced>"
  follows_hero  | true               | "Behind <hero> came <who.introduced>"
  comes_along   | true               | "Along <road> came <who.introduced>"
  falls_in      | true               | "On the way <hero> fell in with <who.introduced>"
  waits         | false              | "Meanwhile <who.introduced> was waiting beside <road>, in the hope of company"
}

// How the role's player comes to be at this place.
fn way_in(scene: Scene, role: Person, place: Place) -> Arrival {
  if place is :lair and scene.branch.lives_at_lair(role) { return :is_at_lair }
  if scene.hero_player() is some(hero) and scene.so_far.place_of(hero) is some(hero_at) {
    has_moved = scene.trunk.history().place_of(hero) is some(start) and hero_at != start
    return match place {
      :home if has_moved or hero_at != :home => :watches_road
      :home => :stays
      :lair if hero_at == :lair and scene.branch.follows_hero_to_lair(role) => :follows_hero
      :lair => :is_at_lair
      :road | :wayside if has_moved or hero_at == :road => :falls_in
      :road | :wayside => :waits
    }
  }

  // There's no hero in the story for the stranger to meet.
  match place {
    :home => :stays
    :lair => :comes_to_lair
    :road | :wayside => :comes_along
  }
}

// `last_finder` is whoever found something in the sentence before.
pub fn finding(scene: Scene, finder: Person, thing: Thing, last_finder: Person?) -> List<Piece> {
  later = if scene.so_far.meets(:at(finder, :road)) { "And farther on" } else { "And after that" }
  when = if last_finder is none { "Soon after" } else { later }
  who = if last_finder == finder { "<who.they>" } else { "<who>" }
  phrase(
    "{when}, {hiding_place(thing.kind)}, {who} found <what.introduced>.",
    [finder],
    what: thing,
  )
}

table hiding_place(kind: Str) -> Str {
  "blade"  => "stuck in a gatepost"
  "light"  => "in the window of an empty house"
  "cord"   => "coiled behind a milestone"
  "food"   => "on a stile where it had been left for the fairies"
  "pipe"   => "in last year's crow's nest"
  "mirror" => "at the bottom of a puddle"
  else     => "under a hedge"
}

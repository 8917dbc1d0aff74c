// Writes the event that goes between a trunk and a branch, with a sentence for each thing missing.
// A sentence may imply only what the story bears out. proofreader.tests lists what each implies.
import ./castings { Casting }
import ./cuts { Branch, Trunk }
import ./events { Consequence, Event, Need, Place }
import ./history { History, is_met }
import ./people { Person }
import ./things { Thing }
import ./words { Piece, Roster }

// Any more, and the gardener would be telling the story and not joining it.
pub const max_sentences = 3

pub data Bridge { event: Event, sentence_count: Int }

type Draft {
  trunk: Trunk,
  branch: Branch,
  casting: Casting,
  wants: List<Need>,  // the branch's, in terms of the trunk's characters
  so_far: History,    // includes what the bridge has done
  sentences: List<List<Piece>> = [],
  needs: List<Need> = [],
  consequences: List<Consequence> = [],
}

// The opening meets every want, no companion is left without a role, and the rival's role doesn't
// go to someone who has yet to turn thief.
pub spec fn lacks_nothing(past: [Consequence], casting: Casting, wants: [Need]) -> Bool {
  (every need in wants { is_met(past, need) })
    and (every person: Person {
      if is_companion(past, person) {
        any _, player in casting.players { player == person }
      }
    })
    and every role, player in casting.players {
      if role.part is :rival { player.part is :rival }
    }
}

// Anyone on the road, or a friend who has been away from home.
spec fn is_companion(past: [Consequence], person: Person) -> Bool {
  is_met(past, :at(person, :road))
    or (person.part is :friend
      and is_met(past, :known(person))
      and any place: Place { place != :home and past.has(:moves(person, place)) })
}

// Supplies what it can of `wants`, and returns none if it has nothing to add. It never wins the
// prize for the hero or makes up a deed, since that is a tale's own work.
pub fn draft(trunk: Trunk, branch: Branch, casting: Casting, wants: [Need]) -> Bridge? {
  claim if lacks_nothing(trunk.history().past, casting, wants) { result is none }

  var bridge = Draft { trunk, branch, casting, wants, so_far: trunk.history() }
  bridge.steal_prize()
  bridge.say_farewells()
  bridge.travel()
  bridge.meet_strangers()
  bridge.find_things()
  if bridge.sentences.is_empty() { return none }

  pieces = bridge.sentences.join([Piece.plain(" ")])
  event = Event.of("The bridge", bridge.needs, bridge.consequences, pieces)
  Bridge { event, sentence_count: bridge.sentences.size }
}

// Fills in the gardener's own words, which have the slots <who>, <hero> and <what>. <who> names the
// whole party, and its other forms are for a party of one. No text from a tale goes into a
// template, since it would be searched for slots and for the ends of sentences.
fn phrase(
  template: Str,
  party: [Person],
  hero: Person? = none,
  what: Thing? = none,
) -> List<Piece> {
  var roster = Roster {}
  for i, person in party {
    roster.people[if i == 0 { "who" } else { "who{i}" }] = person
  }

  everyone = roster.people.map((key, _) => "<{key}>").join(" and ")
  if hero is some(person) { roster.people["hero"] = person }
  if what is some(thing) { roster.things["what"] = thing }
  words.parse(template.replace("<who>", everyone), roster) catch e {
    panic("a bridge has the bad slot {e.slot}")
  }
}

fn Draft.add(edit self, sentence: [Piece], consequences: [Consequence]) {
  @sentences.push(sentence)
  @consequences.extend(consequences)
  @so_far.past.extend(consequences)
}

spec fn Draft.is_needless(self) -> Bool { lacks_nothing(@so_far.past, @casting, @wants) }

fn Draft.missing(self) -> List<Need> {
  claim if @is_needless() { result.is_empty() }

  @wants.filter(need => not @so_far.meets(need))
}

// Whoever plays the branch's hero or rival, or none if the branch goes on without that role.
fn Draft.hero_player(self) -> Person? { @casting.players.get(@branch.tale.player_of(:hero)) }
fn Draft.rival_player(self) -> Person? { @casting.players.get(@branch.tale.player_of(:rival)) }

// The one whom a listener is following, even if the branch has no use for a hero.
fn Draft.protagonist(self) -> Person { @hero_player() else @trunk.tale.player_of(:hero) }

fn Draft.is_villain(self, person: Person) -> Bool {
  person.part is :rival or @rival_player() == person
}

// Puts the prize back in the lair. If the rival is gone, the one who takes over the role turns
// thief.
fn Draft.steal_prize(edit self) {
  claim if (old self).is_needless() { identical(self, old self) }

  prize = @trunk.tale.prize()
  thief = @rival_player() else return
  holder = @so_far.holder_of(prize) else return
  is_rival = thief.part is :rival
  if not @wants.has(:has(thief, prize)) or (is_rival and holder == thief) { return }

  is_with_prize = @so_far.place_of(thief) == @so_far.place_of(holder)
  away = if @so_far.meets(:at(holder, :lair)) { "into the depths of <lair>" } else { "to <lair>" }
  sentence = if is_rival {
    approach = if @so_far.has_traveled(holder) { "came creeping after" } else { "came creeping up" }
    turn = if is_with_prize { "had a change of heart" } else { approach }
    back = if @so_far.holders_of(prize).has(thief) { " back" } else { "" }
    "But that night <who> {turn}, stole <what.taken>{back}, and carried it off {away}."
  } else {
    theft = if is_with_prize { "made off" } else { "came creeping up and made off" }
    "But <who> had thought about <what.mentioned> for too long, and one night {theft} "
      + "with it {away}, where there was a vacancy."
  }

  @needs.push(:has(holder, prize))
  @add(phrase(sentence, [thief], what: prize), [:gets(thief, prize), :moves(thief, :lair)])
}

// A companion who has no role would otherwise drop out of the story without a word.
fn Draft.say_farewells(edit self) {
  claim if (old self).is_needless() { identical(self, old self) }

  idle = @trunk.tale.people.filter(person => @is_idle(person))
  if idle.is_empty() { return }
  if idle.all(person => @has_come_along(person)) {
    sentence = "Here <who> said goodbye, having come quite far enough."
    @add(phrase(sentence, idle), idle.map(person => :moves(person, :wayside)))
  } else {
    @add(phrase("<who> said goodbye to the whole business, and stayed put.", idle), [])
  }
}

// Whether they've come some way, and are with the protagonist if she has a place.
fn Draft.has_come_along(self, person: Person) -> Bool {
  here = @so_far.place_of(@protagonist())
  @so_far.has_traveled(person) and (here is none or here == @so_far.place_of(person))
}

fn Draft.is_idle(self, person: Person) -> Bool {
  claim result == (is_companion(@so_far.past, person) and not @casting.has_player(person))

  not @casting.has_player(person)
    and (@so_far.meets(:at(person, :road))
      or (person.part is :friend
        and @so_far.meets(:known(person))
        and Place.all.any(place => place != :home and @so_far.has_been(person, place))))
}

// Those who have the same way to go share a sentence.
fn Draft.travel(edit self) {
  claim if (old self).is_needless() { identical(self, old self) }

  var parties = Map<(Place, Place), List<Person>>()
  for need in @missing() {
    if need is :at(person, to) and @so_far.place_of(person) is some(from) {
      parties.get_or_insert((from, to), []).push(person)
    }
  }

  for (from, to), party in parties {
    sentence = "<who> {@journey(party, from, to)}."
    @add(phrase(sentence, party), party.map(person => :moves(person, to)))
  }
}

// The last arm for each place takes nothing for granted.
fn Draft.journey(self, party: [Person], from: Place, to: Place) -> Str {
  has_hero = party.any(person => @hero_player() == person)
  has_villain = party.any(person => @is_villain(person))
  match (from, to) {
    (_, :home) if has_hero and @is_empty_handed(party) => "lost heart, and turned back to <home>"
    (_, :home) if has_hero => "turned for home, and came at last to <home>"
    (_, :home) if not has_villain and @is_help_coming(party) =>
      "hurried off to <home>, to say that help was coming"
    (_, :home) => "made for <home> by the shortest way"

    (:home, :road) if has_hero => "set out along <road> before anyone could give advice"
    (:home, :road) if not has_villain and @protagonist_keeps_to([:road]) =>
      "could not bear the waiting in <home>, and caught up by a short cut"
    (:lair, :road)
      if @is_empty_handed(party) and party.all(person => @so_far.has_traveled(person)) =>
        "slipped out of <lair>, and went back down <road> to think again"
    (:wayside, :road) if @protagonist_keeps_to([:road, :lair]) =>
      "could not stop wondering how it would all end, and came hurrying after"
    (_, :road) => "took to <road>, and did not stop to explain"

    (_, :lair) if has_hero => "followed <road> to its end, and walked straight into <lair>"
    (:road, :lair) if party.all(person => @so_far.has_been(person, :lair)) =>
      "thought better of the whole thing, and went back to <lair>"
    (_, :lair) => "made for <lair> by the shortest way"

    (_, :wayside) => "sat down by the wayside"
  }
}

// The protagonist is at one of these places, and isn't about to leave for any other.
fn Draft.protagonist_keeps_to(self, places: [Place]) -> Bool {
  protagonist = @protagonist()
  places.any(place => @so_far.meets(:at(protagonist, place)))
    and not @wants.any(
      need => need is :at(person, to) and person == protagonist and not places.has(to)
    )
}

// The party doesn't have the prize, and it has never been won or else has been stolen again.
fn Draft.is_empty_handed(self, party: [Person]) -> Bool {
  holders = @so_far.holders_of(@trunk.tale.prize())
  last = holders.last() else panic("a tale's first event gives the prize to someone")
  not party.has(last)
    and (@is_villain(last) or not holders.any(holder => holder.part is :hero | :friend))
}

// The hero is still away, these messengers don't have the prize, and it hasn't just been safe at
// home.
fn Draft.is_help_coming(self, party: [Person]) -> Bool {
  if not @protagonist_keeps_to([:road, :wayside, :lair]) { return false }
  holder = @so_far.holder_of(@trunk.tale.prize()) else return true
  was_home = @trunk.history().meets(:at(holder, :home)) or @so_far.meets(:at(holder, :home))
  not party.has(holder) and (@is_villain(holder) or not was_home)
}

fn Draft.meet_strangers(edit self) {
  claim if (old self).is_needless() { identical(self, old self) }

  for need in @missing() {
    (:at(person, _) | :known(person) | :has(person, _)) = need else continue
    if not @so_far.meets(:stranger(person)) { continue }

    place = @meeting_place(person)
    arrival = @arrival(@role_of(person), place)
    ending = if arrival.gives_excuse { ", who {@branch.tale.excuse}." } else { "." }
    pieces = phrase(arrival.template, [person], @hero_player()) + [Piece.plain(ending)]
    @add(pieces, [:moves(person, place)])
  }
}

// Where the branch wants the player, or else where the role stood in its own tale. The two can
// differ if the event left out moved the role.
fn Draft.meeting_place(self, player: Person) -> Place {
  for need in @wants {
    if need is :at(person, place) and person == player { return place }
  }

  @branch.place_of(@role_of(player))
    else panic("a want was met before the branch, or by the event left out")
}

fn Draft.role_of(self, player: Person) -> Person {
  @casting.players.keys().first_where(role => @casting.player(role) == player)
    else panic("only players are wanted")
}

// The ways in which a stranger comes into the story.
table Arrival   | gives_excuse: Bool | template: Str {
  stays         | false              | "Meanwhile <who.introduced> came to stay in <home>"
  watches_road  | false              | "Meanwhile <who.introduced> came to stay in <home>, and heard so much about <hero> that <who.they> took to watching the road"
  is_at_lair    | false              | "Now at <lair> there was <who.introduced>"
  comes_to_lair | true               | "To <lair> came <who.introduced>"
  follows_hero  | true               | "Behind <hero> came <who.introduced>"
  comes_along   | true               | "Along <road> came <who.introduced>"
  falls_in      | true               | "On the way <hero> fell in with <who.introduced>"
  waits         | false              | "Meanwhile <who.introduced> was waiting beside <road>, in the hope of company"
}

// How the role's player comes to be at this place.
fn Draft.arrival(self, role: Person, place: Place) -> Arrival {
  if place is :lair and @branch.lives_at_lair(role) { return :is_at_lair }
  if @hero_player() is some(hero) and @so_far.place_of(hero) is some(hero_at) {
    has_moved = @trunk.history().place_of(hero) is some(start) and hero_at != start
    return match place {
      :home if has_moved or hero_at != :home => :watches_road
      :home => :stays
      :lair if hero_at == :lair and @branch.follows_hero_to_lair(role) => :follows_hero
      :lair => :is_at_lair
      :road | :wayside if has_moved or hero_at == :road => :falls_in
      :road | :wayside => :waits
    }
  }

  // There's no hero in the story for the stranger to meet.
  match place {
    :home => :stays
    :lair => :comes_to_lair
    :road | :wayside => :comes_along
  }
}

fn Draft.find_things(edit self) {
  claim if (old self).is_needless() { identical(self, old self) }

  var last_finder: Person? = none
  for need in @missing() {
    :has(person, thing) = need else continue
    if not @so_far.meets(:unseen(thing)) { continue }

    later = if @so_far.meets(:at(person, :road)) { "And farther on" } else { "And after that" }
    when = if last_finder is none { "Soon after" } else { later }
    who = if last_finder == person { "<who.they>" } else { "<who>" }
    sentence = "{when}, {hiding_place(thing.kind)}, {who} found <what.introduced>."
    @add(phrase(sentence, [person], what: thing), [:gets(person, thing)])
    last_finder = person
  }
}

table hiding_place(kind: Str) -> Str {
  "blade"  => "stuck in a gatepost"
  "light"  => "in the window of an empty house"
  "cord"   => "coiled behind a milestone"
  "food"   => "on a stile where it had been left for the fairies"
  "pipe"   => "in last year's crow's nest"
  "mirror" => "at the bottom of a puddle"
  else     => "under a hedge"
}

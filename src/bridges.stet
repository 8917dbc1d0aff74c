// Writes the event that goes between a trunk and a branch, with a sentence for each thing missing.
import ./castings { Casting }
import ./cuts { Branch, Trunk }
import ./events { Consequence, Event, Need, Place }
import ./history { History, is_met }
import ./people { Person }
import ./things { Thing }
import ./words { Piece, Roster }

// Any more, and the gardener would be telling the story and not joining it.
pub const max_sentences = 3

pub data Bridge { event: Event, sentence_count: Int }

type Draft {
  trunk: Trunk,
  branch: Branch,
  casting: Casting,
  wants: List<Need>,  // the branch's, in terms of the trunk's characters
  so_far: History,    // includes what the bridge has done
  sentences: List<List<Piece>> = [],
  needs: List<Need> = [],
  consequences: List<Consequence> = [],
}

// The opening meets every want, no companion is left without a role, and the rival's role doesn't
// go to someone who has yet to turn thief.
pub spec fn lacks_nothing(past: [Consequence], casting: Casting, wants: [Need]) -> Bool {
  (every need in wants { is_met(past, need) })
    and (every person: Person {
      if is_companion(past, person) {
        any _, player in casting.players { player == person }
      }
    })
    and every role, player in casting.players {
      if role.part is :rival { player.part is :rival }
    }
}

// Anyone on the road, or a friend who has been away from home.
spec fn is_companion(past: [Consequence], person: Person) -> Bool {
  is_met(past, :at(person, :road))
    or (person.part is :friend
      and is_met(past, :known(person))
      and any place: Place { place != :home and past.has(:moves(person, place)) })
}

// Supplies what it can of `wants`, and returns none if it has nothing to add. It never wins the
// prize for the hero or makes up a deed, since that is a tale's own work.
pub fn draft(trunk: Trunk, branch: Branch, casting: Casting, wants: [Need]) -> Bridge? {
  claim if lacks_nothing(trunk.history().past, casting, wants) { result is none }

  var bridge = Draft { trunk, branch, casting, wants, so_far: trunk.history() }
  bridge.steal_prize()
  bridge.say_farewells()
  bridge.travel()
  bridge.meet_strangers()
  bridge.find_things()
  if bridge.sentences.is_empty() { return none }

  pieces = bridge.sentences.join([Piece.plain(" ")])
  event = Event.of("The bridge", bridge.needs, bridge.consequences, pieces)
  Bridge { event, sentence_count: bridge.sentences.size }
}

// The gardener's own words, with the slots <who>, <lead> and <what>. Nothing from a tale goes into
// the template, since two tales may have the same keys, and an excuse may look like a slot.
fn phrase(
  template: Str,
  who: Person? = none,
  lead: Person? = none,
  what: Thing? = none,
) -> List<Piece> {
  var roster = Roster {}
  if who is some(person) { roster.people["who"] = person }
  if lead is some(person) { roster.people["lead"] = person }
  if what is some(thing) { roster.things["what"] = thing }
  parse(template, roster)
}

fn parse(template: Str, roster: Roster) -> List<Piece> {
  words.parse(template, roster) catch e { panic("a bridge has the bad slot {e.slot}") }
}

fn Draft.add(edit self, sentence: [Piece], consequences: [Consequence]) {
  @sentences.push(sentence)
  @consequences.extend(consequences)
  @so_far.past.extend(consequences)
}

spec fn Draft.is_needless(self) -> Bool { lacks_nothing(@so_far.past, @casting, @wants) }

fn Draft.missing(self) -> List<Need> {
  claim if @is_needless() { result.is_empty() }

  @wants.filter(need => not @so_far.meets(need))
}

// Whoever plays the hero, or none if the branch goes on without one.
fn Draft.lead(self) -> Person? { @casting.players.get(@branch.tale.player_of(:hero)) }

// Puts the prize back in the lair. If the rival is gone, the one who takes over the role turns
// thief.
fn Draft.steal_prize(edit self) {
  claim if (old self).is_needless() { identical(self, old self) }

  prize = @trunk.tale.prize()
  thief = @casting.players.get(@branch.tale.player_of(:rival)) else return
  holder = @so_far.holder_of(prize) else return
  is_rival = thief.part is :rival
  if not @wants.has(:has(thief, prize)) or (is_rival and holder == thief) { return }

  is_with_prize = @so_far.place_of(thief) == @so_far.place_of(holder)
  sentence = if is_rival {
    turn = if is_with_prize { "had a change of heart" } else { "came creeping after" }
    "But that night <who> {turn}, stole <what.taken> back, and carried it off to <lair>."
  } else {
    theft = if is_with_prize { "made off" } else { "came creeping up and made off" }
    "But <who> had thought about <what.mentioned> for too long, and one night {theft} "
      + "with it to <lair>, where there was a vacancy."
  }

  @needs.push(:has(holder, prize))
  @add(phrase(sentence, thief, what: prize), [:gets(thief, prize), :moves(thief, :lair)])
}

// A companion who has no role would otherwise drop out of the story without a word.
fn Draft.say_farewells(edit self) {
  claim if (old self).is_needless() { identical(self, old self) }

  idle = @trunk.tale.people.filter(person => @is_idle(person))
  if idle.is_empty() { return }
  @add(
    tell_of(idle, "Here <party> said goodbye, having come quite far enough."),
    idle.map(person => :moves(person, :wayside)),
  )
}

fn Draft.is_idle(self, person: Person) -> Bool {
  claim result == (is_companion(@so_far.past, person) and not @casting.has_player(person))

  not @casting.has_player(person)
    and (@so_far.meets(:at(person, :road))
      or (person.part is :friend and @so_far.meets(:known(person))))
}

// Those who have the same way to go share a sentence.
fn Draft.travel(edit self) {
  claim if (old self).is_needless() { identical(self, old self) }

  var parties = Map<(Place, Place), List<Person>>()
  for need in @missing() {
    if need is :at(person, to) and @so_far.place_of(person) is some(from) {
      parties.get_or_insert((from, to), []).push(person)
    }
  }

  for (from, to), party in parties {
    has_lead = party.any(person => @lead() == person)
    sentence = "<party> {journey(from, to, has_lead)}."
    @add(tell_of(party, sentence), party.map(person => :moves(person, to)))
  }
}

table journey(from: Place, to: Place, has_lead: Bool) -> Str {
  _     | :home    | true  => "lost heart, and turned back to <home>"
  _     | :home    | false => "hurried off to <home>, to say that help was coming"
  :home | :road    | true  => "set out along <road> before anyone could give advice"
  :home | :road    | false => "could not bear the waiting in <home>, and caught up by a short cut"
  :lair | :road    | _     => "slipped out of <lair>, and went back down <road> to think again"
  _     | :road    | _     => "could not stop wondering how it would all end, and came hurrying after"
  _     | :lair    | true  => "followed <road> to its end, and walked straight into <lair>"
  :road | :lair    | false => "thought better of the whole thing, and went back to <lair>"
  _     | :lair    | false => "made for <lair> by the shortest way"
  _     | :wayside | _     => "sat down by the wayside"
}

fn Draft.meet_strangers(edit self) {
  claim if (old self).is_needless() { identical(self, old self) }

  for need in @missing() {
    (:at(person, _) | :known(person) | :has(person, _)) = need else continue
    if not @so_far.meets(:stranger(person)) { continue }

    place = @meeting_place(person)
    lead = if @lead() is some(hero) and @so_far.meets(:known(hero)) { hero } else { none }
    var pieces = phrase(arrival(place, lead is not none), person, lead)
    if place is not :home { pieces.push(:plain(" who {@branch.tale.excuse}.")) }
    @add(pieces, [:moves(person, place)])
  }
}

// Where the branch wants the player, or else where the role stood in its own tale. The two can
// differ if the event left out moved the role.
fn Draft.meeting_place(self, player: Person) -> Place {
  for need in @wants {
    if need is :at(person, place) and person == player { return place }
  }

  role = @casting.players.keys().first_where(role => @casting.player(role) == player)
    else panic("only players are wanted")
  @branch.place_of(role) else panic("a want was met before the branch, or by the event left out")
}

table arrival(place: Place, has_lead: Bool) -> Str {
  :home | true  => "Meanwhile <who.introduced> came to stay in <home>, and heard so much about <lead> that <who.they> took to watching the road."
  :home | false => "Meanwhile <who.introduced> came to stay in <home>."
  :lair | true  => "Behind <lead> came <who.introduced>,"
  :lair | false => "To <lair> came <who.introduced>,"
  _     | true  => "On the way <lead> fell in with <who.introduced>,"
  _     | false => "Along <road> came <who.introduced>,"
}

fn Draft.find_things(edit self) {
  claim if (old self).is_needless() { identical(self, old self) }

  var last_finder: Person? = none
  for need in @missing() {
    :has(person, thing) = need else continue
    if not @so_far.meets(:unseen(thing)) { continue }

    when = if last_finder is none { "Soon after" } else { "And farther on" }
    who = if last_finder == person { "<who.they>" } else { "<who>" }
    sentence = "{when}, {hiding_place(thing.kind)}, {who} found <what.introduced>."
    @add(phrase(sentence, person, what: thing), [:gets(person, thing)])
    last_finder = person
  }
}

table hiding_place(kind: Str) -> Str {
  "blade"  => "stuck in a gatepost"
  "light"  => "in the window of an empty house"
  "cord"   => "coiled behind a milestone"
  "food"   => "on a stile where it had been left for the fairies"
  "pipe"   => "in last year's crow's nest"
  "mirror" => "at the bottom of a puddle"
  else     => "under a hedge"
}

// The gardener's own sentence, in which <party> stands for all of these people.
fn tell_of(party: [Person], template: Str) -> List<Piece> {
  var roster = Roster {}
  for i, person in party { roster.people["{i}"] = person }
  slots = roster.people.map((key, _) => "<{key}>").join(" and ")
  parse(template.replace("<party>", slots), roster)
}

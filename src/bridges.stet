// Decides what happens in the event that goes between a trunk and a branch. It has a sentence for
// each thing that's missing, and narration.stet finds the words.
import ./castings { Casting }
import ./cuts { Branch, Trunk }
import ./events { Consequence, Event, Need, Place }
import ./history { is_met }
import ./narration
import ./people { Person }
import ./scenes { Scene }
import ./words { Piece }

// Any more, and the gardener would be telling the story and not joining it.
pub const max_sentences = 3

pub data Bridge {
  event: Event?,  // none if there's nothing to add
  sentence_count: Int,
  unmet: List<Need>,  // the wants that it couldn't supply
}

type Draft {
  scene: Scene,
  sentences: List<List<Piece>> = [],
  needs: List<Need> = [],
  consequences: List<Consequence> = [],
}

// The opening meets every want, no companion is left without a role, and the rival's role doesn't
// go to someone who has yet to turn thief.
pub spec fn lacks_nothing(past: [Consequence], casting: Casting, wants: [Need]) -> Bool {
  (every need in wants { is_met(past, need) })
    and (every person: Person {
      if is_companion(past, person) {
        any _, player in casting.players { player == person }
      }
    })
    and every role, player in casting.players {
      if role.part is :rival { player.part is :rival }
    }
}

// Anyone on the road, or a friend who has been away from home.
spec fn is_companion(past: [Consequence], person: Person) -> Bool {
  is_met(past, :at(person, :road))
    or (person.part is :friend
      and is_met(past, :known(person))
      and any place: Place { place != :home and past.has(:moves(person, place)) })
}

// Supplies what it can of `wants`. It never wins the prize for the hero or makes up a deed, since
// that is a tale's own work.
pub fn draft(trunk: Trunk, branch: Branch, casting: Casting, wants: [Need]) -> Bridge {
  claim if lacks_nothing(trunk.history().past, casting, wants) { result.event is none }

  var bridge = Draft { scene: Scene { trunk, branch, casting, wants, so_far: trunk.history() } }
  bridge.steal_prize()
  bridge.say_farewells()
  bridge.travel()
  bridge.meet_strangers()
  bridge.find_things()
  Bridge { event: bridge.event(), sentence_count: bridge.sentences.size, unmet: bridge.missing() }
}

fn Draft.event(self) -> Event? {
  if @sentences.is_empty() { return none }
  Event.of("The bridge", @needs, @consequences, @sentences.join([Piece.plain(" ")]))
}

fn Draft.add(edit self, sentence: [Piece], consequences: [Consequence]) {
  @sentences.push(sentence)
  @consequences.extend(consequences)
  @scene.so_far.past.extend(consequences)
}

spec fn Draft.is_needless(self) -> Bool {
  lacks_nothing(@scene.so_far.past, @scene.casting, @scene.wants)
}

fn Draft.missing(self) -> List<Need> {
  claim if @is_needless() { result.is_empty() }

  @scene.wants.filter(need => not @scene.so_far.meets(need))
}

// Puts the prize back in the lair. If the rival is gone, the one who takes over the role turns
// thief.
fn Draft.steal_prize(edit self) {
  claim if (old self).is_needless() { identical(self, old self) }

  prize = @scene.trunk.tale.prize()
  thief = @scene.rival_player() else return
  holder = @scene.so_far.holder_of(prize) else return
  is_rival = thief.part is :rival
  if not @scene.wants.has(:has(thief, prize)) or (is_rival and holder == thief) { return }

  @needs.push(:has(holder, prize))
  @add(narration.theft(@scene, thief, holder), [:gets(thief, prize), :moves(thief, :lair)])
}

// A companion who has no role would otherwise drop out of the story without a word.
fn Draft.say_farewells(edit self) {
  claim if (old self).is_needless() { identical(self, old self) }

  idle = @scene.trunk.tale.people.filter(person => @is_idle(person))
  if idle.is_empty() { return }
  if idle.all(person => @has_come_along(person)) {
    @add(narration.parting(idle), idle.map(person => :moves(person, :wayside)))
  } else {
    @add(narration.staying(idle), [])
  }
}

// Whether they've come some way, and are with the protagonist if she has a place.
fn Draft.has_come_along(self, person: Person) -> Bool {
  here = @scene.so_far.place_of(@scene.protagonist())
  @scene.so_far.has_traveled(person) and (here is none or here == @scene.so_far.place_of(person))
}

fn Draft.is_idle(self, person: Person) -> Bool {
  claim result
    == (is_companion(@scene.so_far.past, person) and not @scene.casting.has_player(person))

  not @scene.casting.has_player(person)
    and (@scene.so_far.meets(:at(person, :road))
      or (person.part is :friend
        and @scene.so_far.meets(:known(person))
        and Place.all.any(place => place != :home and @scene.so_far.has_been(person, place))))
}

// Those who have the same way to go share a sentence.
fn Draft.travel(edit self) {
  claim if (old self).is_needless() { identical(self, old self) }

  var parties = Map<(Place, Place), List<Person>>()
  for need in @missing() {
    if need is :at(person, to) and @scene.so_far.place_of(person) is some(from) {
      parties.get_or_insert((from, to), []).push(person)
    }
  }

  for (from, to), party in parties {
    @add(narration.journey(@scene, party, from, to), party.map(person => :moves(person, to)))
  }
}

fn Draft.meet_strangers(edit self) {
  claim if (old self).is_needless() { identical(self, old self) }

  for need in @missing() {
    (:at(person, _) | :known(person) | :has(person, _)) = need else continue
    if not @scene.so_far.meets(:stranger(person)) { continue }

    place = @meeting_place(person)
    @add(narration.arrival(@scene, person, place), [:moves(person, place)])
  }
}

// Where the branch wants the player, or else where the role stood in its own tale. The two can
// differ if the event left out moved the role.
fn Draft.meeting_place(self, player: Person) -> Place {
  for need in @scene.wants {
    if need is :at(person, place) and person == player { return place }
  }

  @scene.branch.place_of(@scene.role_of(player))
    else panic("a want was met before the branch, or by the event left out")
}

fn Draft.find_things(edit self) {
  claim if (old self).is_needless() { identical(self, old self) }

  var last_finder: Person? = none
  for need in @missing() {
    :has(person, thing) = need else continue
    if not @scene.so_far.meets(:unseen(thing)) { continue }

    @add(narration.finding(@scene, person, thing, last_finder), [:gets(person, thing)])
    last_finder = person
  }
}

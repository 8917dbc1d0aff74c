// Reads a bridge as a listener would, and holds what its words imply against the story so far.
import ./events { Place }
import ./gardener { Graft }
import ./helpers { bridge_in }
import ./history { History }
import ./people { Person }
import ./words

// Every sentence of a bridge has to have one of these, so new wording has to be explained here.
table Saying      | words: Str {
  change_of_heart | "had a change of heart"
  crept_after     | "came creeping after"
  stole_back      | "stole <what> back"
  off_to_lair     | "off to <lair>"
  off_with_it     | "with it to <lair>"
  depths          | "into the depths of <lair>"
  vacancy         | "there was a vacancy"
  goodbye         | "said goodbye"
  far_enough      | "having come quite far enough"
  stayed_put      | "stayed put"
  came_home       | "came at last to <home>"
  made_for_home   | "made for <home>"
  took_to_road    | "took to <road>"
  lost_heart      | "lost heart"
  help            | "help was coming"
  set_out         | "set out along <road>"
  caught_up       | "could not bear the waiting in <home>, and caught up"
  thought_again   | "went back down <road> to think again"
  hurried_after   | "came hurrying after"
  walked_in       | "walked straight into <lair>"
  back_to_lair    | "went back to <lair>"
  made_for_lair   | "made for <lair>"
  sat_down        | "sat down by the wayside"
  came_to_stay    | "came to stay in <home>"
  watched_road    | "took to watching the road"
  behind          | "Behind <who> came"
  came_to_lair    | "To <lair> came"
  was_at_lair     | "at <lair> there was"
  waited          | "waiting beside <road>"
  fell_in         | "On the way <who> fell in with"
  came_along      | "Along <road> came"
  found           | "found <what>"
  farther_on      | "farther on"
}

// The words have a slot wherever these people are named.
data Sentence { words: Text = "", people: List<Person> = [] }

fn sentences_in(pieces: [words.Piece]) -> List<Sentence> {
  var all = List<Sentence>(), sentence = Sentence {}
  for piece in pieces {
    match piece {
      :plain(text) => sentence.words.add(text)
      :person(person, _) => {
        sentence.words.add("<who>")
        sentence.people.push(person)
      }
      :thing(_, _) => sentence.words.add("<what>")
      :backdrop(backdrop) => sentence.words.add("<{backdrop.name}>")
      :capital => {}
    }

    if sentence.words.ends_with(".") { all.push(replace(edit sentence, Sentence {})) }
  }

  expect sentence.words.is_empty()
  all
}

fn trail(so_far: History, person: Person) -> List<Place> {
  so_far.past.filter_map(step => {
    if step is :moves(who, place) and who == person { place } else { none }
  })
}

fn has_come_far(so_far: History, person: Person) -> Bool {
  trail(so_far, person).has(:road) or Set.of(trail(so_far, person)).size > 1
}

// Whether the player's role is first seen at the lair in its own tale, like a captive or a servant.
fn lives_at_lair(joined: Graft, player: Person) -> Bool {
  own = History.after(joined.branch.tale.story().events)
  joined.casting.players.any((role, cast) => cast == player and trail(own, role).first() == :lair)
}

// Whether the saying is true of one of the people whom its sentence names.
fn is_true(saying: Saying, who: Person, joined: Graft) -> Bool {
  steps = joined.bridge?.consequences else []
  before = joined.trunk.history()
  after = History { past: before.past + steps }
  players = joined.casting.players
  hero = players.get(joined.branch.tale.hero()) else joined.trunk.tale.hero()
  rival = players.get(joined.branch.tale.rival())
  prize = joined.trunk.tale.prize()
  victim = before.holder_of(prize) else who
  keeper = after.holder_of(prize)
  is_thief = steps.has(:gets(who, prize))
  is_won = keeper is some(winner) and winner != rival and winner.part is :hero | :friend
  was_at = if is_thief { Place.lair } else { before.place_of(who) }
  ends_at = after.place_of(who)

  match saying {
    :change_of_heart => who == rival and before.place_of(who) == before.place_of(victim)
    :crept_after => who == rival and has_come_far(before, victim)
    :stole_back => is_thief and before.past.has(:gets(who, prize))
    :off_to_lair | :off_with_it => is_thief and before.place_of(victim) != :lair
    :depths => is_thief and before.place_of(victim) == :lair
    :vacancy => is_thief and before.is_gone(joined.trunk.tale.rival())
    :goodbye => trail(before, who).any(place => place != :home) and not players.values().has(who)
    :far_enough => has_come_far(before, who)
      and (before.place_of(hero) is none or before.place_of(hero) == was_at)
    :stayed_put => ends_at == was_at
    :came_home | :made_for_home => was_at != :home and ends_at == :home
    :took_to_road => was_at != :road and ends_at == :road
    :lost_heart => ends_at == :home and not is_won and keeper != who
    :help => ends_at == :home
      and who != rival
      and after.place_of(hero) is some(:road | :wayside | :lair)
      and not (is_won and keeper is some(winner) and before.place_of(winner) == :home)
      and keeper != who
    :set_out => was_at == :home and ends_at == :road
    :caught_up => was_at == :home and who != rival and after.place_of(hero) == :road
    :thought_again => was_at == :lair and has_come_far(before, who) and not is_won and keeper != who
    :hurried_after => who != hero and after.place_of(hero) is some(:road | :lair)
    :walked_in | :made_for_lair => was_at != :lair and ends_at == :lair
    :back_to_lair => ends_at == :lair and trail(before, who).has(:lair)
    :sat_down => ends_at == :wayside
    :came_to_stay => who == hero or ends_at == :home
    :watched_road => who != hero or ends_at != :home or was_at is some(:road | :wayside | :lair)
    :behind | :came_to_lair =>
      ends_at == :lair and (was_at is not none or who == hero or not lives_at_lair(joined, who))
    :fell_in => ends_at is some(:road | :wayside) or (was_at is not none and was_at != ends_at)
    :was_at_lair => ends_at == :lair
    :came_along | :waited => ends_at is some(:road | :wayside)
    :found => ends_at is not none
    :farther_on => ends_at == :road
  }
}

pub fn check_bridge(joined: Graft) {
  bridge = joined.bridge else return
  for sentence in sentences_in(bridge.words) {
    sayings = Saying.all.filter(saying => sentence.words.contains(saying.words))
    expect not sayings.is_empty()
    for saying in sayings {
      if sentence.people.first_where(who => not is_true(saying, who, joined)) is some(who) {
        panic("\"{saying.words}\" isn't true of {who.known_as} in: {bridge_in(joined)}")
      }
    }
  }
}

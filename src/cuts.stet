// The two halves of a graft: the opening of one tale, and the ending of another.
import ./events { Consequence, Event, Need, Place }
import ./history { History }
import ./people { Person }
import ./tales { Tale }

// A tale up to and including event number `last`. Events are numbered from 1.
pub data Trunk { tale: Tale, last: Int } where 1 <= last < tale.length()

// A tale from event number `first` to its end, apart from event number `left_out`.
pub data Branch { tale: Tale, first: Int, left_out: Int? = none }
  where 2 <= first <= tale.length()
    and (if left_out is some(number) { first < number < tale.length() } else { true })

pub fn Trunk.events(self) -> [Event] { @tale.story().events[..@last] }
pub fn Trunk.history(self) -> History { History.after(@events()) }

// The events that are kept.
pub fn Branch.events(self) -> List<Event> {
  claim result.size == @tale.length() - @first + (if @left_out is none { 1 } else { 0 })
  claim every i, event in result {
    is_later = @left_out is some(skipped) and @first + i >= skipped
    event_numbered(@tale, @first + i + (if is_later { 1 } else { 0 })) == event
  }

  all = @tale.story().events
  number = @left_out else return all[@first - 1..]
  all[@first - 1..number - 1] + all[number..]
}

spec fn event_numbered(tale: Tale, number: Int) -> Event? { tale.story().events.get(number - 1) }

// Where the role stood in its own tale as the branch began, or else after the event left out.
pub fn Branch.place_of(self, role: Person) -> Place? {
  all = @tale.story().events
  History.after(all[..@first - 1]).place_of(role)
    else History.after(all[..try @left_out]).place_of(role)
}

// Whether the role is first seen at the lair in its own tale, as a captive or a servant is.
pub fn Branch.lives_at_lair(self, role: Person) -> Bool {
  own = History.after(@tale.story().events)
  own.past.first_where(step => step is :moves(mover, _) and mover == role) == :moves(role, :lair)
}

// Whether the role came to the lair in its own tale, and the hero was there by the end of that
// event.
pub fn Branch.follows_hero_to_lair(self, role: Person) -> Bool {
  earlier = @tale.story().events[..@left_out else (@first - 1)]
  at = earlier.find_last_where(event => event.consequences.has(:moves(role, :lair)))
    else return false
  History.after(earlier[..at + 1]).meets(:at(@tale.hero(), :lair))
}

pub fn Trunk.has_met(self, person: Person) -> Bool {
  @events().any(event => event.needs_person(person))
}

// A cut falls just after the event that it names, and nothing is lost or repeated across it.
pub proof fn cuts_cleanly(trunk: Trunk, rest: Branch) {
  require rest.tale == trunk.tale, rest.first == trunk.last + 1, rest.left_out is none
  claim trunk.events().size == trunk.last
  claim trunk.events() + rest.events() == trunk.tale.story().events
}

pub fn trunks_of(tale: Tale) -> List<Trunk> {
  List.filled_by(tale.length() - 1, i => Trunk { tale, last: i + 1 })
}

// The whole branches, which leave nothing out.
pub fn branches_of(tale: Tale) -> List<Branch> {
  List.filled_by(tale.length() - 1, i => Branch { tale, first: i + 2 })
}

// Each way to leave one event out, in order.
pub fn prunings_of(whole: Branch) -> List<Branch> {
  var prunings = List<Branch>()
  for number in whole.first + 1..whole.tale.length() {
    prunings.push(Branch { ..whole, left_out: number })
  }

  prunings
}

// What a branch brings to a join.
pub data Demands {
  wants: List<Need>,  // the needs that it doesn't see to by itself

  // The first need that the event left out saw to, and that the kept events before it rule out. No
  // bridge can supply it, since a bridge comes before the whole branch.
  gap: Need?,
}

pub fn Branch.demands(self) -> Demands {
  var wants = List<Need>(), gap: Need? = none, so_far = History { past: [] }
  for event in @events() {
    for need in event.needs {
      is_settled = so_far.past.any(step => settles(step, need))
      if @left_out is not none and gap is none {
        is_ruled_out = if is_settled {
          not so_far.meets(need)
        } else {
          wants.any(earlier => rules_out(earlier, need))
        }

        if is_ruled_out { gap = need }
      }

      if not is_settled { wants.push_unique(need) }
    }

    so_far.past.extend(event.consequences)
  }

  Demands { wants, gap }
}

pub fn Branch.wants(self) -> List<Need> { @demands().wants }

// Whether something has to happen between the two needs.
fn rules_out(earlier: Need, later: Need) -> Bool {
  later != earlier and match earlier {
    :stranger(person) => later.person() == person
    :at(person, _) => later is :at(other, _) and other == person
    :unseen(thing) | :has(_, thing) => later.thing() == thing
    :known(_) | :after(_) => false
  }
}

// Whether the need depends on this consequence, and no longer on what came before it.
fn settles(step: Consequence, need: Need) -> Bool {
  match step {
    :moves(person, _) | :leaves(person) => need.person() == person and need.thing() is none
    :gets(_, thing) | :spends(thing) => need.thing() == thing
    :does(deed) => need == :after(deed)
  }
}

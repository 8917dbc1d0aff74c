// How things stand after some events.
import ./events { Consequence, Event, Need, Place }
import ./people { Person }
import ./things { Thing }

// The consequences so far, oldest first.
pub data History { past: List<Consequence> }

pub fn History.after(earlier: [Event]) -> History {
  History { past: earlier.flat_map(event => event.consequences) }
}

pub fn History.is_gone(self, person: Person) -> Bool { @past.has(:leaves(person)) }

// Returns none for someone who hasn't appeared, or is gone.
pub fn History.place_of(self, person: Person) -> Place? {
  if @is_gone(person) { return none }
  latest = try @past.last_where(step => step is :moves(mover, _) and mover == person)
  if latest is :moves(_, place) { place } else { none }
}

pub fn History.has_been(self, person: Person, place: Place) -> Bool {
  @past.has(:moves(person, place))
}

// Whether they've been on the road, or in more than one place.
pub fn History.has_traveled(self, person: Person) -> Bool {
  @has_been(person, :road) or Place.all.count(place => @has_been(person, place)) > 1
}

// Everyone who has had the object, in turn.
pub fn History.holders_of(self, thing: Thing) -> List<Person> {
  @past.filter_map(step => {
    if step is :gets(holder, gotten) and gotten == thing { holder } else { none }
  })
}

// Returns none for an object that hasn't appeared, is used up, or has gone with its holder.
pub fn History.holder_of(self, thing: Thing) -> Person? {
  if @past.has(:spends(thing)) { return none }
  latest = try @past.last_where(step => step is :gets(_, gotten) and gotten == thing)
  if latest is :gets(holder, _) and not @is_gone(holder) { holder } else { none }
}

pub fn History.meets(self, need: Need) -> Bool {
  claim result == is_met(@past, need)

  match need {
    :stranger(person) => not @is_gone(person) and @place_of(person) is none
    :known(person) => @place_of(person) is not none
    :at(person, place) => @place_of(person) == place
    :unseen(thing) => not @past.any(
      step => step == :spends(thing) or (step is :gets(_, gotten) and gotten == thing)
    )
    :has(person, thing) => @holder_of(thing) == person
    :after(deed) => @past.has(:does(deed))
  }
}

pub fn History.allows(self, step: Consequence) -> Bool {
  claim result == can_happen(@past, step)

  match step {
    :moves(person, _) => not @is_gone(person)
    :leaves(person) => @meets(:known(person))
    :gets(person, thing) => @meets(:known(person)) and (@meets(:unseen(thing)) or @is_held(thing))
    :spends(thing) => @is_held(thing)
    :does(_) => true
  }
}

fn History.is_held(self, thing: Thing) -> Bool {
  claim result == is_in_hand(@past, thing)

  @holder_of(thing) is not none
}

// Nothing happens to someone who is gone, and only someone who has appeared can leave or be given
// anything. An object has to be new or held to change hands, and held to be used up.
pub spec fn can_happen(past: [Consequence], step: Consequence) -> Bool {
  match step {
    :moves(person, _) => not past.has(:leaves(person))
    :leaves(person) => is_met(past, :known(person))
    :gets(person, thing) =>
      is_met(past, :known(person)) and (is_met(past, :unseen(thing)) or is_in_hand(past, thing))
    :spends(thing) => is_in_hand(past, thing)
    :does(_) => true
  }
}

pub spec fn is_in_hand(past: [Consequence], thing: Thing) -> Bool {
  any holder: Person { is_met(past, :has(holder, thing)) }
}

// What each need means.
pub spec fn is_met(past: [Consequence], need: Need) -> Bool {
  match need {
    :stranger(person) =>
      not past.has(:leaves(person)) and not past.any(step => is_move(step, person))
    :known(person) => not past.has(:leaves(person)) and past.any(step => is_move(step, person))
    :at(person, place) => not past.has(:leaves(person)) and any i in 0..past.size {
      past[i] == :moves(person, place)
        and every j in i + 1..past.size { not is_move(past[j], person) }
    }
    :unseen(thing) => not past.has(:spends(thing)) and not past.any(step => is_gain(step, thing))
    :has(person, thing) => not past.has(:leaves(person))
      and not past.has(:spends(thing))
      and got_last(past, person, thing)
    :after(deed) => past.has(:does(deed))
  }
}

pub spec fn got_last(steps: [Consequence], person: Person, thing: Thing) -> Bool {
  any i in 0..steps.size {
    steps[i] == :gets(person, thing)
      and every j in i + 1..steps.size { not is_gain(steps[j], thing) }
  }
}

spec fn is_move(step: Consequence, person: Person) -> Bool {
  step is :moves(who, _) and who == person
}

pub spec fn is_gain(step: Consequence, thing: Thing) -> Bool {
  step is :gets(_, what) and what == thing
}

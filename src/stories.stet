// A story is a run of events that holds together. Tales and grafts are both told from one.
import ./events { Consequence, Event, Need }
import ./history { History, can_happen, got_last, is_gain, is_in_hand, is_met }
import ./names
import ./people { Character, Person }
import ./things { Item, Thing }
import ./words { Piece, Setting }

pub type Story { pub readonly setting: Setting, pub readonly events: List<Event> }
  claim holds_together(@events)
  claim has_no_namesakes(@events.flat_map(event => event.words))
  // Once an event has sent someone away or used something up, no later event speaks of them.
  claim every i, event in @events {
    every j in 0..i {
      every piece in event.words {
        (if piece is :person(person, _) { not @events[j].consequences.has(:leaves(person)) })
          and (if piece is :thing(thing, _) { not @events[j].consequences.has(:spends(thing)) })
      }
    }
  }
  // Nor does a later event bring them back, give them anything, or pass on what was used up.
  claim every i, event in @events {
    every j in 0..i {
      every step in event.consequences {
        (if step is :moves(person, _) | :leaves(person) | :gets(person, _) {
          not @events[j].consequences.has(:leaves(person))
        })
          and (if step is :gets(_, thing) | :spends(thing) {
            not @events[j].consequences.has(:spends(thing))
          })
      }
    }
  }
  // Whoever uses an object had it when the event began, or gets it in the event.
  claim every i, event in @events {
    every piece in event.words {
      if piece is :thing(thing, :used(user) | :taken(user)) {
        is_met(@events[..i].flat_map(each => each.consequences), :has(user, thing))
          or event.consequences.has(:gets(user, thing))
      }
    }
  }
  // Once an event's words have left an object with someone, nobody else has it for the next event.
  claim every i, event in @events {
    every piece in event.words {
      if piece is :thing(thing, :taken(user))
          and is_holding(event.needs, event.words, user, thing) {
        past = @events[..i].flat_map(each => each.consequences) + event.consequences
        every other: Person { other == user or not is_met(past, :has(other, thing)) }
      }
    }
  }
  // An object that's named was in someone's hands when the event began, or else the words have
  // introduced it by then and someone gets it.
  claim every i, event in @events {
    every at, piece in event.words {
      if piece is :thing(thing, handling) {
        is_in_hand(@events[..i].flat_map(each => each.consequences), thing)
          or ((handling is :introduced or event.words[..at].has(:thing(thing, :introduced)))
            and event.consequences.any(step => is_gain(step, thing)))
      }
    }
  }

pub spec fn holds_together(all: [Event]) -> Bool {
  every i in 0..all.size { can_follow(all[..i], all[i]) }
}

// An event's needs are met, each of its consequences can happen in its turn, and its words fit.
pub spec fn can_follow(earlier: [Event], event: Event) -> Bool {
  past = earlier.flat_map(each => each.consequences)
  (every need in event.needs { is_met(past, need) })
    and can_unfold(past, event.consequences)
    and (every step in event.consequences { is_provided_for(event.needs, step) })
    and every at in 0..event.words.size { fits(past, event, event.words[..at], event.words[at]) }
}

// Whether this piece of an event's words can come after the pieces in `said`.
spec fn fits(past: [Consequence], event: Event, said: [Piece], piece: Piece) -> Bool {
  match piece {
    :person(person, _) => not past.has(:leaves(person))
    :thing(thing, handling) => lists_thing(event.needs, thing) and match handling {
      :introduced =>
        event.needs.has(:unseen(thing)) and event.consequences.any(step => is_gain(step, thing))
      :mentioned => is_familiar(event.needs, said, thing)
      :taken(user) => is_familiar(event.needs, said, thing)
        and event.consequences.has(:gets(user, thing))
        and (not is_holding(event.needs, event.words, user, thing)
          or got_last(event.consequences, user, thing))
      :used(user) => is_holding(event.needs, said, user, thing)
    }
    :plain(_) | :backdrop(_) | :capital => true
  }
}

// Someone began the event with the object, or these words have introduced it.
spec fn is_familiar(needs: [Need], said: [Piece], thing: Thing) -> Bool {
  (any holder: Person { needs.has(:has(holder, thing)) }) or said.has(:thing(thing, :introduced))
}

// The user was the last to take the object in these words, or began the event with it if nobody
// did.
spec fn is_holding(needs: [Need], said: [Piece], user: Person, thing: Thing) -> Bool {
  if said.any(piece => is_taking(piece, thing)) {
    any i in 0..said.size {
      said[i] == :thing(thing, :taken(user))
        and every j in i + 1..said.size { not is_taking(said[j], thing) }
    }
  } else {
    needs.has(:has(user, thing))
  }
}

spec fn is_taking(piece: Piece, thing: Thing) -> Bool {
  piece is :thing(what, :taken(_)) and what == thing
}

spec fn can_unfold(past: [Consequence], steps: [Consequence]) -> Bool {
  every i in 0..steps.size { can_happen(past + steps[..i], steps[i]) }
}

// The gardener casts and bridges by an event's needs, so they have to list all that it changes.
spec fn is_provided_for(needs: [Need], step: Consequence) -> Bool {
  match step {
    :moves(person, _) | :leaves(person) => lists_person(needs, person)
    :gets(person, thing) => lists_person(needs, person) and lists_thing(needs, thing)
    :spends(thing) => lists_thing(needs, thing)
    :does(_) => true
  }
}

spec fn lists_person(needs: [Need], person: Person) -> Bool {
  any need in needs {
    need is :stranger(who) | :known(who) | :at(who, _) | :has(who, _) and who == person
  }
}

// The object is said to be either new or in someone's hands.
spec fn lists_thing(needs: [Need], thing: Thing) -> Bool {
  any need in needs { need is :unseen(what) | :has(_, what) and what == thing }
}

// No two people, and no two objects, have the same name, whatever its case and however it's typed.
spec fn has_no_namesakes(pieces: [Piece]) -> Bool {
  every piece in pieces {
    every other in pieces {
      (if piece is :person(a, _) and other is :person(b, _) and a != b {
        names.name_key(a.known_as) != names.name_key(b.known_as)
      })
        and (if piece is :thing(a, _) and other is :thing(b, _) and a != b {
          names.name_key(a.known_as) != names.name_key(b.known_as)
        })
    }
  }
}

// A person or an object.
pub trait Named { name(self) -> Str }

pub Character is Named {
  fn name(self) -> Str { @known_as }
}

pub Item is Named {
  fn name(self) -> Str { @known_as }
}

spec fn are_named_apart<T: Named + Equal + Copy + Owned>(all: [Frozen<T>]) -> Bool {
  every a in all {
    every b in all {
      a == b or names.name_key(a.name()) != names.name_key(b.name())
    }
  }
}

// Returns a name that two of these share. The same one may be listed many times.
pub fn find_shared_name<T: Named + Equal + Copy + Owned>(all: [Frozen<T>]) -> Text? {
  claim (result is none) == are_named_apart(all)

  var by_key = Map<Text, Frozen<T>>()
  for at, next in all {
    invariant every done in all[..at] { by_key.get(names.name_key(done.name())) == done }
    invariant every key, seen in by_key { key == names.name_key(seen.name()) and all.has(seen) }

    // A long name's key is slow to work out, so that's done once for each.
    if by_key.any((_, seen) => seen == next) { continue }
    first = by_key.get_or_insert(names.name_key(next.name()), next)
    if first != next { return next.name() }
  }

  none
}

// Returns none unless every event can follow those before it, and no name is shared.
pub fn Story.of(setting: Setting, all: [Event]) -> Story? {
  claim (result is not none)
    == (holds_together(all) and has_no_namesakes(all.flat_map(event => event.words)))
  claim if result is some(story) { story.setting == setting and story.events == all }

  for i, event in all {
    if not is_possible(all[..i], event) { return none }
  }

  if has_namesakes(all) { return none }
  Story { setting, events: all }
}

fn has_namesakes(all: [Event]) -> Bool {
  claim result == not has_no_namesakes(all.flat_map(event => event.words))

  people = all.flat_map(event => event.words.filter_map(piece => person_in(piece)))
  things = all.flat_map(event => event.words.filter_map(piece => thing_in(piece)))
  find_shared_name(people) is not none or find_shared_name(things) is not none
}

fn person_in(piece: Piece) -> Person? {
  if piece is :person(person, _) { person } else { none }
}

fn thing_in(piece: Piece) -> Thing? {
  if piece is :thing(thing, _) { thing } else { none }
}

fn is_possible(earlier: [Event], event: Event) -> Bool {
  claim result == can_follow(earlier, event)

  find_flaw(earlier, event) is none
}

// Why an event can't follow those before it.
pub type Flaw =
  | unmet(Need)
  | misspoken(at: Int)  // the position of a piece in its words
  | unlisted(Consequence)
  | impossible(at: Int)  // the position of a consequence

pub fn find_flaw(earlier: [Event], event: Event) -> Flaw? {
  claim (result is none) == can_follow(earlier, event)

  so_far = History.after(earlier)
  if event.needs.first_where(need => not so_far.meets(need)) is some(need) { return :unmet(need) }
  if find_misspoken(so_far, event) is some(at) { return :misspoken(at) }
  if event.consequences.first_where(step => not provides_for(event, step)) is some(step) {
    return :unlisted(step)
  }

  :impossible(try find_impossible(so_far, event.consequences))
}

fn find_impossible(take so_far: History, steps: [Consequence]) -> Int? {
  claim (result is none) == can_unfold((old so_far).past, steps)

  for at, step in steps {
    if not so_far.allows(step) { return at }
    so_far.past.push(step)
  }

  none
}

fn provides_for(event: Event, step: Consequence) -> Bool {
  claim result == is_provided_for(event.needs, step)

  match step {
    :moves(person, _) | :leaves(person) => event.needs_person(person)
    :gets(person, thing) => event.needs_person(person) and event.needs_thing(thing)
    :spends(thing) => event.needs_thing(thing)
    :does(_) => true
  }
}

// What an event's words have done with objects so far. Searching all the earlier words for each
// slot would be slow in a long event.
data Recap { introduced: List<Thing> = [], takings: List<Piece> = [] }

spec fn Recap.sums_up(self, said: [Piece]) -> Bool {
  every thing: Thing {
    @introduced.has(thing) == said.has(:thing(thing, :introduced))
      and last_taking(@takings, thing) == last_taking(said, thing)
  }
}

fn find_misspoken(so_far: History, event: Event) -> Int? {
  var recap = Recap {}
  for at, piece in event.words {
    invariant recap.sums_up(event.words[..at])

    if not may_say(so_far, event, at, recap) { return at }
    if piece is :thing(thing, :introduced) { recap.introduced.push(thing) }
    if piece is :thing(_, :taken(_)) { recap.takings.push(piece) }
  }

  none
}

// Whether the piece at this position in the event's words can come after those before it.
fn may_say(so_far: History, event: Event, at: Int, recap: Recap) -> Bool {
  claim if recap.sums_up(event.words[..at]) {
    result == fits(so_far.past, event, event.words[..at], event.words[at])
  }

  match event.words[at] {
    :person(person, _) => not so_far.is_gone(person)
    :thing(thing, handling) => event.needs_thing(thing) and match handling {
      :introduced => event.needs.has(:unseen(thing)) and last_gain(event, thing) is not none
      :mentioned => may_name(event, recap, thing)
      :taken(user) => may_name(event, recap, thing) and may_take(event, user, thing)
      :used(user) => holds_after(event, last_taking(recap.takings, thing), user, thing)
    }
    :plain(_) | :backdrop(_) | :capital => true
  }
}

fn may_name(event: Event, recap: Recap, thing: Thing) -> Bool {
  recap.introduced.has(thing) or event.needs.any(need => need is :has(_, held) and held == thing)
}

// Whoever takes an object last in the words has to get it last in the consequences.
fn may_take(event: Event, user: Person, thing: Thing) -> Bool {
  if not holds_after(event, last_taking(event.words, thing), user, thing) {
    return event.consequences.has(:gets(user, thing))
  }

  last_gain(event, thing) == :gets(user, thing)
}

fn last_gain(event: Event, thing: Thing) -> Consequence? {
  event.consequences.last_where(step => step is :gets(_, gotten) and gotten == thing)
}

// Whether the user has the object after this taking of it, or as the event begins if there's none.
fn holds_after(event: Event, taking: Piece?, user: Person, thing: Thing) -> Bool {
  if taking is none { return event.needs.has(:has(user, thing)) }
  taking == :thing(thing, :taken(user))
}

fn last_taking(pieces: [Piece], thing: Thing) -> Piece? {
  pieces.last_where(piece => piece is :thing(taken, :taken(_)) and taken == thing)
}

// Returns one paragraph for each event.
pub fn Story.paragraphs(self) -> List<Text> {
  @events.map(event => words.render(event.words, @setting))
}

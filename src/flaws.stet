// Tells a tale's author, in plain words, why an event can't follow those before it.
import ./events { Consequence, Event, Need }
import ./history { History }
import ./pages
import ./people { Person }
import ./sentences
import ./stories
import ./things { Thing }
import ./words { Handling, Roster, Setting }

// Returns none if nothing is wrong.
pub fn explain(earlier: [Event], event: Event, setting: Setting) -> Text? {
  so_far = History.after(earlier)
  match try stories.find_flaw(earlier, event) {
    :unmet(need) => why_unmet(so_far, need, setting)
    :misspoken(at) => match event.words[at] {
      :thing(thing, handling) => why_misspoken(so_far, event, thing, handling)
      :person(person, _) => "{sentences.capitalized(person.known_as)} is gone."
      :plain(_) | :backdrop(_) | :capital => panic("plain words and places always fit")
    }
    :unlisted(step) => "The then: line says that {pages.outcome(step, setting)}, but "
      + "{why_unlisted(so_far, event, step)}."
    :impossible(at) => {
      step = event.consequences[at]
      by_then = History { past: so_far.past + event.consequences[..at] }
      "The then: line says that {pages.outcome(step, setting)}, but by then "
        + "{why_impossible(by_then, step, setting)}."
    }
  }
}

// Says what could be written in place of a slot that can't be read.
pub fn explain_slot(slot: Str, roster: Roster) -> Text {
  key = words.uncapitalized(slot.cut('.').0.cut(' ').0)
  if roster.people.get(key) is some(person) {
    return "<{slot}> isn't a slot for {person.known_as}. Write <{key}>, or add .introduced, .they, "
      + ".them or .their to the key."
  }

  thing = roster.things.get(key)
    else return "<{slot}> isn't a slot. It has to hold the key of a person or an object, or home, "
      + "road, lair, trouble or mending."
  "<{slot}> doesn't say what happens to {thing.known_as}. Write <{key}.introduced>, "
    + "<{key}.mentioned>, <{key} by PERSON> or <{key}.taken by PERSON>. If the sentence has named "
    + "anyone so far, PERSON has to be one of them."
}

fn why_unmet(so_far: History, need: Need, setting: Setting) -> Text {
  match need {
    :stranger(person) => "The words introduce {person.known_as}, who has appeared already."
    :unseen(thing) => "The words introduce {thing.known_as}, which has appeared already."
    :known(person) =>
      "The words name {person.known_as}, but {where_person_is(so_far, person, setting)}."
    :at(person, _) => "This event assumes that {pages.condition(need, setting)}, but {where_person_is(so_far, person, setting)}."
    :has(_, thing) => "This event assumes that {pages.condition(need, setting)}, but {where_thing_is(so_far, thing)}."
    :after(deed) => "This event comes after {deed.known_as}, which no earlier event has done."
  }
}

fn why_misspoken(so_far: History, event: Event, thing: Thing, handling: Handling) -> Text {
  name = thing.known_as
  if not event.needs_thing(thing) {
    return "The words name {name}, but {unclaimed(so_far, thing)}."
  }

  match handling {
    :introduced => "The words introduce {name}, but the then: line gives it to nobody."
    :mentioned => "The words name {name} before they introduce it."
    :taken(user) => "{sentences.capitalized(user.known_as)} takes {name}, so it has to have been introduced, and the "
      + "then: line has to give it to each taker, ending with the last."
    :used(user) =>
      "{sentences.capitalized(user.known_as)} uses {name} without having it, or having taken it."
  }
}

fn why_unlisted(so_far: History, event: Event, step: Consequence) -> Text {
  if step is :gets(_, thing) | :spends(thing) and not event.needs_thing(thing) {
    return unclaimed(so_far, thing)
  }

  (:moves(person, _) | :leaves(person) | :gets(person, _)) = step else panic("a deed needs nothing")
  if so_far.is_gone(person) { return "{person.known_as} is gone" }
  "neither the needs: line nor the words name {person.known_as}"
}

fn why_impossible(so_far: History, step: Consequence, setting: Setting) -> Text {
  match step {
    :gets(person, thing) if so_far.meets(:known(person)) => where_thing_is(so_far, thing)
    :moves(person, _) | :leaves(person) | :gets(person, _) =>
      where_person_is(so_far, person, setting)
    :spends(thing) => where_thing_is(so_far, thing)
    :does(_) => panic("a deed can always be done")
  }
}

// Why an event can't touch an object that its needs leave out.
fn unclaimed(so_far: History, thing: Thing) -> Text {
  holder = so_far.holder_of(thing) else return where_thing_is(so_far, thing)
  "the needs: line doesn't say that {holder.known_as} has {thing.known_as}"
}

fn where_person_is(so_far: History, person: Person, setting: Setting) -> Text {
  if so_far.is_gone(person) { return "{person.known_as} is gone" }
  place =
    so_far.place_of(person) else return "no then: line has given {person.known_as} a place yet"
  pages.condition(:at(person, place), setting)
}

fn where_thing_is(so_far: History, thing: Thing) -> Text {
  if so_far.holder_of(thing) is some(holder) { return "{holder.known_as} has {thing.known_as}" }
  "{thing.known_as} {if so_far.meets(:unseen(thing)) { "hasn't appeared yet" } else { "is gone" }}"
}

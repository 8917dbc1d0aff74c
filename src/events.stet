// An event is a few words, with what it needs in order to happen and what comes of it.
import ./people { Person }
import ./things { Thing }
import ./words { Piece }

// Travelers are on the road, and those whom they pass are by the wayside.
pub type Place = home | road | wayside | lair

// Something that a later event may look back on. No bridge can supply one.
pub data Deed { key: Text, tale: Text, known_as: Text }

pub type Need =
  | stranger(Person)  // hasn't appeared yet
  | known(Person)     // has appeared, and isn't gone
  | at(Person, Place)
  | unseen(Thing)  // hasn't appeared yet
  | has(Person, Thing)
  | after(Frozen<Deed>)

pub type Consequence =
  | moves(Person, Place)
  | leaves(Person)  // for good
  | gets(Person, Thing)
  | spends(Thing)  // for good
  | does(Frozen<Deed>)

pub data Event {
  title: Text,
  needs: List<Need>,
  consequences: List<Consequence>,
  words: List<Piece>,
}

// Adds the needs that the words imply, so that an author can't forget them: whoever or whatever is
// introduced has to be new, and anyone else who's mentioned has to be known.
pub fn Event.of(
  title: Str,
  take needs: List<Need>,
  consequences: [Consequence],
  pieces: [Piece],
) -> Event {
  for piece in pieces {
    if piece is :person(person, :introduced) { needs.push_unique(:stranger(person)) }
    if piece is :thing(thing, :introduced) { needs.push_unique(:unseen(thing)) }
  }

  for piece in pieces {
    if piece is :person(person, _) and not needs.any(need => need.person() == person) {
      needs.push(:known(person))
    }
  }

  Event { title, needs, consequences, words: pieces }
}

pub fn Event.needs_person(self, person: Person) -> Bool {
  @needs.any(need => need.person() == person)
}

pub fn Event.needs_thing(self, thing: Thing) -> Bool { @needs.any(need => need.thing() == thing) }

pub fn Need.person(self) -> Person? {
  match self {
    :stranger(person) | :known(person) | :at(person, _) | :has(person, _) => person
    :unseen(_) | :after(_) => none
  }
}

pub fn Need.thing(self) -> Thing? {
  match self {
    :unseen(thing) | :has(_, thing) => thing
    :stranger(_) | :known(_) | :at(_, _) | :after(_) => none
  }
}

// Everyone whom these events need, in order.
pub fn people_in(all: [Event]) -> List<Person> {
  Set.of(all.flat_map(event => event.needs.filter_map(need => need.person()))).keys()
}

// Every object that these events need, in order.
pub fn things_in(all: [Event]) -> List<Thing> {
  Set.of(all.flat_map(event => event.needs.filter_map(need => need.thing()))).keys()
}

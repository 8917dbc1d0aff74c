// These tests are about the six tales, and ask more of them than `plant` asks of others.
import ./helpers { all_people, all_things }
import ./history { History }

test "a tale has one person for each part, and one object of a kind at most" {
  tale = each(Native.all).tale()
  parts = tale.people.map(person => person.part)
  expect Part.all.all(part => parts.count(other => other == part) == 1)

  kinds = tale.things.map(thing => thing.kind)
  expect kinds.has("prize") and Set.of(kinds).size == kinds.size
}

test "nobody and nothing belongs to two tales, or to none" {
  expect all_people().all(person => natives().count(tale => tale.people.has(person)) == 1)
  expect all_things().all(thing => natives().count(tale => tale.things.has(thing)) == 1)
}

// A planted tale may open in another way, since a bridge can move people to where they're needed.
test "every opening leaves the hero at home, and the prize in the rival's lair" {
  tale = each(Native.all).tale()
  opening = History.after(tale.story().events[..1])
  rival = tale.rival()
  expect opening.meets(:at(tale.hero(), :home))
  expect opening.meets(:at(rival, :lair)) and opening.meets(:has(rival, tale.prize()))
}

const punctuation = ascii_set(`.,;:?!"'`)

// The check on a story and the recasting see only slots. An opening is never recast.
test "after its opening, a tale names people and objects only through slots" {
  names =
    all_people().map(person => "{person.known_as}") + all_things().map(thing => "{thing.known_as}")
  for event in each(Native.all).tale().story().events[1..] {
    for piece in event.words {
      :plain(text) = piece else continue
      spaced = " {text.split_in(punctuation).list().join(" ")} "
      for name in names { expect not spaced.contains(" {name.trim_prefix("the ")} ") }
    }
  }
}

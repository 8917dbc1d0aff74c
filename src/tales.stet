// A tale, and the six that the orchard starts with.
import ./manuscripts
import ./people { Part, Person }
import ./things { Thing }
import ./stories { Story }

pub data Tale {
  name: Text,
  title: Text,
  excuse: Text,          // why a stranger joins its branches, in the temper of its own friend
  people: List<Person>,  // in order of appearance
  things: List<Thing>,   // in order of appearance
  telling: Frozen<Story>,
  manuscript: Frozen<Text>,  // a file that plants it
}

pub type Native = bell | ember | spindle | slate | jug | egg

const files = embed "tales/"

pub fn Native.tale(self) -> Tale {
  (_, file) = files.first_where(((name, _)) => name == "{@name}.tale") else panic("each has a file")
  manuscripts.read(file, []) catch e { panic("{@name}.tale:{e.line}: {e.message}") }
}

pub fn natives() -> List<Tale> { Native.all.map(native => native.tale()) }

pub fn Tale.story(self) -> read Story { @telling.value }

pub fn Tale.length(self) -> Size { @story().events.size }

// The first to appear with this part. A planted tale may have none.
pub fn Tale.player_of(self, part: Part) -> Person? {
  @people.first_where(person => person.part == part)
}

pub fn Tale.hero(self) -> Person { @player_of(:hero) else panic("every tale has a hero") }
pub fn Tale.rival(self) -> Person { @player_of(:rival) else panic("every tale has a rival") }

pub fn Tale.prize(self) -> Thing {
  @things.first_where(thing => thing.is_prize()) else panic("every tale has a prize")
}

// A tale, and the six that the orchard starts with.
import ./events
import ./manuscripts
import ./people { Part, Person }
import ./things { Thing }
import ./stories { Story }

pub data Tale {
  name: Text,
  title: Text,
  excuse: Text,  // why a stranger joins its branches, in the temper of its own friend
  telling: Frozen<Story>,
  manuscript: Frozen<Text>,  // a file that plants it
}

pub type Native = bell | ember | spindle | slate | jug | egg

const files = embed "tales/"

pub fn Native.tale(self) -> Tale {
  (_, file) = files.first_where(((name, _)) => name == "{@name}.tale") else panic("each has a file")
  manuscripts.read(file, []) catch e { panic("{@name}.tale:{e.line}: {e.message}") }
}

pub fn natives() -> List<Tale> { Native.all.map(native => native.tale()) }

pub fn Tale.story(self) -> read Story { @telling.value }

pub fn Tale.length(self) -> Size { @story().events.size }

// The tale's people, in order of appearance.
pub fn Tale.cast(self) -> List<Person> { events.people_in(@story().events) }

// The tale's objects, in order of appearance.
pub fn Tale.props(self) -> List<Thing> { events.things_in(@story().events) }

pub fn Tale.player_of(self, part: Part) -> Person {
  @cast().first_where(person => person.part == part) else panic("every part is played")
}

pub fn Tale.prize(self) -> Thing {
  @props().first_where(thing => thing.is_prize()) else panic("every tale has a prize")
}

// A tale, and the six that the orchard starts with.
import ./events { Event }
import ./people { Part, Person }
import ./things { Thing }
import ./stories { Story }
import ./words { Setting }
import ./tales/bell
import ./tales/ember
import ./tales/spindle
import ./tales/slate
import ./tales/jug
import ./tales/egg

pub data Tale {
  name: Text,
  title: Text,
  excuse: Text,  // why a stranger joins its branches, in the temper of its own friend
  telling: Frozen<Story>,
}

pub table Native | title: Str                      | excuse: Str {
  bell           | "The Bell That Called the Tide" | "knew exactly how such things should be done"
  ember          | "The Last Ember of Thornwick"   | "disagreed about the route, and came along to go on disagreeing"
  spindle        | "The Town That Could Not Sleep" | "was not following anybody, and kept two steps behind"
  slate          | "The Tallyman's Slate"          | "had been waiting for someone to say which way to go"
  jug            | "The Rain Jug"                  | "had nothing to offer but conversation"
  egg            | "The Morning Egg"               | "did not like the look of this, and came along to say so"
}

pub fn Native.tale(self) -> Tale {
  Tale { name: @name, title: @title, excuse: @excuse, telling: Frozen.of(planted[Int(self)]) }
}

pub fn natives() -> List<Tale> { Native.all.map(native => native.tale()) }

// These are worked out with the build, so a tale that doesn't hold together stops it.
const planted: List<Story> = Native.all.list().map(tale => match tale {
  :bell => plant(bell.setting, bell.telling)
  :ember => plant(ember.setting, ember.telling)
  :spindle => plant(spindle.setting, spindle.telling)
  :slate => plant(slate.setting, slate.telling)
  :jug => plant(jug.setting, jug.telling)
  :egg => plant(egg.setting, egg.telling)
})

fn plant(setting: Setting, telling: [Event]) -> Story {
  Story.of(setting, telling) else panic("a tale has an event that can't follow those before it")
}

pub fn Tale.story(self) -> read Story { @telling.value }

pub fn Tale.length(self) -> Size { @story().events.size }

// The tale's people, in order of appearance.
pub fn Tale.cast(self) -> List<Person> { events.people_in(@story().events) }

// The tale's objects, in order of appearance.
pub fn Tale.props(self) -> List<Thing> { events.things_in(@story().events) }

pub fn Tale.player_of(self, part: Part) -> Person {
  @cast().first_where(person => person.part == part) else panic("every part is played")
}

pub fn Tale.prize(self) -> Thing {
  @props().first_where(thing => thing.kind is :prize) else panic("every tale has a prize")
}

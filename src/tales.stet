// The tales that the orchard starts with.
import ./events { Event }
import ./people { Part, Person }
import ./things { Thing }
import ./stories { Story }
import ./words { Setting }
import ./tales/bell
import ./tales/ember
import ./tales/spindle
import ./tales/slate
import ./tales/jug
import ./tales/egg

pub table Tale | title: Str {
  bell         | "The Bell That Called the Tide"
  ember        | "The Last Ember of Thornwick"
  spindle      | "The Town That Could Not Sleep"
  slate        | "The Tallyman's Slate"
  jug          | "The Rain Jug"
  egg          | "The Morning Egg"
}

// These are worked out with the build, so a tale that doesn't hold together stops it.
const planted: List<Story> = Tale.all.list().map(tale => match tale {
  :bell => plant(bell.setting, bell.telling)
  :ember => plant(ember.setting, ember.telling)
  :spindle => plant(spindle.setting, spindle.telling)
  :slate => plant(slate.setting, slate.telling)
  :jug => plant(jug.setting, jug.telling)
  :egg => plant(egg.setting, egg.telling)
})

fn plant(setting: Setting, telling: [Event]) -> Story {
  Story.of(setting, telling) else panic("a tale has an event that can't follow those before it")
}

pub fn Tale.story(self) -> read Story { planted[Int(self)] }

pub fn Tale.length(self) -> Size { @story().events.size }

// The tale's people, in order of appearance.
pub fn Tale.cast(self) -> List<Person> { events.people_in(@story().events) }

// The tale's objects, in order of appearance.
pub fn Tale.props(self) -> List<Thing> { events.things_in(@story().events) }

pub fn Tale.player_of(self, part: Part) -> Person {
  @cast().first_where(person => person.part == part) else panic("every part is played")
}

pub fn Tale.prize(self) -> Thing {
  @props().first_where(thing => thing.kind is :prize) else panic("every tale has a prize")
}

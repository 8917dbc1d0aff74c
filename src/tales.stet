// The tales that the orchard starts with.
import ./events { Event }
import ./stories { Story }
import ./words { Setting }
import ./tales/bell

pub table Tale | title: Str {
  bell         | "The Bell That Called the Tide"
}

// These are worked out with the build, so a tale that doesn't hold together stops it.
const planted: List<Story> = Tale.all.list().map(tale => match tale {
  :bell => plant(bell.setting, bell.telling)
})

fn plant(setting: Setting, telling: [Event]) -> Story {
  Story.of(setting, telling) else panic("a tale has an event whose needs aren't met")
}

pub fn Tale.story(self) -> read Story { planted[Int(self)] }

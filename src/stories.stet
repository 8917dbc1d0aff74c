// A story is a run of events that holds together. Tales and grafts are both told from one.
import ./events { Event }
import ./history { History, is_met }
import ./words { Piece, Setting }

pub type Story { pub readonly setting: Setting, pub readonly events: List<Event> }
  claim holds_together(@events)
  // Once an event has sent someone away or used something up, no later event speaks of them.
  claim every i, event in @events {
    every j in 0..i {
      every piece in event.words {
        (if piece is :person(person, _) { not @events[j].consequences.has(:leaves(person)) })
          and (if piece is :thing(thing, _) { not @events[j].consequences.has(:spends(thing)) })
      }
    }
  }

pub spec fn holds_together(all: [Event]) -> Bool {
  every i in 0..all.size { can_follow(all[..i], all[i]) }
}

// An event's needs are met, it mentions nobody who is gone, and each object that it mentions is
// either new or in someone's hands.
pub spec fn can_follow(earlier: [Event], event: Event) -> Bool {
  past = earlier.flat_map(each => each.consequences)
  (every need in event.needs { is_met(past, need) }) and every piece in event.words {
    match piece {
      :person(person, _) => not past.has(:leaves(person))
      :thing(thing, _) => any need in event.needs {
        need == :unseen(thing) or (need is :has(_, held) and held == thing)
      }
      :plain(_) | :backdrop(_) => true
    }
  }
}

// Returns none unless every event can follow those before it.
pub fn Story.of(setting: Setting, all: [Event]) -> Story? {
  claim (result is not none) == holds_together(all)
  claim if result is some(story) { story.setting == setting and story.events == all }

  for i, event in all {
    if not is_possible(all[..i], event) { return none }
  }

  Story { setting, events: all }
}

fn is_possible(earlier: [Event], event: Event) -> Bool {
  claim result == can_follow(earlier, event)

  so_far = History.after(earlier)
  event.needs.all(need => so_far.meets(need))
    and event.words.all(piece => may_mention(so_far, event, piece))
}

fn may_mention(so_far: History, event: Event, piece: Piece) -> Bool {
  match piece {
    :person(person, _) => not so_far.is_gone(person)
    :thing(thing, _) => event.needs.any(need => need.thing() == thing)
    :plain(_) | :backdrop(_) => true
  }
}

// Returns one paragraph for each event.
pub fn Story.paragraphs(self) -> List<Text> {
  @events.map(event => words.render(event.words, @setting))
}

// Answers the storyteller, one line at a time.
import ./cuts { Trunk }
import ./gardener { Refusal }
import ./orchards { AlreadyGrowing, Orchard }
import ./pages
import ./tales { Tale }

const help = """
    tales             list the tales
    read TALE         read a tale, with its events numbered
    events TALE       see what each event needs, and what comes of it
    cut TALE N        cut a tale after event N
    graft TALE N      attach another tale at the cut, from event N to its end
    read N            read graft N as a whole story
    orchard           see what has grown where
    help              show these commands
    quit              leave the orchard
  """

// The cut stays open after a graft, so that one opening can bear several endings.
pub type Session { orchard: Orchard, open_cut: Trunk? }

// A command that the gardener can't make sense of.
data Mistake { advice: Text }

pub fn Session.new() -> Session { Session { orchard: Orchard(), open_cut: none } }

pub fn Session.welcome(self) -> Text {
  "The Orchard of Grafted Tales\n\n{pages.list_of_tales(@orchard.tales)}\n{help}\n\nTo begin, try: cut bell 3\n"
}

// Returns whole lines, or none when the storyteller leaves.
pub fn Session.answer(edit self, line: Str) -> Text? {
  claim orchards.keeps(old @orchard.grafts, @orchard.grafts)

  lowered = line.lower_ascii()
  typed = lowered.words().list()
  if typed is ["quit"] { return none }
  @obey(typed) catch mistake { pages.paragraph(mistake.advice) }
}

fn Session.obey(edit self, typed: [Str]) -> Text {
  // A mistaken command changes nothing.
  claim if fails { identical(self, old self) }

  match typed {
    [] => ""
    ["help"] => "{help}\n"
    ["tales"] => pages.list_of_tales(@orchard.tales)
    ["orchard"] => pages.orchard(@orchard.tales, @orchard.grafts)
    ["read", name] => @read(name)
    ["events", name] => pages.needs_and_consequences(@find_tale(name))
    ["cut", name, number] => @cut(@find_tale(name), number)
    ["graft", name, number] => @graft(@find_tale(name), number)
    ["cut", ..] => fail Mistake { advice: "Name a tale and an event, as in: cut bell 3" }
    ["graft", ..] => fail Mistake { advice: "Name a tale and an event, as in: graft jug 4" }
    else => fail Mistake { advice: "The gardener doesn't follow. Type help to see the commands." }
  }
}

fn Session.read(self, name: Str) -> Text {
  number = name.to_int() else return pages.tale(@find_tale(name))
  if not 1 <= number <= @orchard.grafts.size {
    fail Mistake { advice: "There's no graft {number}." }
  }

  pages.story(@orchard.grafts[number - 1])
}

fn Session.cut(edit self, tale: Tale, number: Str) -> Text {
  trunk = cuts.trunks_of(tale).first_where(choice => number.to_int() == choice.last)
    else fail Mistake {
      advice: "That tale can be cut after any event from 1 to {tale.length() - 1}.",
    }

  @open_cut = trunk
  pages.cut(trunk, @orchard.tales)
}

fn Session.graft(edit self, tale: Tale, number: Str) -> Text {
  // A graft that's refused, or is there already, changes nothing either.
  claim @orchard.grafts.size > (old @orchard.grafts).size or identical(self, old self)

  trunk = @open_cut else fail Mistake { advice: "Cut a tale first, as in: cut bell 3" }
  branch = cuts.branches_of(tale).first_where(choice => number.to_int() == choice.first)
    else fail Mistake {
      advice: "A branch of that tale can begin at any event from 2 to {tale.length()}.",
    }

  grown = @orchard.graft(trunk, branch) catch e {
    return match e {
      AlreadyGrowing(twin) => "That branch already grows here, as graft {twin.number}.\n"
      Refusal(refusal) => pages.refusal(trunk, branch, refusal)
    }
  }

  pages.new_graft(grown, @orchard.grafts[grown - 1])
}

fn Session.find_tale(self, name: Str) -> Tale {
  @orchard.tales.first_where(tale => tale.name == name) else fail Mistake {
    advice: "No such tale grows here. Try {@orchard.tales.map(tale => tale.name).join(", ")}.",
  }
}

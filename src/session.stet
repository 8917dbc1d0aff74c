// Answers the storyteller, one line at a time.
import printf
import ./cuts { Branch, Trunk }
import ./files { Trouble }
import ./gardener { Refusal }
import ./orchards { AlreadyGrowing, Orchard }
import ./pages
import ./tales { Tale }

const help = """
    tales             list the tales
    read TALE         read a tale, with its events numbered
    events TALE       see what each event needs, and what comes of it
    cut TALE N        cut a tale after event N
    graft TALE N      attach another tale at the cut, from event N to its end
    graft TALE N without M
                      the same, but leave out event M, between N and the last
    read N            read graft N as a whole story
    orchard           see what has grown where
    plant FILE        add a tale of your own, written as README.md shows
    save N FILE       write graft N to a new file, as read prints it
    save TALE FILE    write a tale to a new file, to change and plant
    help              show these commands
    quit              leave the orchard
  """

// The cut stays open after a graft, so that one opening can bear several endings.
pub type Session { orchard: Orchard, open_cut: Trunk? }

// A command that the gardener can't make sense of.
data Mistake { advice: Text }

pub fn Session.new() -> Session { Session { orchard: Orchard(), open_cut: none } }

pub fn Session.welcome(self) -> Text {
  "The Orchard of Grafted Tales\n\n{pages.list_of_tales(@orchard.tales)}\n{help}\n\nTo begin, try: cut bell 3\n"
}

// Returns whole lines, or none when the storyteller leaves.
pub fn Session.answer(edit self, line: Str) -> Text? {
  claim orchards.keeps(old @orchard.grafts, @orchard.grafts)
  claim orchards.keeps(old @orchard.tales, @orchard.tales)

  lowered = line.lower_ascii()
  typed = lowered.words().list()
  if typed is ["quit"] { return none }
  @obey(typed, line) catch e {
    match e {
      Mistake(mistake) => pages.paragraph(mistake.advice)
      Trouble(trouble) => "{trouble.message}\n"
    }
  }
}

// `typed` is the words of the line, in lower case.
fn Session.obey(edit self, typed: [Str], line: Str) -> Text {
  // A mistaken command changes nothing.
  claim if fails { identical(self, old self) }

  match typed {
    [] => ""
    ["help"] => "{help}\n"
    ["tales"] => pages.list_of_tales(@orchard.tales)
    ["orchard"] => pages.orchard(@orchard.tales, @orchard.grafts)
    ["read", name] => @read(name)
    ["events", name] => pages.needs_and_consequences(@find_tale(name))
    ["cut", name, number] => @cut(@find_tale(name), number)
    ["graft", name, number] => @graft(@find_tale(name), number, none)
    ["graft", name, number, "without", left_out] => @graft(@find_tale(name), number, left_out)
    ["plant", _, ..] => @plant(after_first_word(line))
    ["plant"] => fail Mistake { advice: "Name a file, as in: plant comb.tale" }
    ["save", name, _, ..] => @save(name, after_first_word(after_first_word(line)))
    ["save", ..] => fail Mistake {
      advice: "Name a graft or a tale, and a file, as in: save 1 story.txt",
    }
    ["cut", ..] => fail Mistake { advice: "Name a tale and an event, as in: cut bell 3" }
    ["graft", _, _, "without", ..] => fail Mistake {
      advice: "Name one event to leave out, as in: graft bell 5 without 6",
    }
    ["graft", ..] => fail Mistake { advice: "Name a tale and an event, as in: graft jug 4" }
    else => fail Mistake { advice: "The gardener doesn't follow. Type help to see the commands." }
  }
}

fn after_first_word(text: Str) -> Str {
  trimmed = text.trim()
  trimmed.trim_prefix(trimmed.words().first() else "").trim()
}

pub fn Session.plant(edit self, file_name: Str) -> Text {
  claim if fails { identical(self, old self) }

  contents = files.load(file_name)
  tale = @orchard.plant(contents) catch fault {
    fail Trouble {
      message: "{file_name}:{fault.line}: {printf.replace_control_chars(fault.message)}",
    }
  }

  "Planted {tale.name}: {tale.title}, {tale.length()} events.\n"
}

fn Session.save(self, name: Str, file_name: Str) -> Text {
  text = if name.to_int() is none { copy @find_tale(name).manuscript.value } else { @read(name) }
  files.save(file_name, text)
}

fn Session.read(self, name: Str) -> Text {
  number = name.to_int() else return pages.tale(@find_tale(name))
  if not 1 <= number <= @orchard.grafts.size {
    fail Mistake { advice: "There's no graft {number}." }
  }

  pages.story(@orchard.grafts[number - 1])
}

fn Session.cut(edit self, tale: Tale, number: Str) -> Text {
  trunk = cuts.trunks_of(tale).first_where(choice => number.to_int() == choice.last)
    else fail Mistake {
      advice: "That tale can be cut after any event from 1 to {tale.length() - 1}.",
    }

  @open_cut = trunk
  pages.cut(trunk, @orchard.tales)
}

fn Session.graft(edit self, tale: Tale, number: Str, left_out: Str?) -> Text {
  // A graft that's refused, or is there already, changes nothing either.
  claim @orchard.grafts.size > (old @orchard.grafts).size or identical(self, old self)

  trunk = @open_cut else fail Mistake { advice: "Cut a tale first, as in: cut bell 3" }
  whole = cuts.branches_of(tale).first_where(choice => number.to_int() == choice.first)
    else fail Mistake {
      advice: "A branch of that tale can begin at any event from 2 to {tale.length()}.",
    }

  branch = if left_out is some(unwanted) { prune(whole, unwanted) } else { whole }
  grown = @orchard.graft(trunk, branch) catch e {
    return match e {
      AlreadyGrowing(twin) => "That branch already grows here, as graft {twin.number}.\n"
      Refusal(refusal) => pages.refusal(trunk, branch, refusal)
    }
  }

  pages.new_graft(grown, @orchard.grafts[grown - 1])
}

fn prune(whole: Branch, number: Str) -> Branch {
  choices = cuts.prunings_of(whole)
  choices.first_where(choice => number.to_int() == choice.left_out) else fail Mistake {
    advice: match choices.size {
      0 => "That branch has no event between its first and its last to leave out."
      1 => "That branch can leave out only event {whole.first + 1}."
      else =>
        "That branch can leave out any event from {whole.first + 1} to {whole.tale.length() - 1}."
    },
  }
}

fn Session.find_tale(self, name: Str) -> Tale {
  @orchard.tales.first_where(tale => tale.name == name) else fail Mistake {
    advice: "No such tale grows here. Try {@orchard.tales.map(tale => tale.name).join(", ")}.",
  }
}

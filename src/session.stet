// Answers the storyteller, one line at a time.
import ./pages
import ./tales { Tale }

const help = """
    tales             list the tales
    read TALE         read a tale, with its events numbered
    help              show these commands
    quit              leave the orchard
  """

// A command that the gardener can't make sense of.
data Mistake { advice: Text }

pub fn welcome() -> Text {
  "The Orchard of Grafted Tales\n\n{pages.list_of_tales()}\n{help}\n"
}

// Returns whole lines, or none when the storyteller leaves.
pub fn answer(line: Str) -> Text? {
  lowered = line.lower_ascii()
  typed = lowered.words().list()
  if typed is ["quit"] { return none }
  obey(typed) catch mistake { pages.paragraph(mistake.advice) }
}

fn obey(typed: [Str]) -> Text {
  match typed {
    [] => ""
    ["help"] => "{help}\n"
    ["tales"] => pages.list_of_tales()
    ["read", name] => pages.tale(find_tale(name))
    else => fail Mistake { advice: "The gardener doesn't follow. Type help to see the commands." }
  }
}

fn find_tale(name: Str) -> Tale {
  Tale.from_name(name) else fail Mistake {
    advice: "No such tale grows here. Try {Tale.all.map(tale => tale.name).join(", ")}.",
  }
}

import ./helpers { deed, what, who, written }
import ./tales { Native }

// What's wrong with such an event at the end of the bell's tale. Maren and Pike are at home, she
// has the knife, and the Salt King is gone.
fn fault(needs: [Need], text: Str = "", consequences: [Consequence] = []) -> Text {
  story = Native.bell.tale().story()
  explain(story.events, written("After", needs, consequences, text), story.setting) else "none"
}

test "an unmet need is told beside how things stand" {
  expect fault([:at(who("maren"), :home)], "<maren> slept.") == "none"
  expect fault([:at(who("pike"), :road)])
    == "This event assumes that Pike is on the salt road, but Pike is in Gullhaven."
  expect fault([:has(who("pike"), what("knife"))])
    == "This event assumes that Pike has the knife, but Maren has the knife."
  expect fault([], "<salt_king>") == "The words name the Salt King, but the Salt King is gone."
  expect fault([], "<tobin>")
    == "The words name Tobin, but no then: line has given Tobin a place yet."
  expect fault([], "<pike.introduced>") == "The words introduce Pike, who has appeared already."
  expect fault([], "<knife.introduced>")
    == "The words introduce the knife, which has appeared already."
  expect fault([:after(deed("quarrel"))])
    == "This event comes after the last quarrel, which no earlier event has done."
}

test "words that misuse an object name it" {
  held: List<Need> = [:has(who("maren"), what("knife"))]
  expect fault([], "<maren> wiped <knife>.")
    == "The words name the knife, but the needs: line doesn't say that Maren has the knife."
  expect fault([], "<loaf.mentioned>")
    == "The words name the loaf, but the loaf hasn't appeared yet."
  expect fault([], "<loaf.introduced>")
    == "The words introduce the loaf, but the then: line gives it to nobody."
  expect fault([], "<loaf.mentioned> <loaf.introduced>")
    == "The words name the loaf before they introduce it."
  expect fault(held, "<pike> wiped <knife>.")
    == "Pike uses the knife without having it, or having taken it."
  expect fault(held, "<pike> took <knife.taken>.").starts_with("Pike takes the knife, so")
}

test "a consequence that can't be is told with its reason" {
  held: List<Need> = [:has(who("maren"), what("knife"))]
  expect fault([], consequences: [:leaves(who("pike"))])
    == "The then: line says that Pike is gone, but neither the needs: line nor the words name Pike."
  expect fault([], consequences: [:moves(who("salt_king"), :home)])
    .ends_with("but the Salt King is gone.")
  expect fault([], consequences: [:spends(what("knife"))])
    .ends_with("say that Maren has the knife.")
  expect fault(held, consequences: [:leaves(who("maren")), :moves(who("maren"), :road)])
    == "The then: line says that Maren is on the salt road, but by then Maren is gone."
  expect fault(held, consequences: [:spends(what("knife")), :gets(who("maren"), what("knife"))])
    == "The then: line says that Maren has the knife, but by then the knife is gone."
}

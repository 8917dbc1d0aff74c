import ./helpers { what, who }
import ./tales { Native }

test "a branch wants only what it doesn't supply" {
  expect Branch { tale: Native.spindle.tale(), first: 4 }.wants() == [
    :at(who("ilse"), :road),
    :at(who("thimble"), :road),
    :stranger(who("grebe")),
    :unseen(what("line")),
    :at(who("tock"), :lair),
    :has(who("tock"), what("sleep_spindle")),
    :has(who("ilse"), what("whistle")),
    :at(who("wick"), :home),
  ]
}

test "a branch can leave out any event after its first and before its last" {
  numbers = branches_of(Native.bell.tale())
    .map(whole => prunings_of(whole).filter_map(branch => branch.left_out))
  expect numbers == [[3, 4, 5, 6], [4, 5, 6], [5, 6], [6], [], []]
}

test "a branch keeps its other events, in order" {
  kept = Branch { tale: Native.bell.tale(), first: 3, left_out: 5 }.events()
  expect kept.map(event => event.title)
    == ["The snare", "A long story", "The rope bridge", "A hero's welcome"]
}

test "a branch wants what the event left out supplied, and not what only that event needed" {
  tale = Native.bell.tale()
  expect Branch { tale, first: 3, left_out: 4 }.wants().has(:has(who("maren"), what("lantern")))
  expect not Branch { tale, first: 5, left_out: 6 }.wants().has(:has(who("maren"), what("knife")))
}

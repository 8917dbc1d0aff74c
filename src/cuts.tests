import ./helpers { what, who }
import ./tales { Native }

test "a branch wants only what it doesn't supply" {
  expect Branch { tale: Native.spindle.tale(), first: 4 }.wants() == [
    :at(who("ilse"), :road),
    :at(who("thimble"), :road),
    :stranger(who("grebe")),
    :unseen(what("line")),
    :at(who("tock"), :lair),
    :has(who("tock"), what("sleep_spindle")),
    :has(who("ilse"), what("whistle")),
    :at(who("wick"), :home),
  ]
}

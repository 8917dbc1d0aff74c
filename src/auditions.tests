import ./helpers { what, who }
import ./tales { Native }

fn best(tale: Native, last: Int, donor: Native, first: Int) -> Casting {
  castings(Trunk { tale: tale.tale(), last }, Branch { tale: donor.tale(), first })[0]
}

test "like is cast for like" {
  expect best(:bell, 4, :ember, 5).players == Map.of_pairs([
    (who("tobin"), who("maren")),
    (who("bramble"), who("pike")),
    (who("frost"), who("salt_king")),
  ])
}

test "someone else steps in for a person who is gone" {
  expect best(:spindle, 4, :bell, 5).player(who("pike")) == who("grebe")
  expect best(:ember, 4, :bell, 5).player(who("oda")) == who("jory")
  expect best(:slate, 6, :spindle, 6).player(who("ilse")) == who("monday")
}

test "a role that's met in the branch goes to someone who hasn't been met" {
  expect best(:bell, 3, :ember, 4).player(who("jory")) == who("whelk")
  expect best(:bell, 4, :ember, 4) fails NobodyToPlay { role: who("jory") }
}

test "five roles can't go to the four who are left" {
  expect best(:ember, 2, :bell, 3) fails NobodyToPlay { .. }
}

test "the trunk's objects are used if they're at hand, and the branch's if not" {
  expect best(:slate, 2, :bell, 5).props == Map.of_pairs([
    (what("tide_bell"), what("naming_slate")),
    (what("lantern"), what("candle")),
    (what("knife"), what("knife")),
  ])
  expect best(:slate, 1, :bell, 5).prop(what("lantern")) == what("lantern")
  expect best(:slate, 2, :bell, 4).prop(what("lantern")) == what("lantern")
}

test "the hero and the rival keep their own roles, and have understudies only once they're gone" {
  tale = each(Native.all).tale()
  for trunk in cuts.trunks_of(tale) {
    at_cut = trunk.history()
    for branch in tales.natives().flat_map(donor => cuts.branches_of(donor)) {
      found = castings(trunk, branch) catch _ { continue }
      for casting in found {
        for role, player in casting.players {
          if role.part == player.part { continue }
          expect player.part is not :hero | :rival
          if role.part is :hero | :rival { expect at_cut.is_gone(tale.player_of(role.part)) }
          if role.part is :hero { expect player.part is :friend }
          if role.part is :rival { expect at_cut.place_of(player) is not none }
        }
      }
    }
  }
}

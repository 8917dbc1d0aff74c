import ./helpers { comb, edited, tale_in, what, who }
import ./tales { Native, Tale }

fn best(tale: Native, last: Int, donor: Native, first: Int) -> Casting {
  castings(Trunk { tale: tale.tale(), last }, Branch { tale: donor.tale(), first })[0]
}

test "like is cast for like" {
  expect best(:bell, 4, :ember, 5).players == Map.of_pairs([
    (who("tobin"), who("maren")),
    (who("bramble"), who("pike")),
    (who("frost"), who("salt_king")),
  ])
}

test "someone else steps in for a person who is gone" {
  expect best(:spindle, 4, :bell, 5).player(who("pike")) == who("grebe")
  expect best(:ember, 4, :bell, 5).player(who("oda")) == who("jory")
  expect best(:slate, 6, :spindle, 6).player(who("ilse")) == who("monday")
}

test "a role that's met in the branch goes to someone who hasn't been met" {
  expect best(:bell, 3, :ember, 4).player(who("jory")) == who("whelk")
  expect best(:bell, 4, :ember, 4) fails NobodyToPlay { role: who("jory") }
}

test "five roles can't go to the four who are left" {
  expect best(:ember, 2, :bell, 3) fails NobodyToPlay { .. }
}

test "the trunk's objects are used if they're at hand, and the branch's if not" {
  expect best(:slate, 2, :bell, 5).props == Map.of_pairs([
    (what("tide_bell"), what("naming_slate")),
    (what("lantern"), what("candle")),
    (what("knife"), what("knife")),
  ])
  expect best(:slate, 1, :bell, 5).prop(what("lantern")) == what("lantern")
  expect best(:slate, 2, :bell, 4).prop(what("lantern")) == what("lantern")
}

test "the hero and the rival keep their own roles, and have understudies only once they're gone" {
  tale = each(Native.all).tale()
  for trunk in cuts.trunks_of(tale) {
    at_cut = trunk.history()
    for branch in tales.natives().flat_map(donor => cuts.branches_of(donor)) {
      found = castings(trunk, branch) catch _ { continue }
      for casting in found {
        for role, player in casting.players {
          if role.part == player.part { continue }
          expect player.part is not :hero | :rival
          if role.part is :hero {
            expect at_cut.is_gone(tale.hero()) and player.part is :friend
          }

          if role.part is :rival {
            expect at_cut.is_gone(tale.rival()) and at_cut.place_of(player) is not none
          }
        }
      }
    }
  }
}

// The best casting, by keys, as in "wren=maren".
fn best_keys(tale: Tale, last: Int, donor: Tale, first: Int) -> Text {
  casting = castings(Trunk { tale, last }, Branch { tale: donor, first })[0]
  players = casting.players.map((role, player) => "{role.key}={player.key}")
  (players + casting.props.map((thing, prop) => "{thing.key}={prop.key}")).join(" ")
}

test "a role goes to a guest just if the trunk's whole tale has nobody of its part" {
  expect best_keys(tale_in(comb), 2, Native.bell.tale(), 4)
    .starts_with("maren=wren pike=dob whelk=whelk salt_king=hush oda=oda ")
  expect best_keys(tale_in(edited(comb, [("| friend", "| elder")])), 1, Native.bell.tale(), 7)
    .starts_with("maren=wren pike=pike oda=dob ")
}

// Al and the awl are declared after Dob and the shears, but appear before them.
fn crowded(name: Str) -> Tale {
  tale_in(edited(comb, [
    ("tale: comb", "tale: {name}"),
    (
      "deed:",
      "person: al | friend | he | Al | a mole\nobject: awl | blade | the awl | an awl\ndeed:",
    ),
    ("<wren> packed", "<al.introduced> brought <awl.introduced>. <wren> packed"),
    ("wren has shears, dob at road", "wren has shears, dob at road, al at road, wren has awl"),
    ("comb, wren has shears", "comb, wren has shears, wren has awl, al at road"),
  ]))
}

test "among players and stand-ins that fit equally, the first to appear is chosen" {
  expect best_keys(crowded("one"), 2, tale_in(comb), 3)
    == "wren=wren dob=al hush=hush comb=comb shears=awl"
  expect best_keys(crowded("one"), 2, crowded("two"), 3)
    == "wren=wren dob=al hush=hush al=dob comb=comb shears=awl awl=shears"
  expect best_keys(Native.bell.tale(), 3, crowded("two"), 3)
    == "wren=maren dob=oda hush=salt_king al=pike comb=tide_bell shears=knife awl=awl"
}

test "an earlier object of the kind is passed over if its user doesn't have it" {
  trunk = tale_in(edited(comb, [
    ("deed:", "object: awl | blade | the awl | an awl\ndeed:"),
    ("took <comb.introduced>", "took <comb.introduced> and <awl.introduced>"),
    ("hush at lair, hush has comb\n", "hush at lair, hush has comb, hush has awl\n"),
  ]))
  expect best_keys(trunk, 2, Native.bell.tale(), 6).ends_with("knife=shears")
}

test "two friends can't be played by one" {
  donor = crowded("two")
  friend = donor.player_of(:friend) else panic("it has two")
  expect best_keys(tale_in(comb), 2, donor, 3) fails NobodyToPlay { role: friend }
}

test "someone who was introduced without a place isn't introduced again" {
  trunk = tale_in(edited(comb.cut_text("event: A quiet").0, [
    ("<dob.introduced>", "nobody"),
    (", dob at road", ""),
    ("to grind.", "to grind for <dob.introduced>."),
  ]))
  expect best_keys(trunk, 1, Native.bell.tale(), each(2, 4)) fails NobodyToPlay {
    role: who("pike"),
  }
}

test "a role or an object that only the event left out called for isn't cast" {
  trunk = Trunk { tale: Native.egg.tale(), last: 2 }
  tale = Native.bell.tale()
  expect castings(trunk, Branch { tale, first: 3, left_out: 4 })[0].players.keys()
    == [who("maren"), who("pike"), who("salt_king"), who("oda")]
  expect castings(trunk, Branch { tale, first: 5, left_out: 6 })[0].props.keys()
    == [what("tide_bell"), what("lantern")]
}

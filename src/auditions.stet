// Finds the ways in which a trunk's characters could play a branch's roles.
import ./castings { Casting }
import ./cuts { Branch, Trunk }
import ./events { Need }
import ./people { Person }
import ./things { Thing }

pub data NobodyToPlay { role: Person }

// Returns at least one casting. Those that cast like for like most often come first.
pub fn castings(trunk: Trunk, branch: Branch) -> List<Casting> {
  var found: List<Casting> = [Casting()]
  kept = branch.events()
  wants = branch.wants()
  roles = events.people_in(kept)
  for i, role in roles {
    candidates = candidates_for(trunk, branch, wants, role)
    found =
      found.flat_map(partial => candidates.filter_map(player => partial.with_player(role, player)))
    if found.is_empty() {
      fail NobodyToPlay { role: role_to_blame(trunk, branch, wants, roles[..i + 1]) }
    }
  }

  things = events.things_in(kept)
  so_far = trunk.history()
  holders = Map.of(trunk.tale.things, prop => (prop, so_far.holder_of(prop)))
  for edit casting in found {
    for thing in things {
      prop = if thing.is_prize() {
        trunk.tale.prize()
      } else {
        stand_in(thing, wants, holders, casting)
      }

      if not casting.set_prop(thing, prop) {
        panic("a stand-in is free, and no object belongs to two tales")
      }
    }
  }

  found.sorted_by(casting => casting.players.count((role, player) => role.part != player.part))
}

// These roles can't all be filled. The last may be empty only because its usual player has had to
// cover for someone else, so this looks for one that no usual player can take. If there's none, the
// branch has more roles of some part than the trunk has people.
fn role_to_blame(trunk: Trunk, branch: Branch, wants: [Need], roles: [Person]) -> Person {
  roles.last_where(
    role => candidates_for(trunk, branch, wants, role).all(player => player.part != role.part)
  ) else roles[roles.size - 1]
}

// In order of appearance. If the trunk's tale has nobody of that part, the role's own character
// comes as a guest.
fn candidates_for(trunk: Trunk, branch: Branch, wants: [Need], role: Person) -> List<Person> {
  cast = trunk.tale.people
  if cast.all(player => player.part != role.part) { return [role] }
  cast.filter(player => can_play(trunk, player, branch, wants, role))
}

fn can_play(trunk: Trunk, player: Person, branch: Branch, wants: [Need], role: Person) -> Bool {
  if is_ruled_out_by_meeting(trunk, player, wants, role) { return false }
  if role.part == player.part { return true }
  if player.part is :hero | :rival { return false }

  so_far = trunk.history()
  match role.part {
    :hero => player.part is :friend and so_far.is_gone(trunk.tale.hero())
    // A new rival has to be someone whom we know, and has to earn the role by stealing the prize.
    :rival => so_far.is_gone(trunk.tale.rival())
      and so_far.meets(:known(player))
      and wants.has(:has(role, branch.tale.prize()))
    :elder | :friend | :wayfarer => true
  }
}

// Whether having been met keeps the player from the role. Nobody is introduced twice, and nobody
// plays who is gone or was never given a place.
pub fn is_ruled_out_by_meeting(trunk: Trunk, player: Person, wants: [Need], role: Person) -> Bool {
  trunk.has_met(player)
    and (wants.has(:stranger(role)) or not trunk.history().meets(:known(player)))
}

// An object that the branch starts with is replaced if its user has one of that kind to spare.
// `holders` has the trunk's objects in order of appearance.
fn stand_in(thing: Thing, wants: [Need], holders: Map<Thing, Person?>, casting: Casting) -> Thing {
  some(:has(role, _)) = wants.first_where(need => need.thing() == thing) else return thing
  user = casting.player(role)
  for prop, holder in holders {
    if prop.kind == thing.kind and holder == user and not casting.has_prop(prop) { return prop }
  }

  thing
}

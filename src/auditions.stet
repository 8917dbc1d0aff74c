// Finds the ways in which a trunk's characters could play a branch's roles.
import ./castings { Casting }
import ./cuts { Branch, Trunk }
import ./events
import ./people { Person }
import ./things { Thing }

pub data NobodyToPlay { role: Person }

// Returns at least one casting. Those that cast like for like most often come first.
pub fn castings(trunk: Trunk, branch: Branch) -> List<Casting> {
  var found: List<Casting> = [Casting()]
  roles = events.people_in(branch.events())
  for i, role in roles {
    candidates = trunk.tale.cast().filter(player => can_play(trunk, player, branch, role))
    found =
      found.flat_map(partial => candidates.filter_map(player => partial.with_player(role, player)))
    if found.is_empty() {
      fail NobodyToPlay { role: role_to_blame(trunk, branch, roles[..i + 1]) }
    }
  }

  for edit casting in found {
    for thing in events.things_in(branch.events()) {
      // If two objects have the same stand-in, the second stays as it is.
      is_cast = casting.set_prop(thing, stand_in(trunk, branch, casting, thing))
        or casting.set_prop(thing, thing)
      if not is_cast { panic("no object belongs to two tales") }
    }
  }

  found.sorted_by(casting => casting.players.count((role, player) => role.part != player.part))
}

// These roles can't all be filled. The last may be empty only because its usual player has had to
// cover for someone else, so this finds one whose usual player can't take it.
fn role_to_blame(trunk: Trunk, branch: Branch, roles: [Person]) -> Person {
  roles.last_where(role => not can_play(trunk, trunk.tale.player_of(role.part), branch, role))
    else panic("casting like for like would have filled them")
}

fn can_play(trunk: Trunk, player: Person, branch: Branch, role: Person) -> Bool {
  so_far = trunk.history()
  if so_far.is_gone(player) { return false }
  if branch.wants().has(:stranger(role)) { return so_far.meets(:stranger(player)) }
  if role.part == player.part { return true }
  if player.part is :hero | :rival { return false }

  match role.part {
    :hero => player.part is :friend and so_far.is_gone(trunk.tale.player_of(:hero))
    // A new rival has to be someone whom we know, and has to earn the role by stealing the prize.
    :rival => so_far.is_gone(trunk.tale.player_of(:rival))
      and so_far.meets(:known(player))
      and branch.wants().has(:has(role, branch.tale.prize()))
    :elder | :friend | :wayfarer => true
  }
}

// The prize is always the trunk's. So is any other object that the branch starts with, if its user
// already has one of that kind.
fn stand_in(trunk: Trunk, branch: Branch, casting: Casting, thing: Thing) -> Thing {
  alike = trunk.tale.props().first_where(prop => prop.kind == thing.kind) else return thing
  is_at_hand = branch.wants().any(need => {
    need is :has(role, wanted)
      and wanted == thing
      and trunk.history().holder_of(alike) == casting.player(role)
  })

  if thing.is_prize() or is_at_hand { alike } else { thing }
}

// How things stand at a join, partway through its bridge.
import ./castings { Casting }
import ./cuts { Branch, Trunk }
import ./events { Need }
import ./history { History }
import ./people { Person }

pub data Scene {
  trunk: Trunk,
  branch: Branch,
  casting: Casting,
  wants: List<Need>,  // the branch's, in terms of the trunk's characters
  so_far: History,    // includes what the bridge has done
}

// Whoever plays the branch's hero, or none if the branch goes on without one.
pub fn Scene.hero_player(self) -> Person? { @casting.players.get(@branch.tale.hero()) }

// Whoever plays the branch's rival, or none if the branch goes on without one.
pub fn Scene.rival_player(self) -> Person? { @casting.players.get(@branch.tale.rival()) }

// The one whom a listener is following, even if the branch has no use for a hero.
pub fn Scene.protagonist(self) -> Person { @hero_player() else @trunk.tale.hero() }

pub fn Scene.role_of(self, player: Person) -> Person {
  @casting.players.keys().first_where(role => @casting.player(role) == player)
    else panic("only players are wanted")
}

// Joins a branch to a trunk, or says why the join won't take.
import ./auditions
import ./bridges { lacks_nothing }
import ./castings { Casting }
import ./cuts { Branch, Demands, Trunk }
import ./events { Event, Need }
import ./people { Person }
import ./stories { Story }
import ./tales { Tale }
import ./things { Thing }

pub type Refusal =
  | same_tale
  | nobody_to_play(role: Person)
  | missing(Need)
  | shared_name(Text)
  | too_far(sentence_count: Int)

pub type Graft {
  pub readonly trunk: Trunk,
  pub readonly branch: Branch,
  pub readonly casting: Casting,
  pub readonly bridge: Event?,
  pub readonly story: Story,
}
  claim is_joined(@story.events, @trunk.events(), @bridge, @branch.events(), @casting)
  claim @story.setting == @trunk.tale.story().setting

// The story is the opening word for word, the bridge if any, and the branch's kept events under one
// casting.
spec fn is_joined(
  all: [Event],
  opening: [Event],
  bridge: Event?,
  ending: [Event],
  casting: Casting,
) -> Bool {
  all.size == opening.size + (if bridge is none { 0 } else { 1 }) + ending.size
    and all[..opening.size] == opening
    and (bridge is none or bridge == all[opening.size])
    and every i, event in ending { casting.turns(event, all[all.size - ending.size + i]) }
}

// Uses the most fitting casting with which the join takes. If there's none, it fails with what was
// wrong with the most fitting one.
pub fn graft(trunk: Trunk, branch: Branch) -> Graft {
  claim if succeeds { result.trunk == trunk and result.branch == branch }

  // There's a bridge only if something is missing.
  claim if succeeds and result.bridge is not none {
    not lacks_nothing(
      trunk.history().past,
      result.casting,
      wants_of(branch.wants(), result.casting),
    )
  }

  if trunk.tale == branch.tale { fail Refusal.same_tale }
  castings = auditions.castings(trunk, branch) catch e { fail Refusal.nobody_to_play(e.role) }
  joint = Joint(trunk, branch)
  var refusals = List<Refusal>()
  for casting in castings {
    return joint.join(casting) catch refusal {
      refusals.push(refusal)
      continue
    }
  }

  fail refusals[0]
}

// Every graft of a whole branch that would take on this trunk.
pub fn prospects(trunk: Trunk, donors: [Tale]) -> List<Graft> {
  donors
    .flat_map(donor => cuts.branches_of(donor))
    .filter_map(branch => some(graft(trunk, branch)) catch _ { none })
}

// What the branch brings to the join, in terms of the trunk's characters.
fn wants_of(own_wants: [Need], casting: Casting) -> List<Need> {
  own_wants.map(need => casting.recast_need(need))
}

// Where a trunk and a branch meet. There can be over a hundred castings to try there, so it holds
// what they share.
type Joint {
  trunk: read Trunk,
  branch: read Branch,
  demands: Demands,
  people_met: List<Person>,
  things_seen: List<Thing>,
}

fn Joint.new(trunk: Trunk, branch: Branch) -> Joint {
  Joint {
    trunk,
    branch,
    demands: branch.demands(),
    people_met: events.people_in(trunk.events()),
    things_seen: events.things_in(trunk.events()),
  }
}

fn Joint.join(self, casting: Casting) -> Graft {
  bridge = bridges.draft(@trunk, @branch, casting, wants_of(@demands.wants, casting))
  if @first_missing(casting, bridge.unmet) is some(need) { fail Refusal.missing(need) }
  if @shared_name(casting) is some(name) { fail Refusal.shared_name(name) }
  if bridge.sentence_count > bridges.max_sentences { fail Refusal.too_far(bridge.sentence_count) }

  var all = copy @trunk.events()
  if bridge.event is some(event) { all.push(event) }
  all.append(@branch.events().map(event => casting.recast(event)))
  story = Story.of(@trunk.tale.story().setting, all)
    else panic("a branch that has all it wants holds together")
  Graft { trunk: @trunk, branch: @branch, casting, bridge: bridge.event, story }
}

// A missing deed is named first, since it rules the branch out whatever else is mended.
fn Joint.first_missing(self, casting: Casting, unmet: [Need]) -> Need? {
  unmet.first_where(need => need is :after(_))
    else @demands.gap.map(gap => casting.recast_need(gap))
    else unmet.first()
}

fn Joint.shared_name(self, casting: Casting) -> Text? {
  stories.find_shared_name(@people_met + casting.players.values())
    else stories.find_shared_name(@things_seen + casting.props.values())
}

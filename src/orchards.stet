// The tales, and the grafts that have taken. Grafts are numbered from 1, in the order they were
// made.
import ./cuts { Branch, Trunk }
import ./gardener { Graft }
import ./manuscripts
import ./tales { Tale }

pub type Orchard { pub readonly tales: List<Tale>, pub readonly grafts: List<Graft> = [] }
  claim every method { keeps(old @grafts, @grafts) and keeps(old @tales, @tales) }

// Every graft or tale that was there is still there, unchanged and in the same position.
pub spec fn keeps<T: Exact>(before: [T], after: [T]) -> Bool {
  before.size <= after.size and every i, grown in before { identical(after[i], grown) }
}

pub data AlreadyGrowing { number: Int }

pub fn Orchard.new() -> Orchard { Orchard { tales: tales.natives() } }

// Adds the tale that's written in a file with these contents, after the others.
pub fn Orchard.plant(edit self, contents: [u8]) -> Tale {
  claim if fails { identical(self, old self) }
  claim if succeeds {
    @tales == old @tales + [result] and identical(@grafts, old @grafts)
  }

  tale = manuscripts.read(contents, @tales)
  @tales.push(tale)
  tale
}

// Returns the new graft's number.
pub fn Orchard.graft(edit self, trunk: Trunk, branch: Branch) -> Int {
  claim if fails { identical(self, old self) }
  claim if succeeds {
    result == @grafts.size
      and result == (old @grafts).size + 1
      and @grafts[result - 1].trunk == trunk
      and @grafts[result - 1].branch == branch
  }

  // It's there already just if the cut, the tale, the first event and the one left out are the
  // same.
  claim (fails AlreadyGrowing) == any grown in old @grafts {
    grown.trunk == trunk
      and grown.branch.tale == branch.tale
      and grown.branch.first == branch.first
      and grown.branch.left_out == branch.left_out
  }

  if @grafts.find_where(grown => grown.trunk == trunk and grown.branch == branch) is some(at) {
    fail AlreadyGrowing { number: at + 1 }
  }

  @grafts.push(gardener.graft(trunk, branch))
  @grafts.size
}

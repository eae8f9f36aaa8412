// Spaces out the limbs of a tidy diagram. The layout has room for the twig at both of its sites, so
// a limb gets the same place in every animal, and matching limbs line up.
import ./branching { Limb }
import ./puzzle { Puzzle }
import ./twig { Site, Turn, with_twig }

pub fn with_both_twigs(puzzle: Puzzle) -> List<Limb> {
  with_twig(puzzle.arms(:companion), puzzle.moved)
}

// The outermost ring has only tips.
pub fn ring_count(puzzle: Puzzle) -> Int {
  1 + (with_both_twigs(puzzle).map(arm => arm.rings()).max() else 0)
}

// How far across the diagram each limb ends, from 0 to `width`.
pub data Layout { places: Map<Site, F64> = Map(), width: F64 = 0.0 }

pub fn Layout.across(self, site: Site) -> F64 {
  @places.get(site) else panic("every limb of a puzzle is laid out")
}

// Adds a limb to the right of what's there. `room` gives the width of a tip that ends on a ring.
pub fn Layout.add(edit self, limb: Limb, site: Site, room: fn(Int) -> F64) {
  :fork(left, right) = limb else {
    @places[site] = @width + room(site.ring()) / 2.0
    @width += room(site.ring())
    return
  }

  branches = [(left, site.then(:left)), (right, site.then(:right))]
  for (branch, end) in branches.sorted_by(pair => tidy_rank(pair.0)) { @add(branch, end, room) }

  @places[site] = (@across(site.then(:left)) + @across(site.then(:right))) / 2.0
}

// The thinner branch comes first, and limbs that are alike have the same rank.
fn tidy_rank(limb: Limb) -> List<Int> {
  :fork(left, right) = limb else return [1]
  ranks = [tidy_rank(left), tidy_rank(right)].sorted()
  [limb.tips()] + ranks[0] + ranks[1]
}

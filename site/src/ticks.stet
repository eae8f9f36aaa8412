// The limbs that the player has ticked off. Nothing here knows a pattern, so no tick is right or
// wrong.
import json { Json }
import ./owners { Owner }
import ./twig { Site, Turn }

// The limb that ends at `root`, with all that grows from it.
data Branch { owner: Owner, root: Site }
Branch is Json

fn Branch.covers(self, owner: Owner, site: Site) -> Bool {
  owner == @owner
    and site.arm == @root.arm
    and @root.route.size <= site.route.size
    and site.route[..@root.route.size] == @root.route
}

pub type Ticks { branches: List<Branch> = [] }
  // No branch lies within another, so a ticked limb is on just one.
  // allow(slow-guard): a dive has under 1,000 tips to tick, and a new dive starts with none.
  claim every one in @branches {
    every other in @branches { one == other or not one.covers(other.owner, other.root) }
  }

pub Ticks is Json

pub fn Ticks.new() -> Ticks {
  claim every owner: Owner, site: Site { not result.has(owner, site) }

  Ticks {}
}

pub fn Ticks.has(self, owner: Owner, site: Site) -> Bool {
  @branches.any(branch => branch.covers(owner, site))
}

pub fn Ticks.tap(edit self, owner: Owner, limb: Site) {
  // A tap on a plain limb ticks it and all that grows from it, and nothing else.
  claim if not old @has(owner, limb) {
    every site: Site {
      @has(owner, site) == (old @has(owner, site) or grows_from(site, limb))
    }
  }

  // A tap on a ticked branch clears all of it, and nothing else.
  claim every branch in old @branches {
    if branch.owner == owner and grows_from(limb, branch.root) {
      every site: Site {
        @has(owner, site) == (old @has(owner, site) and not grows_from(site, branch.root))
      }
    }
  }

  // The harm would be to lose one's place on another arm, animal or round.
  claim every other: Owner, site: Site {
    (other == owner and site.arm == limb.arm) or @has(other, site) == old @has(other, site)
  }

  if @has(owner, limb) {
    @branches.retain(branch => not branch.covers(owner, limb))
  } else {
    ticked = Branch { owner, root: limb }
    @branches.retain(branch => not ticked.covers(branch.owner, branch.root))
    @branches.push(ticked)
  }
}

pub fn Ticks.clear(edit self, owner: Owner) {
  claim every other: Owner, site: Site {
    @has(other, site) == (other != owner and old @has(other, site))
  }

  @branches.retain(branch => branch.owner != owner)
}

// Whether the way from this limb back to the body passes along `root`.
spec fn grows_from(limb: Site, root: Site) -> Bool {
  limb.arm == root.arm and leads_back_to(limb.route, root.route)
}

spec fn leads_back_to(route: [Turn], root: [Turn]) -> Bool {
  claim result == (root.size <= route.size and route[..root.size] == root)

  route == root or (not route.is_empty() and leads_back_to(route[..route.size - 1], root))
}

// A twig is a fork with two bare tips. Growing one at either of two sites on the same stem gives
// two animals that differ by one relocated twig.
import json { Json }
import ./branching { Limb, tip_count }

// Which branch a route takes at a fork.
pub type Turn = left | right
pub Turn is Json

// The end of a limb, which is reached by following an arm and taking these turns at its forks.
pub data Site { arm: Size, route: List<Turn> }
pub Site is Json

// Which fork this is, counting out from the center. An arm's first fork is on ring 1.
pub fn Site.ring(self) -> Int { @route.size + 1 }

pub fn Site.then(self, turn: Turn) -> Site { Site { arm: @arm, route: @route + [turn] } }

pub fn Site.parent(self) -> Site? {
  if @route.is_empty() { return none }
  Site { arm: @arm, route: @route[..@route.size - 1] }
}

pub fn is_tip_at(arms: [Limb], site: Site) -> Bool {
  site.arm < arms.size and leads_to_tip(arms[site.arm], site.route)
}

fn leads_to_tip(limb: Limb, route: [Turn]) -> Bool {
  :fork(left, right) = limb else return route.is_empty()
  turn = route.first() else return false
  if turn == :left { leads_to_tip(left, route[1..]) } else { leads_to_tip(right, route[1..]) }
}

// The part of a limb that lies at the end of a route, if the limb reaches that far.
pub spec fn limb_at(limb: Limb, route: [Turn]) -> Limb? {
  turn = route.last() else return limb
  some(:fork(left, right)) = limb_at(limb, route[..route.size - 1]) else return none
  if turn == :left { left } else { right }
}

pub spec fn has_limb(arms: [Limb], arm: Int, route: [Turn]) -> Bool {
  0 <= arm < arms.size and limb_at(arms[arm], route) is not none
}

pub proof fn forks_lead_to_limb(limb: Limb, route: [Turn], steps: Int) {
  require limb_at(limb, route) is not none and 0 <= steps < route.size
  claim limb_at(limb, route[..steps]) is some(:fork(_, _))

  if steps < route.size - 1 { forks_lead_to_limb(limb, route[..route.size - 1], steps) }
}

// Whether two limbs have exactly the same forks on their first few rings.
pub spec fn agree_for(rings: Int, one: Limb, other: Limb) -> Bool {
  if rings <= 0 { return true }
  :fork(a, b) = one else return other is :tip
  :fork(c, d) = other else return false
  agree_for(rings - 1, a, c) and agree_for(rings - 1, b, d)
}

pub fn with_twig(stem: [Limb], site: Site) -> List<Limb> {
  require is_tip_at(stem, site)
  claim result.sum(tip_count) == stem.sum(tip_count) + 1
  claim result.size == stem.size
  claim every i in 0..stem.size { i == site.arm or result[i] == stem[i] }

  var arms: List<Limb> = stem
  arms[site.arm] = sprout(stem[site.arm], site.route)
  arms
}

// Makes sure that there's a fork at the end of the route, and grows any that are missing on the
// way.
pub fn sprout(limb: Limb, route: [Turn]) -> Limb {
  claim if leads_to_tip(limb, route) { tip_count(result) == tip_count(limb) + 1 }
  claim tip_count(result) <= tip_count(limb) + route.size + 1

  (left, right) = branches(limb)
  match route.first() {
    none => :fork(left, right)
    some(:left) => :fork(sprout(left, route[1..]), right)
    some(:right) => :fork(left, sprout(right, route[1..]))
  }
}

// A fork's branches, or those that a tip would have if it split.
fn branches(limb: Limb) -> (Limb, Limb) {
  if limb is :fork(left, right) { (left, right) } else { (:tip, :tip) }
}

pub proof fn inner_rings_agree(stem: [Limb], one: Site, other: Site, arm: Size) {
  require is_tip_at(stem, one) and is_tip_at(stem, other)
  require one.ring() == other.ring() and arm < stem.size
  claim agree_for(one.ring() - 1, with_twig(stem, one)[arm], with_twig(stem, other)[arm])

  rings = one.route.size
  agrees_with_itself(rings, stem[arm])
  if arm == one.arm { sprout_keeps_inner_rings(stem[arm], one.route) }

  // The other twig leaves the inner rings alone too, so both animals agree with the stem there.
  if arm == other.arm { sprout_keeps_inner_rings(stem[arm], other.route) }
  agree_through(rings, stem[arm], with_twig(stem, one)[arm], with_twig(stem, other)[arm])
}

proof fn sprout_keeps_inner_rings(limb: Limb, route: [Turn]) {
  require leads_to_tip(limb, route)
  claim agree_for(route.size, limb, sprout(limb, route))

  :fork(left, right) = limb else return
  agrees_with_itself(route.size - 1, left)
  agrees_with_itself(route.size - 1, right)
  if route[0] == :left {
    sprout_keeps_inner_rings(left, route[1..])
  } else {
    sprout_keeps_inner_rings(right, route[1..])
  }
}

proof fn agrees_with_itself(rings: Int, limb: Limb) {
  claim agree_for(rings, limb, limb)

  :fork(left, right) = limb else return
  agrees_with_itself(rings - 1, left)
  agrees_with_itself(rings - 1, right)
}

proof fn agree_through(rings: Int, stem: Limb, one: Limb, other: Limb) {
  require agree_for(rings, stem, one) and agree_for(rings, stem, other)
  claim agree_for(rings, one, other)

  if rings > 0 and stem is :fork(left, right) and one is :fork(a, b) and other is :fork(c, d) {
    agree_through(rings - 1, left, a, c)
    agree_through(rings - 1, right, b, d)
  }
}

// A branching pattern, with no lengths or curls, and what it means for two of them to be the same.
// An animal's pattern is the list of its arms.

pub type Limb = tip | fork(Limb, Limb)

pub spec fn tip_count(limb: Limb) -> Int {
  claim result >= 1

  if limb is :fork(left, right) { tip_count(left) + tip_count(right) } else { 1 }
}

pub fn Limb.tips(self) -> Int {
  claim result == tip_count(self)

  match self {
    :tip => 1
    :fork(left, right) => left.tips() + right.tips()
  }
}

// The number of forks on the way to the farthest tip.
pub fn Limb.rings(self) -> Int {
  if self is :fork(left, right) { 1 + max(left.rings(), right.rings()) } else { 0 }
}

pub fn total_tips(arms: [Limb]) -> Int {
  claim result == arms.sum(tip_count)

  arms.sum(arm => arm.tips())
}

// Whether two limbs branch in the same way, whichever branch comes first at each fork.
pub fn are_alike(one: Limb, other: Limb) -> Bool {
  :fork(a, b) = one else return other is :tip
  :fork(c, d) = other else return false
  (are_alike(a, c) and are_alike(b, d)) or (are_alike(a, d) and are_alike(b, c))
}

pub fn count_alike(arms: [Limb], kind: Limb) -> Int { arms.count(arm => are_alike(arm, kind)) }

// The center is a fork too, so the order of the arms doesn't count. Two animals share a pattern if
// they have the same number of each kind of arm.
pub fn share_pattern(one: [Limb], other: [Limb]) -> Bool {
  one.size == other.size and one.all(arm => count_alike(one, arm) == count_alike(other, arm))
}

// The proof that the shuffle which a pose makes is only a reordering. It reads the pattern back
// from the pose, taking the arms and each fork's branches clockwise. Nothing here is compiled.
import ./branching { Limb, count_alike, tip_count }
import ./pose { PosedLimb, is_pose_of }
import ./reordering { Swaps, reordering_is_no_difference, reorders_into, swaps_into }
import ./twig { Site, Turn, has_limb, limb_at }

// The proof needs some limit, so that every route fits in a list. No tank comes near it.
const most_tips = 1_000_000

pub spec fn pattern_of(pose: [PosedLimb]) -> [Limb] {
  arms_clockwise(pose).map(arm => limb_from(pose, arm, []))
}

pub proof fn a_pose_only_reorders(arms: [Limb], pose: [PosedLimb]) {
  require is_pose_of(arms, pose) and arms.sum(tip_count) <= most_tips

  claim reorders_into(arms, shuffled_by(pose, arms), swaps_of(pose), pattern_of(pose))

  each_arm_comes_once(arms, pose)
  permutation_map(
    range_list(0, arms.size),
    arms_clockwise(pose),
    arm => arms.get(arm) else Limb.tip,
  )
  prove range_list(0, arms.size).map(arm => arms.get(arm) else Limb.tip) == arms
  prove every arm in arms_clockwise(pose) {
    swaps_into(arms[arm], swaps_from(pose, arm, []), limb_from(pose, arm, []))
  } by {
    limbs_are_only_swapped(arms, pose, Site { arm, route: [] }, arms[arm])
  }
}

pub proof fn a_pose_keeps_its_pattern(arms: [Limb], pose: [PosedLimb]) {
  require is_pose_of(arms, pose) and arms.sum(tip_count) <= most_tips
  claim pattern_of(pose).size == arms.size
    and pattern_of(pose).sum(tip_count) == arms.sum(tip_count)
  claim every kind: Limb {
    count_alike(arms, kind) == count_alike(pattern_of(pose), kind)
  }

  a_pose_only_reorders(arms, pose)
  reordering_is_no_difference(arms, shuffled_by(pose, arms), swaps_of(pose), pattern_of(pose))
}

spec fn shuffled_by(pose: [PosedLimb], arms: [Limb]) -> [Limb] {
  arms_clockwise(pose).map(arm => arms.get(arm) else Limb.tip)
}

spec fn swaps_of(pose: [PosedLimb]) -> [Swaps] {
  arms_clockwise(pose).map(arm => swaps_from(pose, arm, []))
}

spec fn arms_clockwise(pose: [PosedLimb]) -> [Int] {
  trunks(pose).sorted_by(limb => limb.curve.heading.ordered_bits()).map(limb => Int(limb.site.arm))
}

spec fn trunks(pose: [PosedLimb]) -> [PosedLimb] { pose.filter(limb => limb.site.route.is_empty()) }

spec fn posed_at(pose: [PosedLimb], arm: Int, route: [Turn]) -> PosedLimb? {
  pose.first_where(limb => limb.site.arm == arm and limb.site.route == route)
}

// Whether the fork at the end of this route has its right branch first, or none if it's a tip.
spec fn is_swapped_at(pose: [PosedLimb], arm: Int, route: [Turn]) -> Bool? {
  claim if result is not none { route.size < pose.sum(limb => limb.site.route.size) }

  left = try posed_at(pose, arm, route + [Turn.left])
  right = try posed_at(pose, arm, route + [Turn.right])
  right.curve.heading < left.curve.heading
}

spec fn limb_from(pose: [PosedLimb], arm: Int, route: [Turn]) -> Limb {
  decreases pose.sum(limb => limb.site.route.size) - route.size

  is_swapped = is_swapped_at(pose, arm, route) else return :tip
  left = limb_from(pose, arm, route + [Turn.left])
  right = limb_from(pose, arm, route + [Turn.right])
  if is_swapped { :fork(right, left) } else { :fork(left, right) }
}

spec fn swaps_from(pose: [PosedLimb], arm: Int, route: [Turn]) -> Swaps {
  decreases pose.sum(limb => limb.site.route.size) - route.size

  is_swapped = is_swapped_at(pose, arm, route) else return :keep
  :here(
    is_swapped,
    swaps_from(pose, arm, route + [Turn.left]),
    swaps_from(pose, arm, route + [Turn.right]),
  )
}

proof fn each_arm_comes_once(arms: [Limb], pose: [PosedLimb]) {
  require is_pose_of(arms, pose)
  claim is_permutation(range_list(0, arms.size), arms_clockwise(pose))

  (all, unsorted) = (range_list(0, arms.size), trunks(pose).map(limb => Int(limb.site.arm)))
  prove every arm in all + unsorted { all.count_of(arm) == unsorted.count_of(arm) } by {
    site = Site { arm, route: [] }
    prove pose.count(limb => limb.site == site) == Int(arm < arms.size)
    prove unsorted.count_of(arm) == pose.count(limb => limb.site == site)
    range_has_each_once(arms.size, arm)
  }

  prove is_permutation(all, unsorted)
  prove trunks(pose).size <= pose.size
  sorted = trunks(pose).sorted_by(limb => limb.curve.heading.ordered_bits())
  permutation_map(trunks(pose), sorted, limb => Int(limb.site.arm))
  permutation_transitive(all, unsorted, arms_clockwise(pose))
}

proof fn range_has_each_once(size: Int, number: Int) {
  claim range_list(0, size).count_of(number) == Int(0 <= number < size)

  if size > 0 { range_has_each_once(size - 1, number) }
}

proof fn limb_is_found(arms: [Limb], pose: [PosedLimb], site: Site) {
  require is_pose_of(arms, pose)
  claim (posed_at(pose, site.arm, site.route) is not none) == has_limb(arms, site.arm, site.route)
}

proof fn limbs_are_only_swapped(arms: [Limb], pose: [PosedLimb], site: Site, limb: Limb) {
  require is_pose_of(arms, pose) and site.route.size + tip_count(limb) <= most_tips
  require site.arm < arms.size and limb_at(arms[site.arm], site.route) == limb
  claim swaps_into(
    limb,
    swaps_from(pose, site.arm, site.route),
    limb_from(pose, site.arm, site.route),
  )

  limb_is_found(arms, pose, site.then(:left))
  limb_is_found(arms, pose, site.then(:right))
  :fork(left, right) = limb else return
  limbs_are_only_swapped(arms, pose, site.then(:left), left)
  limbs_are_only_swapped(arms, pose, site.then(:right), right)
}

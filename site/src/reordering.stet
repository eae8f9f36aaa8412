// The proof that reordering branches never counts as a difference. Nothing here is compiled.
import ./branching { Limb, are_alike, count_alike, share_pattern, tip_count }

// A choice, at each fork of a limb, of whether to swap its two branches.
pub type Swaps = keep | here(is_swapped: Bool, left: Swaps, right: Swaps)

// Whether making these swaps in `before` gives exactly `after`.
pub spec fn swaps_into(before: Limb, swaps: Swaps, after: Limb) -> Bool {
  :here(is_swapped, in_left, in_right) = swaps else return before == after
  :fork(left, right) = before else return after is :tip
  :fork(first, second) = after else return false
  if is_swapped {
    swaps_into(left, in_left, second) and swaps_into(right, in_right, first)
  } else {
    swaps_into(left, in_left, first) and swaps_into(right, in_right, second)
  }
}

// Whether `after` comes from `before` by putting its arms in the order of `shuffled`, and then
// making the swaps in each arm.
pub spec fn reorders_into(before: [Limb], shuffled: [Limb], swaps: [Swaps], after: [Limb]) -> Bool {
  is_permutation(before, shuffled)
    and shuffled.size == swaps.size == after.size
    and every i in 0..after.size { swaps_into(shuffled[i], swaps[i], after[i]) }
}

pub proof fn reordering_is_no_difference(
  before: [Limb],
  shuffled: [Limb],
  swaps: [Swaps],
  after: [Limb],
) {
  require reorders_into(before, shuffled, swaps, after)
  claim share_pattern(before, after)
  claim every kind: Limb { count_alike(before, kind) == count_alike(after, kind) }
  claim before.sum(tip_count) == after.sum(tip_count)

  prove every i in 0..after.size { tip_count(shuffled[i]) == tip_count(after[i]) } by {
    swaps_keep_tips(shuffled[i], swaps[i], after[i])
  }

  prove every kind: Limb { count_alike(before, kind) == count_alike(after, kind) } by {
    prove every i in 0..after.size {
      are_alike(shuffled[i], kind) == are_alike(after[i], kind)
    } by {
      swaps_keep_kind(shuffled[i], swaps[i], after[i], kind)
    }
  }
}

proof fn swaps_keep_kind(before: Limb, swaps: Swaps, after: Limb, kind: Limb) {
  require swaps_into(before, swaps, after)
  claim are_alike(before, kind) == are_alike(after, kind)

  :here(is_swapped, in_left, in_right) = swaps else return
  :fork(left, right) = before else return
  :fork(first, second) = after else return
  :fork(a, b) = kind else return
  (new_left, new_right) = if is_swapped { (second, first) } else { (first, second) }
  swaps_keep_kind(left, in_left, new_left, a)
  swaps_keep_kind(left, in_left, new_left, b)
  swaps_keep_kind(right, in_right, new_right, a)
  swaps_keep_kind(right, in_right, new_right, b)
}

proof fn swaps_keep_tips(before: Limb, swaps: Swaps, after: Limb) {
  require swaps_into(before, swaps, after)
  claim tip_count(before) == tip_count(after)

  :here(is_swapped, in_left, in_right) = swaps else return
  :fork(left, right) = before else return
  :fork(first, second) = after else return
  swaps_keep_tips(left, in_left, if is_swapped { second } else { first })
  swaps_keep_tips(right, in_right, if is_swapped { first } else { second })
}

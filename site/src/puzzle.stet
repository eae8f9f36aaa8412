// The two patterns of a round. A Puzzle can only be made by `Puzzle.checked`, so every one is fair.
import ./branching { Limb, share_pattern, tip_count }
import ./reordering { Swaps, reordering_is_no_difference, reorders_into }
import ./twig { Site, agree_for, inner_rings_agree, is_tip_at, with_twig }

pub type Role = companion | stranger

// Every animal has the same stem, and one more twig. The companions have it at the `usual` site,
// and the stranger at the `moved` one.
pub type Puzzle {
  pub readonly stem: List<Limb>,
  pub readonly usual: Site,
  pub readonly moved: Site,
}
  claim is_tip_at(@stem, @usual) and is_tip_at(@stem, @moved)
  claim @usual.ring() == @moved.ring()
  claim with_twig(@stem, @usual).sum(tip_count) == with_twig(@stem, @moved).sum(tip_count)
  claim not share_pattern(with_twig(@stem, @usual), with_twig(@stem, @moved))

// A move can turn out to be a mere reordering, as when a twig hops to the tip beside it. That gives
// none.
pub fn Puzzle.checked(stem: [Limb], usual: Site, moved: Site) -> Puzzle? {
  claim if result is some(puzzle) {
    puzzle.stem == stem and puzzle.usual == usual and puzzle.moved == moved
  }

  if not is_tip_at(stem, usual) or not is_tip_at(stem, moved) { return none }
  if usual.ring() != moved.ring() { return none }
  if share_pattern(with_twig(stem, usual), with_twig(stem, moved)) { return none }
  Puzzle { stem, usual, moved }
}

pub fn Puzzle.ring(self) -> Int { @moved.ring() }

pub fn Puzzle.twig(self, role: Role) -> read Site {
  if role == :stranger { @moved } else { @usual }
}

pub fn Puzzle.arms(self, role: Role) -> List<Limb> { with_twig(@stem, @twig(role)) }

// Two puzzles are the same if they have the same two patterns, whichever is the stranger's.
pub fn Puzzle.is_same_as(self, other: Puzzle) -> Bool {
  (usual, odd) = (@arms(:companion), @arms(:stranger))
  (other_usual, other_odd) = (other.arms(:companion), other.arms(:stranger))
  (share_pattern(usual, other_usual) and share_pattern(odd, other_odd))
    or (share_pattern(usual, other_odd) and share_pattern(odd, other_usual))
}

// Whether the twig leaves this arm or lands on it.
pub fn Puzzle.changes(self, arm: Int) -> Bool { arm == @usual.arm or arm == @moved.arm }

pub fn Puzzle.unchanged_arms(self) -> List<Int> {
  // The lamp shades these, and must never hide the difference.
  claim every arm in result { @arms(:companion).get(arm) == @arms(:stranger).get(arm) }

  // It costs a pearl, so it mustn't leave a matching arm lit either.
  claim every arm in 0..@stem.size {
    result.has(arm) == (@arms(:companion)[arm] == @arms(:stranger)[arm])
  }

  claim result.size == @stem.size - (if @usual.arm == @moved.arm { 1 } else { 2 })

  arms = List.filled_by(@stem.size, arm => Int(arm))
  proof count_differs_at(arms, @usual.arm, _ => true, arm => arm != @usual.arm)
  proof count_differs_at(arms, @moved.arm, arm => arm != @usual.arm, arm => not @changes(arm))
  arms.filter(arm => not @changes(arm))
}

// The harm would be a round with no right answer, whose stranger is a companion in another pose.
pub proof fn no_reordering_gives_the_stranger(puzzle: Puzzle, shuffled: [Limb], swaps: [Swaps]) {
  claim not reorders_into(puzzle.arms(:companion), shuffled, swaps, puzzle.arms(:stranger))

  (companion, stranger) = (puzzle.arms(:companion), puzzle.arms(:stranger))
  if reorders_into(companion, shuffled, swaps, stranger) {
    reordering_is_no_difference(companion, shuffled, swaps, stranger)
  }
}

// The harm would be a repeat that passes for new, with its limbs reordered or its roles exchanged.
pub proof fn no_reordering_hides_a_repeat(
  seen: Puzzle,
  again: Puzzle,
  roles: (Role, Role),
  shuffled: (List<Limb>, List<Limb>),
  swaps: (List<Swaps>, List<Swaps>),
) {
  require roles.0 != roles.1
  require reorders_into(seen.arms(:companion), shuffled.0, swaps.0, again.arms(roles.0))
  require reorders_into(seen.arms(:stranger), shuffled.1, swaps.1, again.arms(roles.1))
  claim seen.is_same_as(again)

  reordering_is_no_difference(seen.arms(:companion), shuffled.0, swaps.0, again.arms(roles.0))
  reordering_is_no_difference(seen.arms(:stranger), shuffled.1, swaps.1, again.arms(roles.1))
}

pub proof fn nothing_differs_nearer_the_center(puzzle: Puzzle, arm: Size) {
  require arm < puzzle.stem.size
  claim agree_for(puzzle.ring() - 1, puzzle.arms(:companion)[arm], puzzle.arms(:stranger)[arm])

  inner_rings_agree(puzzle.stem, puzzle.usual, puzzle.moved, arm)
}

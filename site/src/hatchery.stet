// Invents puzzles. The code here only proposes them, and `Puzzle.checked` decides if one is fair.
// A seed has to keep its puzzle, so this only uses the draws that `stet doc random` says won't
// change between releases.
import random { Rng }
import ./branching { Limb, share_pattern, tip_count, total_tips }
import ./puzzle { Puzzle, Role }
import ./tanks { Tank }
import ./twig { Site, Turn, is_tip_at, sprout, with_twig }

pub const arm_count = 5

// What the page says of a tank's puzzles, in the list of tanks and on the sign.
pub spec fn is_as_listed(puzzle: Puzzle, tank: Tank) -> Bool {
  puzzle.stem.size == 5
    and puzzle.arms(:companion).sum(tip_count) == tank.tips
    and (puzzle.usual.arm != puzzle.moved.arm) == tank.changes_arm
}

pub fn hatch(tank: Tank, edit rng: Rng) -> Puzzle {
  claim result.ring() == tank.ring and is_as_listed(result, tank)

  loop {
    puzzle = propose(tank, edit rng) else continue
    if suits(puzzle, tank) { return puzzle }
  }
}

fn propose(tank: Tank, edit rng: Rng) -> Puzzle? {
  claim if result is some(puzzle) { is_as_listed(puzzle, tank) }

  usual = Site { arm: rng.below(arm_count), route: random_route(tank.ring, edit rng) }
  moved = Site {
    arm: if tank.changes_arm { (usual.arm + 1) % arm_count } else { usual.arm },
    route: random_route(tank.ring, edit rng),
  }

  // Every arm forks at least once, and the stem reaches just as far as each of the two sites.
  var stem = List.filled(arm_count, Limb.fork(:tip, :tip))
  for i, site in [usual, moved] {
    invariant stem.size == arm_count and stem.sum(tip_count) <= 2 * arm_count + i * (tank.ring - 1)

    stem[site.arm] = sprout(stem[site.arm], site.route[..site.route.size - 1])
  }

  // The other forks go anywhere else, but favor the thinner arms. The twig adds the last tip.
  while total_tips(stem) < tank.tips - 1 {
    invariant stem.size == arm_count and stem.sum(tip_count) < tank.tips

    (one, other) = (rng.below(arm_count), rng.below(arm_count))
    arm = if stem[one].tips() < stem[other].tips() { one } else { other }
    site = Site { arm, route: random_route(2 + rng.below(tank.ring), edit rng) }
    if is_tip_at(stem, site) and site != usual and site != moved { stem = with_twig(stem, site) }
  }

  Puzzle.checked(stem, usual, moved)
}

fn random_route(ring: Int, edit rng: Rng) -> List<Turn> {
  List.filled_by(ring - 1, _ => if rng.float() < 0.5 { Turn.left } else { Turn.right })
}

fn suits(puzzle: Puzzle, tank: Tank) -> Bool {
  puzzle.ring() == tank.ring
    and shows_on_its_ring(puzzle)
    and shows_in_tip_counts(puzzle) == tank.changes_arm
}

// Some moves can only be told from a reordering by the forks that lie beyond the twig. Those would
// be harder than their tank says.
fn shows_on_its_ring(puzzle: Puzzle) -> Bool {
  companion = puzzle.arms(:companion).map(arm => cut_back(arm, puzzle.ring()))
  stranger = puzzle.arms(:stranger).map(arm => cut_back(arm, puzzle.ring()))
  not share_pattern(companion, stranger)
}

fn cut_back(limb: Limb, rings: Int) -> Limb {
  if rings == 0 { return :tip }
  :fork(left, right) = limb else return :tip
  :fork(cut_back(left, rings - 1), cut_back(right, rings - 1))
}

fn shows_in_tip_counts(puzzle: Puzzle) -> Bool {
  tips_by_arm(puzzle, :companion) != tips_by_arm(puzzle, :stranger)
}

fn tips_by_arm(puzzle: Puzzle, role: Role) -> List<Int> {
  puzzle.arms(role).map(arm => arm.tips()).sorted()
}

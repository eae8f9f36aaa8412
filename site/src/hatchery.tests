import ./helpers/spelling { spelled_tips, spellings }

// The limb without any fork that's beyond this many rings.
fn trimmed(limb: Limb, rings: Int) -> Limb {
  match limb {
    :fork(left, right) if rings > 0 => :fork(trimmed(left, rings - 1), trimmed(right, rings - 1))
    else => :tip
  }
}

fn seen_to_ring(arms: [Limb], ring: Int) -> List<Text> {
  spellings(arms.map(arm => trimmed(arm, ring)))
}

fn counted_tips(arms: [Limb]) -> List<Int> { spelled_tips(spellings(arms)) }

test "the stranger first differs on its tank's ring, and has as many tips" (tank: Tank, seed: u32) {
  var rng = random.new(seed)
  puzzle = hatch(tank, edit rng)
  (companion, stranger) = (puzzle.arms(:companion), puzzle.arms(:stranger))
  ring = Int(tank) + 2
  expect companion.size == 5 and stranger.size == 5
  expect counted_tips(companion).sum() == tank.tips and counted_tips(stranger).sum() == tank.tips
  expect seen_to_ring(companion, ring - 1) == seen_to_ring(stranger, ring - 1)
  expect seen_to_ring(companion, ring) != seen_to_ring(stranger, ring)
  expect (counted_tips(companion) != counted_tips(stranger)) == tank.changes_arm
}

test "each tank has a variety of puzzles" {
  tank = each(Tank.all)
  var rng = random.new(1), seen = Set<List<Text>>()
  for _ in 0..100 {
    puzzle = hatch(tank, edit rng)
    seen.add(spellings(puzzle.arms(:companion)) + spellings(puzzle.arms(:stranger)))
  }

  expect seen.size >= if tank == :tide_pool { 8 } else { 40 }
}

import random

fn heading(limbs: [PosedLimb], arm: Size, route: [Turn]) -> F64 {
  limb = limbs.first_where(it => it.site == Site { arm, route }) else panic("it wasn't placed")
  limb.curve.heading
}

test "poses differ in the order of their arms, and of the branches at a fork" {
  var rng = random.new(1), arm_orders = Set<List<Int>>(), branch_orders = Set<Bool>()
  for _ in 0..20 {
    limbs = strike_pose(List.filled(5, Limb.fork(:tip, :tip)), edit rng)
    first = heading(limbs, 0, [])
    arm_orders.add(
      [1, 2, 3, 4].sorted_by(arm => (heading(limbs, arm, []) - first).floor_mod(tau).ordered_bits())
    )
    branch_orders.add(heading(limbs, 0, [:left]) < heading(limbs, 0, [:right]))
  }

  expect arm_orders.size >= 8 and branch_orders.size == 2
}

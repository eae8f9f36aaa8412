import ./helpers/spelling { spelled, spellings }

fn all_limbs(tips: Int) -> List<Limb> {
  if tips == 1 { return [:tip] }
  var limbs = List<Limb>()
  for on_left in 1..tips {
    for left in all_limbs(on_left) {
      for right in all_limbs(tips - on_left) { limbs.push(:fork(left, right)) }
    }
  }

  limbs
}

const two = Limb.fork(:tip, :tip)
const three = Limb.fork(two, :tip)
const fan = Limb.fork(two, two)
const comb = Limb.fork(three, :tip)

expect total_tips([:tip, two, fan, comb]) == 11
expect are_alike(comb, :fork(:tip, :fork(:tip, two)))
expect not are_alike(comb, fan)
expect share_pattern([two, fan, three], [:fork(:tip, two), two, fan])
expect not share_pattern([fan, fan, comb], [fan, comb, comb])
expect not share_pattern([fan], [fan, comb])
expect share_pattern([], [])

test "the kinds of limb are counted by the Wedderburn-Etherington numbers" {
  for i, expected in [1, 1, 1, 2, 3, 6, 11, 23] {
    var kinds = List<Limb>()
    for limb in all_limbs(i + 1) {
      if count_alike(kinds, limb) == 0 { kinds.push(limb) }
    }

    expect kinds.size == expected
  }
}

test "limbs are alike just when they're spelled alike" {
  limbs = all_limbs(5) + all_limbs(6)
  for one in limbs {
    for other in limbs {
      expect are_alike(one, other) == (spelled(one) == spelled(other))
    }
  }
}

test "animals share a pattern just when they're spelled alike" (
  one: List<Limb>,
  other: List<Limb>,
) {
  set_time_limit(2m)
  expect share_pattern(one, other) == (spellings(one) == spellings(other))
  expect share_pattern(one + other, other + one)
}

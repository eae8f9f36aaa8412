import ./tanks { Tank }

// The ninth round of dive 311, whose stranger is number 4. Animals are numbered from 1 here.
fn opening(picks: [Int], set_aside: [Int]) -> (Int, Int) {
  var round = Round(Tank.abyss, 3118)
  for number in picks { round.play(:pick(number - 1)) }

  sides = Sides(round, set_aside.map(number => number - 1))
  (sides.first + 1, sides.second + 1)
}

test "the look opens on the first two suspects, and makes up the pair from the first others" {
  expect opening([], []) == (1, 2)
  expect opening([2], [1]) == (3, 4)
  expect opening([2], [4, 1, 3]) == (1, 5)
  expect opening([1], [2, 4, 5]) == (1, 3)
  expect opening([], [5, 4, 3, 2]) == (1, 2)
  expect opening([3], [1, 2, 3, 4, 5]) == (1, 2)
}

test "after the round, it opens on the first companion and then the stranger" {
  expect opening([1, 2], [1, 4]) == (1, 4) and opening([4], []) == (1, 4)
  var round = Round(Tank.tide_pool, 420)
  round.play(:pick(0))
  expect Sides(round, []) == Sides { first: 1, second: 0 }
}

test "choosing the other side's animal swaps them" {
  var sides = Sides { first: 0, second: 1 }
  sides.choose(:second, 2)
  expect sides == Sides { first: 0, second: 2 }
  sides.choose(:first, 2)
  expect sides == Sides { first: 2, second: 0 }
}

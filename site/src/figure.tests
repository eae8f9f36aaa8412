import random
import ./pose { strike_pose }
import ./round { puzzle_for }
import ./spelling { spellings }
import ./tanks { Tank }
import ./tracing { narrowest_gap, traced_arms, traces }

test "a pose draws its pattern, inside its circle, with no limbs touching" {
  (tank, seed) = (each(Tank.all), each(0..8))
  arms = puzzle_for(tank, seed).arms(:companion)
  var rng = random.new(seed)
  lines = arm_paths(strike_pose(arms, edit rng)).flat_map(arm => traces(arm.spine))
  expect traced_arms(lines) == spellings(arms)
  expect lines.all(line => line.all(point => point.length() <= 1001.0))
  expect narrowest_gap(lines) > 35.0
}

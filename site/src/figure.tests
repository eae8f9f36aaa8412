import ./round { puzzle_for }
import ./spelling { spellings }
import ./tanks { Tank }
import ./tracing { narrowest_gap, traced_arms, traces }

test "a swaying animal shows its pattern, inside its frame, with no limbs touching" {
  set_time_limit(2m)
  (tank, seed) = (each(Tank.all), each(0..30))
  arms = puzzle_for(tank, seed).arms(:companion)
  lines = Figure(arms, seed, 0).paths(F64(seed) * 7.0).flat_map(arm => traces(arm.spine))
  expect traced_arms(lines) == spellings(arms)
  expect lines.all(line => line.all(point => point.length() <= 1080.0))
  expect narrowest_gap(lines) > 35.0
}

import ./round { puzzle_for }
import ./spelling { spellings }
import ./tanks { Tank }
import ./tracing { narrowest_gap, traced_arms, traces }

test "a swaying animal shows its pattern, inside its frame, with no limbs touching" {
  set_time_limit(2m)
  (tank, seed) = (each(Tank.all), each(0..30))
  puzzle = puzzle_for(tank, seed)
  lines = Figure(puzzle, :companion, seed, 0)
    .paths(F64(seed) * 7.0, 0.0)
    .flat_map(arm => traces(arm.spine))
  expect traced_arms(lines) == spellings(puzzle.arms(:companion))
  expect lines.all(line => line.all(point => point.length() <= 1080.0))
  expect narrowest_gap(lines) > 35.0
}

test "an animal keeps its pattern all the way to its diagram" {
  (tank, straightness) = (each(Tank.all), each(0.1, 0.5, 0.9, 1.0))
  puzzle = puzzle_for(tank, 7)
  lines =
    Figure(puzzle, :stranger, 7, 0).paths(30.0, straightness).flat_map(arm => traces(arm.spine))
  expect traced_arms(lines) == spellings(puzzle.arms(:stranger))
}

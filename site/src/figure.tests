import ./helpers/spelling { spellings }
import ./helpers/tracing { gap_to_body, narrowest_gap, traced_arms, traces }
import ./round { puzzle_for }
import ./tanks { Tank }

test "a swaying animal shows its pattern, inside its frame, with no limbs touching" {
  set_time_limit(2m)
  (tank, seed) = (each(Tank.all), each(0..30))
  puzzle = puzzle_for(tank, seed)
  lines = Figure(puzzle, :companion, seed, 0)
    .paths(F64(seed) * 7.0, 0.0)
    .flat_map(arm => traces(arm.spine))
  expect traced_arms(lines) == spellings(puzzle.arms(:companion))
  expect lines.all(line => line.all(point => point.length() <= 1080.0))
  expect narrowest_gap(lines) > 40.0 and gap_to_body(lines) > 25.0
}

test "an animal keeps its pattern all the way to its diagram" {
  (tank, straightness) = (each(Tank.all), each(0.1, 0.5, 0.9, 1.0))
  puzzle = puzzle_for(tank, 7)
  lines =
    Figure(puzzle, :stranger, 7, 0).paths(30.0, straightness).flat_map(arm => traces(arm.spine))
  expect traced_arms(lines) == spellings(puzzle.arms(:stranger))
}

test "the tightest of 7,500 poses that were measured still keep their limbs apart" {
  (tank, seed) = each((Tank.abyss, 1226), (Tank.abyss, 1233), (Tank.midnight_slope, 1434))
  arms = Figure(puzzle_for(tank, seed), :stranger, seed, 1).paths(F64(seed) * 1.7, 0.0)
  expect narrowest_gap(arms.flat_map(arm => traces(arm.spine))) > 40.0
}

// The other tests read the spines, but it's the skin that a player sees.
test "the skin runs along both sides of every spine" {
  for arm in Figure(puzzle_for(:abyss, 3), :stranger, 3, 0).paths(5.0, each(0.0, 1.0)) {
    (skins, spines) = (traces(arm.skin), traces(arm.spine))
    expect skins.size == spines.size
    for limb, skin in skins {
      for i, point in spines[limb] {
        (left, right) = (skin[i], skin[skin.size - 1 - i])
        expect (left.toward(right, 0.5) - point).length() < 1.5
        expect 4.0 < (left - right).length() < 70.0
      }
    }
  }
}

// If the companions shared a pose, the stranger would stand out without a look at its forks.
test "no two animals of a round have the same pose" {
  tank = each(Tank.all)
  (round, puzzle) = (Round(tank, 7), puzzle_for(tank, 7))
  poses = List.filled_by(tank.animals, animal => figure_of(round, puzzle, animal).limbs)
  for i, pose in poses { expect not poses[..i].has(pose) }
}

// The proofs go by each limb's site, and a player goes by where the lines meet.
test "at any moment of any round, an animal is drawn with the pattern of its role" (
  tank: Tank,
  seed: i32,
  place: u8,
  seconds: u16,
) {
  set_time_limit(2m)
  (round, puzzle, animal) = (Round(tank, seed), puzzle_for(tank, seed), Int(place) % tank.animals)
  lines =
    figure_of(round, puzzle, animal).paths(F64(seconds), 0.0).flat_map(arm => traces(arm.spine))
  role = if animal == round.stranger { Role.stranger } else { Role.companion }
  expect traced_arms(lines) == spellings(puzzle.arms(role))
  expect lines.all(line => line.all(point => point.length() <= 1080.0))
  expect narrowest_gap(lines) > 40.0 and gap_to_body(lines) > 25.0
}

test "a tip that unwinds while the animal is spread wide stays in the frame" {
  (tank, seed, animal, seconds) =
    each((Tank.kelp_forest, 22, 2, 10.0), (Tank.tide_pool, 2980, 1, 5.0))
  arms = figure_of(Round(tank, seed), puzzle_for(tank, seed), animal).paths(seconds, 0.0)
  expect arms
    .flat_map(arm => traces(arm.spine))
    .all(line => line.all(point => point.length() <= 1080.0))
}

test "a tip that curls back toward the body doesn't touch it" {
  (seed, animal) = each((128, 4), (250_389, 1), (390_849, 0), (751_009, 0))
  arms = figure_of(Round(:abyss, seed), puzzle_for(:abyss, seed), animal).paths(0.0, 0.0)
  expect gap_to_body(arms.flat_map(arm => traces(arm.spine))) > 25.0
}

import ./helpers/spelling { both_patterns }
import ./round { puzzle_for }
import ./tanks { Tank }

const two = Limb.fork(:tip, :tip)
const three = Limb.fork(two, :tip)

test "the companions have the twig at one site, and the stranger at the other" {
  (usual, moved) = (Site { arm: 0, route: [:left] }, Site { arm: 2, route: [:right] })
  puzzle = Puzzle.checked([two, two, three], usual, moved) else panic("this move is fair")
  expect puzzle.arms(:companion) == [three, two, three]
  expect puzzle.arms(:stranger) == [two, two, :fork(two, two)]
  expect puzzle.ring() == 2
  expect puzzle.changes(0) and not puzzle.changes(1) and puzzle.changes(2)
}

test "a move that only swaps two branches, or two arms, is refused" {
  usual = Site { arm: 0, route: [:left] }
  expect Puzzle.checked([two, two, three], usual, usual) is none
  expect Puzzle.checked([two, two, three], usual, Site { arm: 0, route: [:right] }) is none
  expect Puzzle.checked([two, two, three], usual, Site { arm: 1, route: [:right] }) is none
}

test "a twig can only move to a tip on its own ring" {
  usual = Site { arm: 0, route: [:left] }
  expect Puzzle.checked([two, three], usual, Site { arm: 1, route: [:left] }) is none
  expect Puzzle.checked([two, three], usual, Site { arm: 1, route: [:left, :left] }) is none
  expect Puzzle.checked([two, three], usual, Site { arm: 2, route: [:left] }) is none
}

fn moving(stem: [Limb], from: Size, to: Size) -> Puzzle {
  (usual, moved) = (Site { arm: from, route: [:right] }, Site { arm: to, route: [:right] })
  Puzzle.checked(stem, usual, moved) else panic("this move is fair")
}

test "a puzzle is the same with its arms reordered or its roles exchanged" {
  puzzle = moving([two, two, three], 0, 2)
  expect puzzle.is_same_as(puzzle)
  expect puzzle.is_same_as(moving([three, two, two], 1, 0))
  expect puzzle.is_same_as(moving([two, two, three], 2, 0))
}

test "puzzles that share only one pattern are different, whichever role it has in each" {
  stem = [two, three, Limb.fork(three, :tip)]
  (one, other) = (each((0, 1), (1, 0)), each((0, 2), (2, 0)))
  expect not moving(stem, one.0, one.1).is_same_as(moving(stem, other.0, other.1))
}

test "puzzles are the same just when their patterns are spelled alike" {
  puzzles = Tank.all.flat_map(tank => List.filled_by(20, seed => puzzle_for(tank, seed)))
  patterns = puzzles.map(both_patterns)
  for i, one in puzzles {
    for j, other in puzzles { expect one.is_same_as(other) == (patterns[i] == patterns[j]) }
  }
}

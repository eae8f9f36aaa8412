const two = Limb.fork(:tip, :tip)
const three = Limb.fork(two, :tip)

test "the companions have the twig at one site, and the stranger at the other" {
  (usual, moved) = (Site { arm: 0, route: [:left] }, Site { arm: 2, route: [:right] })
  puzzle = Puzzle.checked([two, two, three], usual, moved) else panic("this move is fair")
  expect puzzle.arms(:companion) == [three, two, three]
  expect puzzle.arms(:stranger) == [two, two, :fork(two, two)]
  expect puzzle.ring() == 2
  expect puzzle.changes(0) and not puzzle.changes(1) and puzzle.changes(2)
}

test "a move that only swaps two branches, or two arms, is refused" {
  usual = Site { arm: 0, route: [:left] }
  expect Puzzle.checked([two, two, three], usual, usual) is none
  expect Puzzle.checked([two, two, three], usual, Site { arm: 0, route: [:right] }) is none
  expect Puzzle.checked([two, two, three], usual, Site { arm: 1, route: [:right] }) is none
}

test "a twig can only move to a tip on its own ring" {
  usual = Site { arm: 0, route: [:left] }
  expect Puzzle.checked([two, three], usual, Site { arm: 1, route: [:left] }) is none
  expect Puzzle.checked([two, three], usual, Site { arm: 1, route: [:left, :left] }) is none
  expect Puzzle.checked([two, three], usual, Site { arm: 2, route: [:left] }) is none
}

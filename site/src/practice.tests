import ./helpers/spelling { Patterns, both_patterns }
import ./tanks { Tank }

// Dive 7's first two rounds are the same puzzle, and dive 29's share only one pattern.
test "a repeat is refused, even after a move or a return to the dive, until another has come" {
  var practice = Practice()
  expect practice.round() is none and practice.begin(Round(:tide_pool, 70))
  if each(true, false) { practice.play(:light_lamp) }
  if each(true, false) { practice.end() }
  before = copy practice
  expect not practice.begin(Round(:tide_pool, each(70, 71))) and practice == before
  expect practice.begin(Round(:abyss, 70)) and practice.begin(Round(:tide_pool, 71))
}

test "a round that shares one pattern with the last is welcome" {
  var practice = Practice()
  expect practice.begin(Round(:tide_pool, 290)) and practice.begin(Round(:tide_pool, 291))
}

test "practice draws on all of a tank's puzzles, and puts the stranger anywhere" {
  set_time_limit(2m)
  tank = each(Tank.all)
  var practice = Practice(), offered = Set<Patterns>(), begun = List<Patterns>()
  var places = List.filled(tank.animals, 0)
  for i in 0..600 {
    round = Round(tank, -1 - i)
    patterns = both_patterns(round.puzzle())
    offered.add(patterns)
    if not practice.begin(round) { continue }
    expect begun.last() != patterns
    begun.push(patterns)
    places[round.stranger] += 1
  }

  expect Set.of(begun) == offered
  expect places.all(count => 75 < 100 * count * tank.animals / begun.size < 125)
}

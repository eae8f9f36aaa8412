import codec
import sha256
import ./helpers/spelling { both_patterns, spellings }
import ./round { puzzle_for }

test "a round can't be skipped, and moving on twice moves on once" {
  var dive = Dive(7)
  dive.move_on()
  expect dive == Dive(7)
  dive.play(:pick(dive.current.stranger))
  dive.move_on()
  dive.move_on()
  expect dive.rounds().map(round => round.seed) == [70, 71] and dive.pearls() == 3
}

// A round as a player knows it: the stranger's number, the companions' arms and the stranger's.
fn described(round: Round) -> Text {
  puzzle = puzzle_for(round.tank, round.seed)
  (usual, odd) = (spellings(puzzle.arms(:companion)), spellings(puzzle.arms(:stranger)))
  "number {round.stranger + 1} of {round.tank.animals}\n{usual.join(" ")}\n{odd.join(" ")}"
}

fn puzzles_of(number: DiveNumber) -> Text {
  var dive = Dive(number)
  while not dive.has_surfaced {
    dive.play(:pick(dive.current.stranger))
    dive.move_on()
  }

  dive.rounds().map(described).join("\n")
}

// Saves and links hold only a dive's number, so a new digest would change what they all stand for.
test "a hundred and one dives, from the first to the last, still have their original puzzles" {
  set_time_limit(2m)
  dives = List.filled_by(100, i => puzzles_of(i * 1010)) + [puzzles_of(99_999)]
  expect codec.hex(sha256.sha256(dives.join("\n")))
    == "f9b454f57e28ba8dc8f0b4ff3ba03407c2910ce5c9500c84c41c9b11cc6572c0"
}

// Of these dives, 354 have a repeat, and some of the repeats are in each of the five tanks.
test "a number is passed over just when two of its rounds are spelled alike" {
  set_time_limit(2m)
  var repeating = 0
  for number in 0..1000 {
    puzzles = List.filled_by(10, i => both_patterns(puzzle_for(tank_for(i), number * 10 + i)))
    expect has_no_repeats(number) == (Set.of(puzzles).size == 10)
    if not has_no_repeats(number) { repeating += 1 }
  }

  expect repeating == 354
}

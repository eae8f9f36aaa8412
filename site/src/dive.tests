test "a round can't be skipped, and moving on twice moves on once" {
  var dive = Dive(7)
  dive.move_on()
  expect dive == Dive(7)
  dive.play(:pick(dive.current.stranger))
  dive.move_on()
  dive.move_on()
  expect dive.rounds().map(round => round.seed) == [70, 71] and dive.pearls() == 3
}

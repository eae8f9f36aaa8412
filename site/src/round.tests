fn after(moves: [Move]) -> Round {
  var round = Round { tank: :kelp_forest, seed: 0, stranger: 2 }
  for move in moves { round.play(move) }

  round
}

expect after([]).pearls() == 0
expect after([:pick(2)]).pearls() == 3
expect after([:pick(0), :pick(2)]).pearls() == 2
expect after([:light_lamp, :light_lamp, :pick(2)]).pearls() == 2
expect after([:pick(0), :pick(0), :light_lamp, :pick(2)]).pearls() == 1
expect after([:pick(0), :pick(1), :pick(2)]).pearls() == 0
expect after([:pick(-1), :pick(4), :pick(2), :light_lamp, :pick(0)]).pearls() == 3

test "the stranger is about as likely to be in any place" {
  var counts = [0; 5]
  for seed in 0..1000 { counts[Round(:abyss, seed).stranger] += 1 }

  expect counts.all(count => 150 < count < 250)
}

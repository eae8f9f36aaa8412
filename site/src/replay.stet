// The proof that the claims on Round and Dive leave nothing out: any dive that they let a save hold
// can be reached by playing. Nothing here is compiled.
import ./dive { Dive }
import ./round { Round }

pub proof fn every_saved_dive_can_be_played(saved: Dive) {
  claim replayed(saved) == saved

  earlier_rounds_replay(saved, saved.earlier.size)
  round_replays(after_rounds(saved, saved.earlier.size), saved.current)
}

// Starts a new dive with the same number, and makes the moves that the save records.
spec fn replayed(saved: Dive) -> Dive {
  var dive = with_moves_of(after_rounds(saved, saved.earlier.size), saved.current)
  if saved.has_surfaced { dive.move_on() }
  dive
}

spec fn after_rounds(saved: Dive, count: Int) -> Dive {
  round = saved.earlier.get(count - 1) else return Dive(saved.number)
  var dive = with_moves_of(after_rounds(saved, count - 1), round)
  dive.move_on()
  dive
}

spec fn with_moves_of(start: Dive, round: Round) -> Dive {
  var dive = copy start
  if round.is_lamp_lit { dive.play(:light_lamp) }
  if round.misses.get(0) is some(animal) { dive.play(:pick(animal)) }
  if round.misses.get(1) is some(animal) { dive.play(:pick(animal)) }
  if round.is_won { dive.play(:pick(round.stranger)) }
  dive
}

proof fn round_replays(start: Dive, round: Round) {
  require start.current == Round(round.tank, round.seed)

  spec dive = with_moves_of(start, round)
  claim dive.current == round and dive.earlier == start.earlier
  claim dive.number == start.number and not dive.has_surfaced
}

proof fn earlier_rounds_replay(saved: Dive, count: Int) {
  require 0 <= count <= saved.earlier.size

  spec dive = after_rounds(saved, count)
  claim dive.number == saved.number and dive.earlier == saved.earlier[..count]
  claim dive.current == Round(dive.current.tank, dive.current.seed)

  if count == 0 { return }
  earlier_rounds_replay(saved, count - 1)
  round_replays(after_rounds(saved, count - 1), saved.earlier[count - 1])
}

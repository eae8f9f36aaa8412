// Rounds that are played outside a dive. The latest is remembered after the player has gone back to
// the dive, so that the next can be a different puzzle.
import ./round { Move, Round, after_move }

pub type Practice { pub readonly latest: Round? = none, pub readonly is_open: Bool = false }
  // The latest round is never forgotten. Either it's still the same round, or a different puzzle
  // has taken its place.
  claim every method {
    if old @latest is some(before) {
      @latest is some(now)
        and (is_carried_on(before, now) or not before.puzzle().is_same_as(now.puzzle()))
    }
  }

spec fn is_carried_on(before: Round, now: Round) -> Bool {
  now.tank == before.tank and now.seed == before.seed
}

pub fn Practice.new() -> Practice { Practice {} }

// The round that's being practiced, or none if the player is in the dive.
pub fn Practice.round(self) -> Round? {
  if @is_open { @latest } else { none }
}

// Returns false if the round would repeat the one before it.
pub fn Practice.begin(edit self, take round: Round) -> Bool {
  // No other round is refused, so practice draws on all of a tank's puzzles.
  claim result == not (old @latest is some(before) and before.puzzle().is_same_as(round.puzzle()))
  claim if result { @round() == round } else { identical(self, old self) }

  if @latest is some(before) and before.puzzle().is_same_as(round.puzzle()) { return false }
  @latest = round
  @is_open = true
  true
}

pub fn Practice.play(edit self, move: Move) {
  claim if old @round() is some(before) { @round() == after_move(before, move) }

  if @is_open and edit @latest is some(round) { round.play(move) }
}

pub fn Practice.end(edit self) {
  claim @round() is none and @latest == old @latest

  @is_open = false
}

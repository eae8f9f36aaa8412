// One unbroken showing of a round. The page remembers things about a round as it goes on, such as
// which animals have straightened. But a save that's erased or replaced can take the same round
// back to its start, and then all that has to be forgotten.
import ./round { Move, Round, after_move }

pub type Showing { pub readonly round: Round, pub readonly number: Int = 0 }

pub fn Showing.new(round: Round) -> Showing { Showing { round } }

// The number stays the same while the round goes on, and otherwise it's a new one.
pub fn Showing.followed_by(self, round: Round) -> Showing {
  claim result.round == round and result.number >= @number

  // The harm would be to keep a straight animal, or an ending, for a round that's still asking.
  claim if result.number == @number {
    round.seed == @round.seed
      and (round.is_over() or not @round.is_over())
      and every animal: Int { @round.can_pick(animal) or not round.can_pick(animal) }
  }

  // No move interrupts the animals as they drift or straighten.
  claim every move: Move {
    round != after_move(@round, move) or result.number == @number
  }

  goes_on = round.tank == @round.tank
    and round.seed == @round.seed
    and @round.misses.all(miss => round.misses.has(miss))
    and (round.is_won or not @round.is_won)
    and (round.is_lamp_lit or not @round.is_lamp_lit)
  Showing { round, number: if goes_on { @number } else { @number + 1 } }
}

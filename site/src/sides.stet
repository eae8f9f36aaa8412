// Which two animals the close look shows.
import ./round { Round }

pub type Side = first | second

pub type Sides { first: Int, second: Int }
  claim @first != @second

pub fn Sides.on(self, side: Side) -> Int {
  if side == :first { @first } else { @second }
}

pub fn Sides.new(round: Round, set_aside: [Int]) -> Sides {
  claim 0 <= result.first < round.tank.animals and 0 <= result.second < round.tank.animals

  claim if round.is_over() {
    result.second == round.stranger and every animal in 0..result.first { animal == round.stranger }
  } else {
    result.first < result.second and every other in 0..round.tank.animals {
      other == result.first
        or other == result.second
        or (goes_before(result.first, other, round, set_aside)
          and goes_before(result.second, other, round, set_aside))
    }
  }

  if round.is_over() {
    return Sides { first: lowest_but(round.stranger), second: round.stranger }
  }

  animals = List.filled_by(round.tank.animals, animal => Int(animal))
  one = animals.find_where(animal => is_suspect(animal, round, set_aside)) else 0
  other = animals.find_where(animal => animal != one and is_suspect(animal, round, set_aside))
    else lowest_but(one)
  Sides { first: min(one, other), second: max(one, other) }
}

fn is_suspect(animal: Int, round: Round, set_aside: [Int]) -> Bool {
  round.can_pick(animal) and not set_aside.has(animal)
}

fn lowest_but(animal: Int) -> Int {
  if animal == 0 { 1 } else { 0 }
}

// An animal that's neither set aside nor picked goes before one that is, and otherwise the lower.
spec fn goes_before(one: Int, other: Int, round: Round, set_aside: [Int]) -> Bool {
  is_one_out = set_aside.has(one) or round.misses.has(one)
  is_other_out = set_aside.has(other) or round.misses.has(other)
  if is_one_out == is_other_out { one < other } else { is_other_out }
}

// The harm would be a pair, or an order, that hints at the stranger.
pub proof fn the_sides_are_no_clue(round: Round, other: Round, set_aside: [Int]) {
  require not round.is_over() and not other.is_over()
  require round.tank == other.tank and round.misses == other.misses
  claim Sides(round, set_aside) == Sides(other, set_aside)
}

pub fn Sides.choose(edit self, side: Side, animal: Int) {
  claim @on(side) == animal

  // The other side keeps its animal, unless that's the one chosen, and then they swap.
  claim every other: Side {
    other == side or @on(other) == old @on(if old @on(other) == animal { side } else { other })
  }

  self = match side {
    :first => Sides { first: animal, second: if animal == @second { @first } else { @second } }
    :second => Sides { first: if animal == @first { @second } else { @first }, second: animal }
  }
}

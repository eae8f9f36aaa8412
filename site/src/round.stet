// One round: which animal is the stranger, what the player has tried, and what that earns.
import json { Json }
import random
import ./hatchery { hatch, is_as_listed }
import ./puzzle { Puzzle, Role }
import ./tanks { Tank }

pub const most_pearls = 3
const most_misses = 2

pub type Move = pick(animal: Int) | light_lamp

// The animals are numbered from 0. The seed decides their patterns and their poses.
pub type Round {
  pub readonly tank: Tank,
  pub readonly seed: Int,
  pub readonly stranger: Int,
  pub readonly misses: List<Int> = [],
  pub readonly is_won: Bool = false,
  pub readonly is_lamp_lit: Bool = false,
}
  claim 0 <= @stranger < @tank.animals
  claim @stranger == stranger_for(@tank, @seed)
  claim not @misses.has(@stranger)
  claim every miss in @misses { 0 <= miss < @tank.animals }
  claim @misses.size <= if @is_won { 1 } else { 2 }
  claim if @misses.size == 2 { @misses[0] != @misses[1] }

pub Round is Json

pub fn Round.new(tank: Tank, seed: Int) -> Round {
  claim result.tank == tank and not result.is_over() and result.at_stake() == 3
  claim result.misses.is_empty() and not result.is_lamp_lit

  Round { tank, seed, stranger: stranger_for(tank, seed) }
}

fn stranger_for(tank: Tank, seed: Int) -> Int {
  claim 0 <= result < tank.animals

  var rng = random.stream(seed, 0)
  rng.below(tank.animals)
}

pub fn puzzle_for(tank: Tank, seed: Int) -> Puzzle {
  claim result.ring() == tank.ring and is_as_listed(result, tank)

  // The lamp always has arms to shade, and leaves as many lit as the sign says.
  claim result.unchanged_arms().size == if tank.changes_arm { 3 } else { 4 }

  var rng = random.stream(seed, 1)
  hatch(tank, edit rng)
}

pub fn Round.puzzle(self) -> Puzzle { puzzle_for(@tank, @seed) }

pub fn Round.role(self, animal: Int) -> Role {
  claim (result == :stranger) == (animal == @stranger)

  if animal == @stranger { :stranger } else { :companion }
}

pub fn Round.is_over(self) -> Bool { @is_won or @misses.size == most_misses }

pub fn Round.can_pick(self, animal: Int) -> Bool {
  not @is_over() and 0 <= animal < @tank.animals and not @misses.has(animal)
}

// What the round pays if the next pick is right. A miss and the lamp each cost a pearl.
pub fn Round.at_stake(self) -> Int {
  most_pearls - @misses.size - (if @is_lamp_lit { 1 } else { 0 })
}

pub fn Round.pearls(self) -> Int {
  claim if @is_won { 1 <= result <= 3 and result == @at_stake() } else { result == 0 }

  if @is_won { @at_stake() } else { 0 }
}

spec fn is_new_mistake(round: Round, animal: Int) -> Bool {
  0 <= animal < round.tank.animals and animal != round.stranger and not round.misses.has(animal)
}

pub fn Round.play(edit self, move: Move) {
  claim if old @is_over() {
    identical(self, old self)
  } else {
    @is_won == (move == :pick(@stranger))
  }

  claim @tank == old @tank and @seed == old @seed and @stranger == old @stranger

  // Nobody pays twice for the same mistake, or for the same lamp.
  claim if move is :pick(animal) and (old @misses).has(animal) { identical(self, old self) }
  claim if move == :light_lamp and old @is_lamp_lit { identical(self, old self) }

  // A new mistake costs one pearl, and ends the round just if it's the second.
  claim if not old @is_over() and move is :pick(animal) and is_new_mistake(old self, animal) {
    @misses == old @misses + [animal]
      and @is_lamp_lit == old @is_lamp_lit
      and @at_stake() == old @at_stake() - 1
      and @is_over() == (old @misses.size == 1)
  }

  // The lamp costs one pearl, and doesn't use up a pick.
  claim if not old @is_over() and move == :light_lamp and not old @is_lamp_lit {
    @is_lamp_lit
      and @misses == old @misses
      and @at_stake() == old @at_stake() - 1
      and not @is_over()
  }

  // The right pick ends the round and pays all that was at stake.
  claim if not old @is_over() and @is_won { @is_over() and @pearls() == old @at_stake() }

  // The keys go up to 5, even in a tank of three.
  claim if move is :pick(animal) and not (0 <= animal < @tank.animals) { identical(self, old self) }

  if @is_over() { return }
  match move {
    :light_lamp => @is_lamp_lit = true
    :pick(animal) if animal == @stranger => @is_won = true
    :pick(animal) => if @can_pick(animal) { @misses.push(animal) }
  }
}

pub spec fn after_move(round: Round, move: Move) -> Round {
  var played = copy round
  played.play(move)
  played
}

pub proof fn one_animal_is_the_stranger(round: Round) {
  claim range_list(0, round.tank.animals).count(animal => round.role(animal) == :stranger) == 1
}

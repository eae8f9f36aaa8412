// A whole game: two rounds in each of the five tanks. A dive's number decides all of its puzzles.
import json { Json }
import ./round { Move, Round, after_move, most_pearls }
import ./tanks { Tank }

pub const round_count = 10
pub const perfect_score = round_count * most_pearls
pub const dive_numbers = 100_000

pub type DiveNumber = Int where 0 <= it < dive_numbers

pub type Dive {
  pub readonly number: DiveNumber,
  pub readonly earlier: List<Round> = [],
  pub readonly current: Round,
  pub readonly has_surfaced: Bool = false,
}
  claim @earlier.size < round_count and @current.tank == tank_for(@earlier.size)
  claim @current.seed == @number * round_count + @earlier.size
  claim every i, round in @earlier {
    round.is_over() and round.tank == tank_for(i) and round.seed == @number * round_count + i
  }
  claim if @has_surfaced { @earlier.size + 1 == round_count and @current.is_over() }

pub Dive is Json

pub table tank_for(round_index: Int) -> Tank {
  0..=1 => :tide_pool
  2..=3 => :kelp_forest
  4..=5 => :twilight_reef
  6..=7 => :midnight_slope
  else  => :abyss
}

fn deal(number: DiveNumber, index: Int) -> Round {
  Round(tank_for(index), number * round_count + index)
}

// About a third of the numbers give some puzzle twice. They can't be given other puzzles, since
// saves and links rely on them, so the page passes them over when it deals a dive.
pub fn has_no_repeats(number: DiveNumber) -> Bool {
  claim result == every later in 0..10 {
    every earlier in 0..later {
      not deal(number, earlier).puzzle().is_same_as(deal(number, later).puzzle())
    }
  }

  puzzles = List.filled_by(round_count, index => deal(number, index).puzzle())
  for later, puzzle in puzzles {
    if puzzles[..later].any(seen => seen.is_same_as(puzzle)) { return false }
  }

  true
}

// The harm would be a repeat among the rounds that are really played, however they go.
pub proof fn no_round_comes_twice(dive: Dive, earlier: Int, later: Int) {
  require has_no_repeats(dive.number) and 0 <= earlier < later < dive.rounds().size
  claim not dive.rounds()[earlier].puzzle().is_same_as(dive.rounds()[later].puzzle())
}

pub fn Dive.new(number: DiveNumber) -> Dive {
  claim result.number == number and result.earlier.is_empty() and result.pearls() == 0

  Dive { number, current: deal(number, 0) }
}

// The rounds so far, with the current one last.
pub fn Dive.rounds(self) -> List<Round> { @earlier + [@current] }

pub fn Dive.pearls(self) -> Int {
  claim 0 <= result <= 30

  @earlier.sum(round => round.pearls()) + @current.pearls()
}

pub fn Dive.is_under_way(self) -> Bool {
  // A link asks before it replaces such a dive, so any move at all has to count.
  claim result
    == (not @has_surfaced and (@earlier.size > 0 or @current.is_won or @current.at_stake() < 3))

  not @has_surfaced and self != Dive(@number)
}

pub fn Dive.play(edit self, move: Move) {
  // A pearl that's been won is never taken away.
  claim @pearls() >= old @pearls()

  // The move is played in the current round alone, and the score grows by what that round pays.
  claim @current == after_move(old @current, move) and @earlier == old @earlier
  claim @pearls() - old @pearls() == @current.pearls() - old @current.pearls()

  @current.play(move)
}

pub fn Dive.move_on(edit self) {
  claim if not old @current.is_over() { identical(self, old self) }
  claim @pearls() == old @pearls()
  claim @current.tank.ring >= old @current.tank.ring

  // A finished round leads to one fresh round, or to the surface if it was the tenth.
  claim if old @current.is_over() {
    if old @earlier.size == 9 {
      @has_surfaced and @earlier == old @earlier and @current == old @current
    } else {
      @earlier == old @earlier + [old @current]
        and not @current.is_over()
        and @current.at_stake() == 3
    }
  }

  if not @current.is_over() { return }
  if @earlier.size + 1 == round_count {
    @has_surfaced = true
  } else {
    @earlier.push(@current)
    @current = deal(@number, @earlier.size)
  }
}

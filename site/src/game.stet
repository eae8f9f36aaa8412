// The state of the game. A dive is saved after every move, and a practice round never is.
import storage
import ./dive { DiveNumber, dive_numbers }
import ./logbook { Logbook }
import ./round { Move, Round, puzzle_for }
import ./tanks { Tank }

var first_number = random_number()
var practice: Round? = none
live logbook = storage.slot("odd-basket-star", Logbook(@first_number))

pub live progress = @logbook.value.dive
pub live best = @logbook.value.best
pub live is_practicing = @practice is not none
pub live current = @practice else @progress.current
pub live puzzle = puzzle_for(@current.tank, @current.seed)

fn random_number() -> DiveNumber { Random.below(dive_numbers) }

pub fn play(move: Move) {
  if edit @practice is some(round) {
    round.play(move)
  } else {
    shown_seed = @current.seed
    @logbook.change(it => it.play(shown_seed, move))
  }
}

pub fn move_on() {
  if not @current.is_over() { return }
  if @is_practicing { return practice_in(@current.tank) }
  shown_seed = @current.seed
  @logbook.change(it => it.move_on(shown_seed))
}

pub fn start_dive(number: DiveNumber) { @logbook.change(it => it.start_dive(number)) }

pub fn abandon_dive_for(number: DiveNumber) { @logbook.change(it => it.abandon_dive_for(number)) }

pub fn dive_again() { start_dive(random_number()) }

// The seed is negative so that it's never one of a dive's.
pub fn practice_in(tank: Tank) { @practice = Round(tank, -1 - Random.below(1_000_000_000)) }

pub fn end_practice() { @practice = none }

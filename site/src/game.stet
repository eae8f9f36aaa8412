// The state of the game. A dive is saved after every move, and a practice round never is.
import json { Json }
import storage
import ./dive { Dive, DiveNumber, dive_numbers }
import ./round { Move, Round, puzzle_for }
import ./tanks { Tank }

data Logbook { dive: Dive, best: Int = 0 }
Logbook is Json

var first_number = random_number()
var practice: Round? = none
live logbook = storage.slot("odd-basket-star", Logbook { dive: Dive(@first_number) })

pub live progress = @logbook.value.dive
pub live best = @logbook.value.best
pub live is_practicing = @practice is not none
pub live current = @practice else @progress.current
pub live puzzle = puzzle_for(@current.tank, @current.seed)

fn random_number() -> DiveNumber { Random.below(dive_numbers) }

pub fn play(move: Move) {
  if edit @practice is some(round) {
    round.play(move)
  } else {
    @logbook.change(it => it.dive.play(move))
  }
}

pub fn move_on() {
  if not @current.is_over() { return }
  if @is_practicing { return practice_in(@current.tank) }
  @logbook.change(it => {
    it.dive.move_on()
    if it.dive.has_surfaced { it.best = max(it.best, it.dive.pearls()) }
  })
}

pub fn start_dive(number: DiveNumber) { @logbook.change(it => it.dive = Dive(number)) }

pub fn dive_again() { start_dive(random_number()) }

// The seed is negative so that it's never one of a dive's.
pub fn practice_in(tank: Tank) { @practice = Round(tank, -1 - Random.below(1_000_000_000)) }

pub fn end_practice() { @practice = none }

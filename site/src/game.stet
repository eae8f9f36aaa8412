// The state of the game, which is saved after every move.
import json { Json }
import storage
import ./dive { Dive, DiveNumber, dive_numbers }
import ./round { Move, puzzle_for }

data Logbook { dive: Dive, best: Int = 0 }
Logbook is Json

var first_number = random_number()
live logbook = storage.slot("odd-basket-star", Logbook { dive: Dive(@first_number) })

pub live progress = @logbook.value.dive
pub live best = @logbook.value.best
pub live current = @progress.current
pub live puzzle = puzzle_for(@current.tank, @current.seed)

fn random_number() -> DiveNumber { Random.below(dive_numbers) }

pub fn play(move: Move) { @logbook.change(it => it.dive.play(move)) }

pub fn move_on() {
  @logbook.change(it => {
    it.dive.move_on()
    if it.dive.has_surfaced { it.best = max(it.best, it.dive.pearls()) }
  })
}

pub fn dive_again() {
  number = random_number()
  @logbook.change(it => it.dive = Dive(number))
}

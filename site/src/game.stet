// The state of the game.
import ./round { Move, Round, puzzle_for }

pub var current = Round(:tide_pool, fresh_seed())
pub live puzzle = puzzle_for(@current.tank, @current.seed)

fn fresh_seed() -> Int { Random.below(1_000_000) }

pub fn play(move: Move) { @current.play(move) }

pub fn move_on() { @current = Round(:tide_pool, fresh_seed()) }

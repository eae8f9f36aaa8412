// The state of the game. A dive is saved as it's dealt and after every move. Practice never is.
import storage
import ./dive { DiveNumber, dive_numbers, has_no_repeats }
import ./logbook { Logbook }
import ./marks { Marks, set_aside_in, toggle }
import ./owners { Owner }
import ./practice { Practice }
import ./round { Move, Round }
import ./showing { Showing }
import ./tanks { Tank }
import ./ticks { Ticks }
import ./twig { Site }

// The dive that shows while there's no save. It can be played, if the save is erased while the page
// is open, so it's the first that has no repeats.
const stand_in = 1
expect has_no_repeats(stand_in)

var practice = Practice()
live logbook = storage.slot("odd-basket-star", Logbook(stand_in))

pub live progress = @logbook.value.dive
pub live best = @logbook.value.best
pub live is_practicing = @practice.round() is not none
pub live current = @practice.round() else @progress.current
pub live puzzle = @current.puzzle()

// What's remembered about the round on the screen lasts until this changes. It has the seed as
// well, since two rounds can be drawn before the task below has noted the first.
pub live showing = (@current.seed, @shown.followed_by(@current).number)
var shown = Showing(@current)

task note_what_is_shown {
  restart on @current

  @shown = @shown.followed_by(@current)
}

// The stand-in shows until this has dealt a first dive and saved it, so that a reload finds it.
task deal_first_dive {
  if @logbook.found is none { dive_again() }
}

// It's never the stand-in, since a slot doesn't save its own default over a text that it can't
// read.
fn random_number() -> DiveNumber {
  claim has_no_repeats(result)

  loop {
    number = Random.below(dive_numbers)
    if number != stand_in and has_no_repeats(number) { return number }
  }
}

pub fn play(move: Move) {
  if @is_practicing {
    @practice.play(move)
  } else {
    shown_seed = @current.seed
    @logbook.change(it => it.play(shown_seed, move))
  }
}

pub fn move_on() {
  if not @current.is_over() { return }
  if @is_practicing { return practice_in(@current.tank) }
  shown_seed = @current.seed
  @logbook.change(it => it.move_on(shown_seed))
}

pub fn start_dive(number: DiveNumber) {
  @logbook.change(it => it.start_dive(number))
  if not @progress.is_under_way() { forget_notes() }
}

pub fn abandon_dive_for(number: DiveNumber) {
  @logbook.change(it => it.abandon_dive_for(number))
  forget_notes()
}

pub fn dive_again() { start_dive(random_number()) }

// The seed is negative so that it's never one of a dive's.
pub fn practice_in(tank: Tank) {
  loop {
    if @practice.begin(Round(tank, -1 - Random.below(1_000_000_000))) { return }
  }
}

pub fn end_practice() { @practice.end() }

// The player's notes are marks and ticks. Practice has its own, and only `notes`, `change_marks`
// and `change_ticks` choose between those and the dive's.
data Notes { marks: Marks, ticks: Ticks }

var practice_notes = Notes { marks: [], ticks: Ticks() }

// The marks and the ticks each have their own key, so that nothing else depends on reading them.
live dive_marks = storage.slot("odd-basket-star-marks", Marks())
live dive_ticks = storage.slot("odd-basket-star-ticks", Ticks())
live dive_notes = Notes { marks: @dive_marks.value, ticks: @dive_ticks.value }

live notes = if @is_practicing { @practice_notes } else { @dive_notes }

fn change_marks(change: pure fn(edit Marks)) {
  if @is_practicing { change(edit @practice_notes.marks) } else { @dive_marks.change(change) }
}

fn change_ticks(change: pure fn(edit Ticks)) {
  if @is_practicing { change(edit @practice_notes.ticks) } else { @dive_ticks.change(change) }
}

// A new dive starts with no marks or ticks, even if one with the same number has had some.
fn forget_notes() {
  @dive_marks.set([])
  @dive_ticks.set(Ticks())
}

fn owner_of(animal: Int) -> Owner { Owner { seed: @current.seed, animal } }

pub live set_aside = set_aside_in(@notes.marks, @current.seed)

pub fn toggle_aside(animal: Int) {
  owner = owner_of(animal)
  change_marks(marks => toggle(edit marks, owner))
}

// Ticks go when the round ends.
pub fn is_ticked(animal: Int, limb: Site) -> Bool {
  not @current.is_over() and @notes.ticks.has(owner_of(animal), limb)
}

pub fn tap_limb(animal: Int, limb: Site) {
  // Ticking is free, and doesn't put a dive under way.
  claim never uses Logbook.play
  claim never uses Logbook.move_on

  if @current.is_over() { return }
  owner = owner_of(animal)
  change_ticks(ticks => ticks.tap(owner, limb))
}

pub fn clear_ticks(animal: Int) {
  claim never uses Logbook.play
  claim never uses Logbook.move_on

  owner = owner_of(animal)
  change_ticks(ticks => ticks.clear(owner))
}

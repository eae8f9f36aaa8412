// What's saved. The claims on its types are checked as a save is read, and refuse one that no play
// could produce.
import json { Json }
import ./dive { Dive, DiveNumber, perfect_score }
import ./round { Move, after_move }

pub type Logbook { pub readonly dive: Dive, pub readonly best: Int = 0 }
  claim 0 <= @best <= perfect_score
  claim if @dive.has_surfaced { @best >= @dive.pearls() }
  // The best score changes only to that of a finished dive which beats it.
  claim every method {
    @best == old @best or (@best > old @best and @dive.has_surfaced and @best == @dive.pearls())
  }
  // A dive that's under way is only ever carried on, with all of its pearls.
  claim every method except [abandon_dive_for] {
    if old @dive.is_under_way() {
      @dive.number == old @dive.number
        and @dive.pearls() >= old @dive.pearls()
        and (@dive.is_under_way() or @dive.has_surfaced)
    }
  }

pub Logbook is Json

pub fn Logbook.new(number: DiveNumber) -> Logbook { Logbook { dive: Dive(number) } }

// `shown_seed` is that of the round that the player sees, which another tab may have left behind.
pub fn Logbook.play(edit self, shown_seed: Int, move: Move) {
  claim if shown_seed == old @dive.current.seed {
    @dive.current == after_move(old @dive.current, move) and @dive.earlier == old @dive.earlier
  } else {
    identical(self, old self)
  }

  if shown_seed == @dive.current.seed { @dive.play(move) }
}

pub fn Logbook.move_on(edit self, shown_seed: Int) {
  claim if shown_seed != old @dive.current.seed { identical(self, old self) }

  if shown_seed != @dive.current.seed { return }
  @dive.move_on()
  if @dive.has_surfaced { @best = max(@best, @dive.pearls()) }
}

pub fn Logbook.start_dive(edit self, number: DiveNumber) {
  claim @dive == if old @dive.is_under_way() { old @dive } else { Dive(number) }

  if not @dive.is_under_way() { @dive = Dive(number) }
}

pub fn Logbook.abandon_dive_for(edit self, number: DiveNumber) { @dive = Dive(number) }

// What's saved. The claims on its types are checked as a save is read, and refuse one that no play
// could produce.
import json { Json }
import ./dive { Dive, DiveNumber, perfect_score }
import ./round { Move }

pub type Logbook { pub readonly dive: Dive, pub readonly best: Int = 0 }
  claim 0 <= @best <= perfect_score
  claim if @dive.has_surfaced { @best >= @dive.pearls() }
  // The best score changes only to that of a finished dive which beats it.
  claim every method {
    @best == old @best or (@best > old @best and @dive.has_surfaced and @best == @dive.pearls())
  }
  // A dive that's under way is only ever carried on, with all of its pearls.
  claim every method {
    if old @dive.is_under_way() {
      @dive.number == old @dive.number
        and @dive.pearls() >= old @dive.pearls()
        and (@dive.is_under_way() or @dive.has_surfaced)
    }
  }

pub Logbook is Json

pub fn Logbook.new(number: DiveNumber) -> Logbook { Logbook { dive: Dive(number) } }

pub fn Logbook.play(edit self, move: Move) { @dive.play(move) }

pub fn Logbook.move_on(edit self) {
  @dive.move_on()
  if @dive.has_surfaced { @best = max(@best, @dive.pearls()) }
}

pub fn Logbook.start_dive(edit self, number: DiveNumber) { @dive = Dive(number) }

// Whether the water is moving, and the clock that animations run by.
import storage

// The choice has a key of its own, so that the dive doesn't depend on reading it back.
live choice = storage.slot<Bool?>("odd-basket-star-still", none)
var is_still_at_first = prefers_stillness()

pub live is_still = @choice.value else @is_still_at_first

pub fn prefers_stillness() -> Bool { Window.matches_media("(prefers-reduced-motion: reduce)") }

pub fn toggle() { @choice.set(not @is_still) }

// The animals sway slowly, so about 30 frames a second is smooth, and spares a battery.
const shortest_sway_frame = 30.0

// Counts the seconds for which `is_running` has been true.
pub helper stopwatch(is_running: Bool) {
  pub var seconds = 0.0

  task tick {
    run while is_running

    var last_frame = await Window.next_frame()
    loop {
      now = await Window.next_frame()
      if now - last_frame < shortest_sway_frame { continue }

      // A hidden tab gets no frames, so a long gap counts as a short one.
      @seconds += min(now - last_frame, 250.0) / 1000.0
      last_frame = now
    }
  }
}

const straightening_seconds = 2.0

// Eases from 0 to 1 once `has_begun` is true. It's 1 at once for an animal that was already
// straight when it appeared, and for anyone who has asked for less motion.
pub helper straightening(has_begun: Bool) {
  var is_instant = has_begun or prefers_stillness()
  var seconds = 0.0

  live share = if has_begun and @is_instant {
    1.0
  } else {
    min(@seconds / straightening_seconds, 1.0)
  }

  pub live amount = @share * @share * (3.0 - 2.0 * @share)

  task tick {
    run while has_begun and @share < 1.0

    start = await Window.next_frame()
    loop {
      now = await Window.next_frame()
      @seconds = (now - start) / 1000.0
    }
  }
}

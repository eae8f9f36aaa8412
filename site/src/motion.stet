// Whether the water is moving, and the clock that animations run by.

pub var is_still = prefers_stillness()

pub fn prefers_stillness() -> Bool { Window.matches_media("(prefers-reduced-motion: reduce)") }

pub fn toggle() { @is_still = not @is_still }

// Counts the seconds for which `is_running` has been true.
pub helper stopwatch(is_running: Bool) {
  pub var seconds = 0.0

  task tick {
    run while is_running

    var last_frame = await Window.next_frame()
    loop {
      now = await Window.next_frame()

      // A hidden tab gets no frames, so a long gap counts as a short one.
      @seconds += min(now - last_frame, 250.0) / 1000.0
      last_frame = now
    }
  }
}

// The things that a player can do, for the tests that try them in many orders.
import test_tabs { BrowserTab, css }
import ./playing { practice_in, set_aside }

pub type Step =
  | mark(Int)
  | choose(Int)
  | light_lamp
  | move_on
  | toggle_water
  | mark_in_practice(Int)
  | follow_link(Int, is_accepted: Bool)

pub fn can_mark(tab: BrowserTab, number: Int) -> Bool {
  tab.is_visible("Set aside number {number}")
}

// Returns false if the animal had no eye, the round wasn't over, or the link was turned down.
pub fn take_step(tab: BrowserTab, step: Step) -> Bool {
  match step {
    :mark(number) => {
      if not can_mark(tab, number) { return false }
      tab.click("Set aside number {number}")
    }
    :choose(number) => tab.press("{number}")
    :light_lamp => tab.press("l")
    :move_on => {
      is_over = tab.is_visible(css("footer .primary"))
      tab.press("n")
      return is_over
    }
    :toggle_water => tab.press("s")
    :mark_in_practice(number) => {
      practice_in(tab, :tide_pool)
      tab.click("Set aside number {number}")
      expect set_aside(tab) == ["{number}"]
      tab.click("Back to the dive")
    }
    :follow_link(number, is_accepted) => {
      tab.visit("/?dive={number}")
      if not tab.is_visible("Keep mine") { return true }
      tab.click(if is_accepted { "Start it" } else { "Keep mine" })
      return is_accepted
    }
  }

  true
}

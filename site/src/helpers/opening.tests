// How every page test opens the game. Nothing here runs a test more than once, so one that needs
// both devices says `pointer: each(Pointer.all)`.
import test_tabs { BrowserTab, open_blank_tab }

// A touch screen has larger buttons.
pub type Pointer = mouse | touch

// With reduced motion, everything is in its final place at once.
pub type Motion = full | reduced

pub type WindowSize = (Int, Int)

// Tabs share their storage unless they name different browsers.
pub fn open_game(
  address: Str = "/",
  size: WindowSize? = none,
  pointer: Pointer = :mouse,
  motion: Motion = :full,
  browser: Str = "tab",
  before_loading: fn(BrowserTab) = leave_alone,
) -> BrowserTab {
  tab = open_blank_tab(browser: browser)
  tab.set_frame_rate(4)
  if size is some((width, height)) { tab.resize(width, height) }
  if pointer == :touch { tab.add_touch_screen() }
  if motion == :reduced { tab.set_reduced_motion(true) }
  before_loading(tab)
  tab.visit(address)
  tab
}

pub fn leave_alone(_tab: BrowserTab) {}

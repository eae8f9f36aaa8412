// Whether each screen of the game fits the window's width. test/fit.py does this for large fonts.
import test_tabs { BoundingBox, BrowserTab, css }
import ../helpers/opening { Pointer, WindowSize, open_game }
import ../helpers/playing { pick, practice_in, study, win_rounds_of_dive_42 }

with test_tabs

// The page clips what's beyond its sides, so no scrolling brings these into view.
fn cut_off(tab: BrowserTab, size: WindowSize, selector: Str) -> List<BoundingBox> {
  tab.bounding_boxes(css(selector))
    .filter(box => box.x < -1.0 or box.x + box.width > F64(size.0) + 1.0)
}

test "a phone on its side shows the whole width of a dive's summary" {
  set_time_limit(2m)
  size = (667, 375)
  tab = open_game("/?dive=42", size: size, pointer: each(Pointer.all), motion: :reduced)
  win_rounds_of_dive_42(tab, 10)
  expect cut_off(tab, size, ".tally, .pearls, .summary button") == []
}

fn sizes_that_cut_off(tab: BrowserTab) -> List<WindowSize> {
  var sizes = List<WindowSize>()
  for width in [320, 480, 568, 667, 800, 900, 1366] {
    for height in [320, 600, 1000] {
      tab.resize(width, height)
      cut = cut_off(tab, (width, height), "h1, h2, p, button, figure, section, .trophy")
      if not cut.is_empty() { sizes.push((width, height)) }
    }
  }

  sizes
}

test "nothing is cut off at the sides, on any screen and in a window of any shape" {
  set_time_limit(5m)
  tab = open_game("/?dive=42", size: (1366, 768), pointer: each(Pointer.all), motion: :reduced)
  expect sizes_that_cut_off(tab) == []
  for (opener, closer) in [("How to play", "Back to the tank"), ("Practice", "Cancel")] {
    tab.click(opener)
    expect sizes_that_cut_off(tab) == []
    tab.click(closer)
  }

  win_rounds_of_dive_42(tab, 10)
  expect sizes_that_cut_off(tab) == []
  practice_in(tab, :abyss)
  pick(tab, study(tab).stranger)
  expect sizes_that_cut_off(tab) == []
}

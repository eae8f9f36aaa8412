// What a reload keeps.
import test_tabs { BrowserTab, css, open_blank_tab, wait }
import ./playing { drawn_lines, open_game, pick }
import ./tracing { traced_arms }

with test_tabs

fn set_aside(tab: BrowserTab) -> List<Text> { tab.texts(css(".set-aside b")) }

fn is_water_moving(tab: BrowserTab) -> Bool {
  at_first = drawn_lines(tab, 1)
  wait(1s)
  drawn_lines(tab, 1) != at_first
}

fn patterns(tab: BrowserTab) -> List<List<Text>> {
  List.filled_by(tab.count(css(".animal")), i => traced_arms(drawn_lines(tab, i + 1)))
}

test "a reload keeps the round's marks and the still water, and the next round has no marks" {
  tab = open_game("/?dive=42")
  tab.click("Set aside number 2")
  tab.click("Still the water")
  tab.reload()
  expect set_aside(tab) == ["2"] and not is_water_moving(tab)
  expect tab.attribute(css("footer .pearls"), "aria-label") == "3 pearls"
  pick(tab, 1)
  tab.click("Next round")
  tab.reload()
  expect set_aside(tab) == [] and not is_water_moving(tab)
  expect tab.texts(css(".place, .score")) == ["Tide Pool · Round 2 of 10", "3 pearls"]
}

test "a first visit's dive outlasts a reload, and a mark doesn't put it under way" {
  tab = open_game()
  dealt = patterns(tab)
  tab.reload()
  expect patterns(tab) == dealt
  tab.click("Set aside number 1")
  tab.visit("/?dive=42")
  expect not tab.is_visible("Keep mine") and patterns(tab) != dealt and set_aside(tab) == []
}

test "the wish for reduced motion decides about the water until the player has chosen" {
  set_time_limit(2m)
  tab = open_blank_tab()
  tab.set_frame_rate(4)
  tab.set_reduced_motion(true)
  tab.visit("/")
  expect not is_water_moving(tab)
  tab.reload()
  expect not is_water_moving(tab)

  // Nothing has been chosen yet, so a change of the wish still counts.
  tab.set_reduced_motion(false)
  tab.reload()
  expect is_water_moving(tab)
  tab.set_reduced_motion(true)
  tab.reload()
  tab.press("s")
  tab.reload()
  expect is_water_moving(tab)
}

// Helpers for the tests of the close look.
import test_tabs { BrowserTab, css, open_blank_tab }
import ./dive { tank_for }
import ./round { Round }
import ./sides { Hand }
import ./tracing { Trace, traced_arms, traces }

// With reduced motion, everything is in its final place at once.
pub fn open_still(width: Int, height: Int, dive: Int) -> BrowserTab {
  tab = open_blank_tab()
  tab.set_reduced_motion(true)
  tab.resize(width, height)
  tab.visit("/?dive={dive}")
  tab
}

pub fn reach_round_9_of_dive_311(tab: BrowserTab) {
  for round in 0..8 {
    tab.press("{Round(tank_for(round), 3110 + round).stranger + 1}")
    tab.press("n")
  }
}

// The numbers that the sides show, such as "1, 2". It's empty if the look is closed.
pub fn pair(tab: BrowserTab) -> Text { tab.texts(css(".side h2")).join(", ") }

pub fn show(tab: BrowserTab, hand: Hand, number: Int) {
  tab.click("Show number {number} on the {hand.name} side")
}

pub fn close_arm(tab: BrowserTab, hand: Hand, arm: Int) -> List<Trace> {
  traces(tab.attribute(css(".{hand.name} .arm-{arm} .spine"), "d") else panic("it isn't drawn"))
}

pub fn close_lines(tab: BrowserTab, hand: Hand) -> List<Trace> {
  [0, 1, 2, 3, 4].flat_map(arm => close_arm(tab, hand, arm))
}

// How many tips each arm has, with the most first.
pub fn tips(lines: [Trace]) -> List<Int> {
  traced_arms(lines).map(arm => Int(arm.bytes.count(c => c == '.'))).sorted().reversed()
}

// Helpers for the page's tests, which find the stranger by reading the drawings.
import test_tabs { BrowserTab, css }
import ../dive { tank_for }
import ../round { Round }
import ../tanks { Tank }
import ./recorded { dive_42 }
import ./spelling { Patterns }
import ./tracing { Trace, far_end, traced_arms, traces }

// Animals are numbered from 1 here, as they are on the page.
pub fn drawn_arm(tab: BrowserTab, number: Int, arm: Int) -> List<Trace> {
  spine = tab.attribute(css(".animal:nth-child({number}) .arm-{arm} .spine"), "d")
  traces(spine else panic("the arm isn't drawn"))
}

pub fn drawn_lines(tab: BrowserTab, number: Int) -> List<Trace> {
  [0, 1, 2, 3, 4].flat_map(arm => drawn_arm(tab, number, arm))
}

pub fn is_straight(tab: BrowserTab, number: Int) -> Bool {
  drawn_lines(tab, number).all(line => line.all(point => {
    detour = (point - line[0]).length() + (far_end(line) - point).length()
    detour < (far_end(line) - line[0]).length() + 1.0
  }))
}

pub data Lineup { stranger: Int, companions: List<Int> }

// Panics unless one drawing differs from the others, and all of those match.
pub fn study(tab: BrowserTab) -> Lineup {
  var groups = Map<List<Text>, List<Int>>()
  for number in 1..=tab.count(css(".animal")) {
    groups.get_or_insert(traced_arms(drawn_lines(tab, number)), []).push(number)
  }

  by_size = groups.values().sorted_by(group => group.size)
  [[stranger], companions] = by_size else panic("there isn't exactly one stranger")
  Lineup { stranger, companions }
}

pub fn drawn_patterns(tab: BrowserTab, lineup: Lineup) -> Patterns {
  numbers = [lineup.stranger, lineup.companions[0]]
  numbers.map(number => traced_arms(drawn_lines(tab, number))).sorted()
}

pub fn pick(tab: BrowserTab, number: Int) { tab.click("Basket star {number}") }

pub fn headline(tab: BrowserTab) -> Text { tab.texts(css("footer h2")).join("") }

pub fn worth(tab: BrowserTab) -> Text? { tab.attribute(css("footer .pearls"), "aria-label") }

pub fn set_aside(tab: BrowserTab) -> List<Text> { tab.texts(css(".set-aside b")) }

pub fn practice_in(tab: BrowserTab, tank: Tank) {
  tab.click("Practice")
  tab.click(css(".tanks .in-{tank.name}"))
}

// Wins the first rounds of dive 42, and moves on from each.
pub fn win_rounds_of_dive_42(tab: BrowserTab, count: Size) {
  for round in dive_42[..count] {
    tab.press("{round.stranger}")
    tab.press("n")
  }
}

pub fn reach_round_9_of_dive_311(tab: BrowserTab) {
  for round in 0..8 {
    tab.press("{Round(tank_for(round), 3110 + round).stranger + 1}")
    tab.press("n")
  }
}

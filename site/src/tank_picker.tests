import test_tabs { BrowserTab, css }
import ./helpers/opening { open_game }
import ./helpers/playing { drawn_lines, headline, pick, practice_in, set_aside, study }
import ./helpers/saving { saved }
import ./helpers/stepping { Step, take_step }
import ./helpers/tracing { tips }
import ./tanks { Tank }

with test_tabs

test "each tank has the animals and tips that it's listed with" {
  set_time_limit(2m)
  tank = each(Tank.all)
  tab = open_game()
  practice_in(tab, tank)
  animals = tab.count(css(".animal"))
  tab.click("Practice")
  for number in 1..=animals {
    count = tips(drawn_lines(tab, number)).sum()
    listing = "{animals} animals · {count} tips · twig {Int(tank) + 2} forks from the center"
    expect tab.texts(css(".tanks small"))[Int(tank)] == listing
  }
}

test "practice leaves a half-played dive as it was" {
  tab = open_game()
  lineup = study(tab)
  pick(tab, lineup.companions[0])
  practice_in(tab, :abyss)
  for _ in 0..2 {
    practiced = study(tab)
    tab.press("n")
    pick(tab, practiced.stranger)
    expect headline(tab) == "Found it! You win 3 pearls."
    tab.click("Another")
  }

  expect tab.texts(css(".place")) == ["The Abyss · Practice"]
  tab.click("Back to the dive")
  pick(tab, lineup.stranger)
  expect tab.texts(css(".score")) == ["2 pearls"]
}

test "an animal that was set aside in the dive still is after some practice" {
  tab = open_game()
  tab.click("Set aside number 2")
  practice_in(tab, :tide_pool)
  expect tab.count(css(".set-aside")) == 0
  tab.click("Back to the dive")
  expect set_aside(tab) == ["2"]
}

const steps: List<Step> = [:mark(2), :choose(1), :choose(2), :light_lamp, :move_on]

// The score and the sign, how each animal is marked, and the save.
fn dive_as_left(tab: BrowserTab) -> (List<Text>, List<Text?>, Text?) {
  marks = [1, 2, 3].map(number => tab.attribute(css(".animal:nth-child({number})"), "class"))
  (tab.texts(css("header, footer")), marks, saved(tab))
}

test "whatever is done in practice, the dive looks the same afterward, and its save is untouched" {
  set_time_limit(2m)
  tab = open_game("/?dive=42")
  for step in [Step.mark(3), each(steps)] { _ = take_step(tab, step) }

  before = dive_as_left(tab)
  practice_in(tab, :tide_pool)
  for step in [Step.mark(1), each(steps), :choose(3), :move_on] { _ = take_step(tab, step) }

  tab.click("Back to the dive")
  expect dive_as_left(tab) == before
}

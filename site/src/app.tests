import test_tabs { css, wait }
import ./helpers/opening { open_game }
import ./helpers/playing { drawn_lines, headline, pick, practice_in, study }
import ./helpers/saving { saved }
import ./keys

with test_tabs

test "the animal that's drawn differently is the right answer" {
  tab = open_game()
  lineup = study(tab)
  expect tab.count(css(".animal.stranger")) == 0
  pick(tab, lineup.stranger)
  expect headline(tab) == "Found it! You win 3 pearls."
  expect tab.texts(css(".animal.stranger b")) == ["{lineup.stranger}"]
  tab.click("Next round")
  expect headline(tab) == "Which one branches differently?"
}

test "a miss costs one pearl, even by a double click" {
  tab = open_game()
  lineup = study(tab)
  tab.double_click("Basket star {lineup.companions[0]}")
  expect headline(tab) == "Number {lineup.companions[0]} is a companion. One more try."
  pick(tab, lineup.stranger)
  expect headline(tab) == "Found it! You win 2 pearls."
}

test "a second miss ends the round" {
  tab = open_game()
  lineup = study(tab)
  for number in lineup.companions { pick(tab, number) }

  expect headline(tab) == "The stranger was number {lineup.stranger}."
  expect tab.is_disabled("Basket star {lineup.stranger}")
}

test "the animals move until the water is stilled" {
  tab = open_game()
  at_first = drawn_lines(tab, 1)
  wait(1s)
  tab.click("Still the water")
  stilled = drawn_lines(tab, 1)
  expect stilled != at_first
  wait(1s)
  expect drawn_lines(tab, 1) == stilled
}

test "a round can be played from the keyboard" {
  tab = open_game()
  for key in ["n", "5", "l", "l"] { tab.press(key) }

  tab.press("{study(tab).stranger}")
  expect headline(tab) == "Found it! You win 2 pearls." and tab.is_focused("Next round")
  tab.press("n")
  tab.press("{study(tab).stranger}")
  expect tab.texts(css(".score")) == ["5 pearls"]
}

test "each number key picks the animal with that number" {
  number = each(1..=5)
  tab = open_game()
  practice_in(tab, :abyss)
  is_stranger = study(tab).stranger == number
  tab.press("{number}")
  expect headline(tab)
    == if is_stranger {
      "Found it! You win 3 pearls."
    } else {
      "Number {number} is a companion. One more try."
    }
}

test "a held Enter picks an animal, and doesn't go on to skip its diagram" {
  tab = open_game()
  tab.focus("Basket star {study(tab).stranger}")
  tab.key_down("enter")
  wait(1s)
  tab.key_repeat("enter")
  tab.key_up("enter")
  expect headline(tab) == "Found it! You win 3 pearls." and tab.is_focused("Next round")
}

test "keys pick nothing while the help is open" {
  tab = open_game()
  tab.click("How to play")
  tab.press("1")
  tab.click("Back to the tank")
  expect headline(tab) == "Which one branches differently?"
  tab.press("?")
  expect tab.is_visible("Back to the tank")
}

test "a double click that closes a dialog doesn't pick the animal behind it" {
  tab = open_game(size: (1366, 768))
  middle = tab.bounding_box("Basket star 2")
  tab.click("Practice")
  choice = tab.bounding_box(css(".tanks .in-tide_pool"))
  expect middle.y < choice.y
  tab.double_click(css(".tanks .in-tide_pool"))
  expect tab.is_visible("Back to the dive") and headline(tab) == "Which one branches differently?"
}

test "a miss by the keyboard keeps the focus" {
  tab = open_game()
  companion = "Basket star {study(tab).companions[0]}"
  tab.press_in(companion, "enter")
  tab.press("enter")
  expect tab.is_focused(companion) and headline(tab).ends_with("One more try.")
}

test "the page survives random use" {
  set_time_limit(2m)
  open_game().run_random_steps(60)
}

test "holding S stills the water once" {
  tab = open_game()
  tab.key_down("s")
  tab.key_repeat("s")
  tab.key_up("s")
  expect tab.attribute("Still the water", "aria-pressed") == "true"
}

test "no shortcut acts again while its key is held, even in the next round" {
  set_time_limit(2m)

  // A dialog would be in the way here. close_look.tests has a held C.
  all_keys = keys.commands.map(command => Text(command.keys))
  key = each(all_keys.filter(key => key != "?" and key != "c"))
  tab = open_game("/?dive=42")
  tab.key_down(key)
  pick(tab, 1)
  if key != "n" { tab.click("Next round") }
  before = (saved(tab), tab.count(css(".still")))
  tab.key_repeat(key)
  expect (saved(tab), tab.count(css(".still"))) == before
}

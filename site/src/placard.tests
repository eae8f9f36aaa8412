import test_tabs { css }
import ./helpers/opening { open_game }
import ./helpers/playing { drawn_arm, pick, practice_in, study, worth }
import ./helpers/tracing { traced_arms }
import ./tanks { Tank }

with test_tabs

test "the lamp costs a pearl, and shades just the arms that are the same on every animal" {
  tab = open_game()
  lineup = study(tab)
  expect worth(tab) == "3 pearls" and tab.count(css(".shaded")) == 0
  tab.double_click("Lamp (1 pearl)")
  expect worth(tab) == "2 pearls"
  for arm in 0..5 {
    usual = traced_arms(drawn_arm(tab, lineup.companions[0], arm))
    is_same = usual == traced_arms(drawn_arm(tab, lineup.stranger, arm))
    expect tab.count(css(".arm-{arm}.shaded")) == if is_same { 3 } else { 0 }
  }

  pick(tab, lineup.companions[0])
  expect worth(tab) == "1 pearl"
  pick(tab, lineup.stranger)
  expect tab.is_visible("Found it! You win 1 pearl.") and tab.count(css(".shaded")) == 0
}

test "in every tank, the lamp leaves lit just the arms that differ, and the sign counts them" {
  set_time_limit(2m)
  tank = each(Tank.all)
  tab = open_game()
  practice_in(tab, tank)
  lineup = study(tab)
  tab.click("Lamp (1 pearl)")
  differing = [0, 1, 2, 3, 4].filter(arm => {
    usual = traced_arms(drawn_arm(tab, lineup.companions[0], arm))
    usual != traced_arms(drawn_arm(tab, lineup.stranger, arm))
  })

  for arm in 0..5 {
    expect tab.count(css(".arm-{arm}.shaded")) == if differing.has(arm) { 0 } else { tank.animals }
  }

  expect tab.has_text(css("footer p"), "shows the {["one arm", "two arms"][differing.size - 1]} ")
}

test "setting an animal aside is free, can be undone and lasts for one round" {
  tab = open_game()
  stranger = study(tab).stranger
  for times in 1..=3 {
    tab.click("Set aside number {stranger}")
    expect tab.count(css(".set-aside")) == times % 2
  }

  pick(tab, stranger)
  expect tab.is_visible("Found it! You win 3 pearls.") and tab.count(css(".set-aside")) == 0
  tab.click("Next round")
  expect tab.count(css(".set-aside")) == 0
}

test "the lamp doesn't appear under a pointer that has just moved on" {
  (width, height) = each((360, 800), (1280, 800), (844, 390))
  tab = open_game(size: (width, height))
  pick(tab, study(tab).stranger)
  onward = tab.bounding_box("Next round")
  tab.click("Next round")
  lamp = tab.bounding_box("Lamp (1 pearl)")
  if height == 800 {
    expect lamp.x + lamp.width <= onward.x
  } else {
    expect lamp.y + lamp.height <= onward.y
  }
}

test "the advice names the fork and the arms of the tank that it's in" {
  tab = open_game()
  practice_in(tab, :kelp_forest)
  expect tab.is_visible("One twig has moved to another arm. Look 3 forks from the center.")
  pick(tab, study(tab).stranger)
  expect tab.has_text(
    css("footer p"),
    "3 forks from the center. The stranger grows it on another arm.",
  )
  practice_in(tab, :abyss)
  tab.click("Lamp (1 pearl)")
  expect tab.has_text(css("footer p"), "the one arm that matters on each animal. Look 6 forks")
  expect tab.count(css(".arm:not(.shaded)")) == 5
  pick(tab, study(tab).stranger)
  expect tab.has_text(css("footer p"), "elsewhere on the same arm")
}

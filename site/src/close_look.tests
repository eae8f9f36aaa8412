import test_tabs { BrowserTab, css, role, wait }
import ./helpers/looking { close_arm, close_lines, gray_limbs, pair, show, tick_arm }
import ./helpers/opening { open_game }
import ./helpers/playing {
  drawn_lines, headline, pick, practice_in, reach_round_9_of_dive_311, set_aside, study, worth,
}
import ./helpers/saving { saved }
import ./helpers/tracing { Trace, far_end, tips, traced_arms, traces }
import ./tanks { Tank }

with test_tabs

test "the look shows two animals, which can be switched, and the keys that play do nothing" {
  tab = open_game("/?dive=42")
  save = saved(tab)
  tab.click("Look closer")
  expect pair(tab) == "1, 2"
  expect tips(close_lines(tab, :first)) == [4, 4, 3, 3, 2]
  expect tips(close_lines(tab, :second)) == [4, 3, 3, 3, 3]
  show(tab, :second, 3)
  expect pair(tab) == "1, 3"
  show(tab, :first, 3)
  expect pair(tab) == "3, 1" and tips(close_lines(tab, :second)) == [4, 4, 3, 3, 2]
  for key in ["1", "2", "3", "l", "n", "c"] { tab.press(key) }

  expect pair(tab) == "3, 1"
  tab.press("escape")
  expect pair(tab) == "" and tab.is_enabled("Lamp (1 pearl)") and worth(tab) == "3 pearls"
  expect saved(tab) == save and tab.is_focused("Look closer")
}

test "the look opens on the suspects, and its eyes and picks work as the tank's do" {
  set_time_limit(2m)
  tab = open_game("/?dive=311")
  reach_round_9_of_dive_311(tab)
  tab.click("Set aside number 1")
  pick(tab, 2)
  tab.press("c")
  expect pair(tab) == "3, 4"
  for side in Side.all { tab.click(css(".{side.name} .aside")) }

  expect tab.count(css(".side [aria-pressed='true'].aside")) == 2
  tab.click("Back to the tank")
  expect set_aside(tab) == ["1", "3", "4"]
  wait(3s)
  tab.press("c")
  expect pair(tab) == "1, 5"
  show(tab, :first, 2)
  expect close_lines(tab, :first) == drawn_lines(tab, 2)
  expect tab.count(css(".first :is(.aside, .primary)")) == 0
    and tab.texts(css(".role")) == ["companion"]
  show(tab, :second, 4)
  tab.click("Pick number 4")
  expect pair(tab) == "" and headline(tab) == "Found it! You win 2 pearls."
  expect tab.texts(css(".score")) == ["26 pearls"] and tab.is_focused("Next round")
}

test "a wrong pick closes the look too, and costs one pearl even by a double click" {
  tab = open_game("/?dive=42", size: (360, 640), motion: :reduced)
  tab.double_click("Look closer")
  expect pair(tab) == "1, 2"
  tab.double_click("Pick number 2")
  expect pair(tab) == "" and headline(tab) == "Number 2 is a companion. One more try."
  expect worth(tab) == "2 pearls"
}

test "in every tank, each animal holds still in the pose that it had drifted to" {
  set_time_limit(3m)
  tank = each(Tank.all)
  tab = open_game()
  practice_in(tab, tank)
  wait(2s)
  drifted = List.filled_by(tank.animals, animal => drawn_lines(tab, animal + 1))
  tab.press("c")
  wait(1s)
  for animal, lines in drifted {
    side = Side.all[animal % 2]
    show(tab, side, animal + 1)
    expect close_lines(tab, side) == lines
  }

  tab.press("escape")
  expect drawn_lines(tab, 1) == drifted[0]
  wait(1s)
  expect drawn_lines(tab, 1) != drifted[0]
}

fn lit_tips(tab: BrowserTab, side: Side) -> List<Int> {
  lit = [0, 1, 2, 3, 4].filter(arm => tab.count(css(".{side.name} .arm-{arm}.shaded")) == 0)
  tips(lit.flat_map(arm => close_arm(tab, side, arm)))
}

test "the lamp's shading shows in the look" {
  tab = open_game("/?dive=42")
  tab.press("l")
  tab.press("c")
  expect lit_tips(tab, :first) == [4, 2] and lit_tips(tab, :second) == [3, 3]
}

// All that the first side shows of each animal in turn, apart from its arms' shapes.
fn trappings(tab: BrowserTab) -> List<Text> {
  tab.press("c")
  var found = List<Text>()
  for number in 1..=3 {
    show(tab, :first, number)
    found.append(tab.texts(css(".side")))
    found.push("{tab.count(css(".side *"))}")
    for part in ["", " .specimen", " .star", " .arm-0", " .arm-1", " .controls", " .primary"] {
      for name in ["class", "style", "aria-label"] {
        if tab.attribute(css(".first{part}"), name) is some(value) { found.push(value) }
      }
    }
  }

  tab.press("escape")
  found
}

test "no color, label or order in the look gives the stranger away" {
  tab = open_game("/?dive=42")
  first = trappings(tab)
  expect study(tab).stranger == 1 and first.any(value => value.contains("--hue"))
  for key in ["1", "n"] { tab.press(key) }

  expect study(tab).stranger == 3 and trappings(tab) == first
}

test "the look closes when another tab changes the round, and doesn't come back with it" {
  (tab, other) = (open_game("/?dive=42"), open_game())
  tab.press("c")
  other.press("2")
  expect pair(tab) == "1, 2" and tab.texts(css(".role")) == ["companion"]
  other.visit("/?dive=43")
  other.click("Start it")
  expect pair(tab) == ""
  other.visit("/?dive=42")
  expect pair(tab) == ""
  other.press("1")
  tab.press("c")
  expect pair(tab) == "2, 1"
  other.press("n")
  expect pair(tab) == ""
  tab.press("3")
  expect headline(tab) == "Found it! You win 3 pearls."
}

test "the keys for the water and the help still work, and a held C opens the look once" {
  tab = open_game("/?dive=42")
  tab.key_down("c")
  tab.press("s")
  tab.press("?")
  expect tab.is_visible(css(".still")) and tab.texts(css(".keys"))[0].contains("C looks closer")
  expect tab.has_text(css(".panel"), "Look closer shows")
    and tab.has_text(css(".panel"), "tick it off")
  tab.press("escape")
  expect pair(tab) == "1, 2"
  tab.press("escape")
  tab.key_repeat("c")
  expect pair(tab) == ""
}

// The limbs of a side that its one golden twig runs along.
fn golden_limbs(tab: BrowserTab, side: Side) -> List<Trace> {
  path = tab.attribute(css(".{side.name} .twig"), "d") else panic("there's no twig")
  [twig] = traces(path) else panic("there's more than one twig")
  close_lines(tab, side).filter(line => line.all(point => twig.has(point)))
}

// How many limbs lead from the body to this one.
fn forks_before(line: Trace, lines: [Trace]) -> Int {
  parent = lines.first_where(other => far_end(other) == line[0]) else return 0
  1 + forks_before(parent, lines)
}

// The pattern that's left if the golden twig is broken off.
fn stem(tab: BrowserTab, side: Side) -> List<Text> {
  twig = golden_limbs(tab, side)
  traced_arms(close_lines(tab, side).filter(line => not twig.has(line)))
}

test "after a loss, the look shows the twig on a companion and the stranger, curled as at first" {
  set_time_limit(2m)
  tab = open_game("/?dive=311")
  reach_round_9_of_dive_311(tab)
  at_first = [1, 2, 3, 4, 5].map(number => drawn_lines(tab, number))
  wait(2s)
  tab.press("c")
  expect tab.count(css(".side :is(.twig, .paired, .role)")) == 0
  for key in ["escape", "1", "2"] { tab.press(key) }

  tab.click("Look closer")
  expect pair(tab) == "1, 4" and tab.texts(css(".role")) == ["companion", "stranger"]
  expect close_lines(tab, :first) == at_first[0] and close_lines(tab, :second) == at_first[3]
  expect tab.count(css(".side .paired")) == 2 and stem(tab, :first) == stem(tab, :second)
  for side in Side.all {
    twig = golden_limbs(tab, side)
    arms = [0, 1, 2, 3, 4].map(arm => close_arm(tab, side, arm))
    arm = arms.first_where(lines => lines.has(twig[0])) else panic("it's on no arm")
    expect tips(arm) == [11] and twig.map(line => forks_before(line, arm)) == [6, 6]
  }

  show(tab, :second, 2)
  expect close_lines(tab, :second) == at_first[1] and stem(tab, :first) == stem(tab, :second)
  expect tab.texts(css(".role")) == ["companion", "companion"]
  expect tab.count(css(".side :is(.aside, .primary, .ring)")) == 0
  tab.press("n")
  expect pair(tab) == "1, 2" and headline(tab) == "The stranger was number 4."
  tab.click("Back to the tank")
  tab.press("n")
  expect tab.texts(css(".place")) == ["The Abyss · Round 10 of 10"]
}

test "in every tank, the animals match but for their golden twigs, and the lamp is off" {
  set_time_limit(2m)
  tab = open_game()
  practice_in(tab, each(Tank.all))
  lineup = study(tab)
  for key in ["l", "{lineup.stranger}", "c"] { tab.press(key) }

  expect pair(tab) == "{lineup.companions[0]}, {lineup.stranger}"
  expect stem(tab, :first) == stem(tab, :second) and tab.count(css(".shaded")) == 0
}

test "when another tab wins the round, the look stays on its pair and shows the answer" {
  set_time_limit(2m)
  tab = open_game("/?dive=42", size: (1366, 768), motion: :reduced)
  tab.click("Look closer")
  show(tab, :second, 3)
  tick_arm(tab, :first, 2)
  expect gray_limbs(tab, ".first").size == 3
  pick(open_game("/?dive=42", size: (1366, 768), motion: :reduced), 1)
  expect pair(tab) == "1, 3" and tab.texts(css(".role")) == ["stranger", "companion"]
  expect Side.all.all(side => golden_limbs(tab, side).size == 2)
  expect tab.count(css(".side :is(.ticked, .primary)")) == 0
  tab.press("escape")
  expect pair(tab) == "" and headline(tab) == "Found it! You win 3 pearls."
}

// One press is enough, even while a tooltip shows.
fn escape_from_look(tab: BrowserTab) {
  tab.press("escape")
  wait(1s)
  expect pair(tab) == ""
}

test "Escape closes the look when the pointer has come back to an eye that it clicked" {
  set_time_limit(2m)
  tab = open_game("/?dive=42", size: (1366, 768), motion: :reduced)
  tab.press("c")
  tab.click(css(".first .aside"))
  tab.hover(css(".back"))
  tab.hover(css(".first .aside"))
  wait(1s)
  expect tab.texts(role(:tooltip)) == ["Bring back"]
  escape_from_look(tab)
  expect set_aside(tab) == ["1"] and worth(tab) == "3 pearls"
}

test "Escape closes the look wherever the pointer rests, and however the focus came to be" {
  set_time_limit(3m)
  focusing = each("none", "click", "keys")
  tab = open_game("/?dive=42", size: (1366, 768), motion: :reduced)
  for resting_place in [".first .aside", ".second .aside", ".back"] {
    tab.press("c")
    if focusing == "click" { tab.click(css(".first .aside")) }
    if focusing == "keys" { tab.press_in(css(".first .aside"), "enter") }
    for place in [".first .primary", resting_place] { tab.hover(css(place)) }

    wait(1s)
    escape_from_look(tab)
  }

  expect worth(tab) == "3 pearls"
}

test "Escape closes only the topmost dialog, however often the look has been open" {
  set_time_limit(2m)
  tab = open_game("/?dive=42", size: (1366, 768), motion: :reduced)
  for _ in 0..5 {
    tab.press("c")
    escape_from_look(tab)
  }

  tab.press("c")
  tab.click(css(".first .aside"))
  tab.press("?")
  expect tab.is_visible(css(".panel"))
  tab.press("escape")
  expect not tab.is_visible(css(".panel")) and pair(tab) == "1, 2"
  escape_from_look(tab)
  tab.click("Practice")
  expect tab.is_visible(css(".tanks"))
  tab.press("escape")
  expect not tab.is_visible(css(".tanks"))
}

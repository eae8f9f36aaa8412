import test_tabs { BrowserTab, css, wait }
import ./helpers/opening { open_game }
import ./helpers/playing { drawn_lines, is_straight, pick, practice_in, study }
import ./helpers/tracing { Trace, far_end, traces }
import ./point { Point }
import ./tanks { Tank }

with test_tabs

fn drawn_twig(tab: BrowserTab, number: Int, name: Str) -> Trace {
  path = tab.attribute(css(".animal:nth-child({number}) .{name}"), "d") else panic("it isn't drawn")
  traces(path)[0]
}

fn limb_ends(tab: BrowserTab, number: Int) -> List<(Point, Point)> {
  drawn_lines(tab, number).map(line => (line[0], far_end(line)))
}

// Whether the only limbs that one animal has, and another lacks, are the two that make this V.
fn differs_by(tab: BrowserTab, number: Int, other: Int, twig: Trace) -> Bool {
  shared = limb_ends(tab, other)
  extra = limb_ends(tab, number).filter(limb => not shared.has(limb))
  extra.size == 2 and extra.has((twig[1], twig[0])) and extra.has((twig[1], twig[2]))
}

test "the diagrams match limb for limb, apart from the twig that's lit" {
  set_time_limit(2m)
  tank = each(Tank.all)
  tab = open_game()
  practice_in(tab, tank)
  lineup = study(tab)
  pick(tab, lineup.stranger)
  wait(3s)
  expect study(tab) == lineup and is_straight(tab, lineup.stranger)
  for companion in lineup.companions {
    expect is_straight(tab, companion)
    expect differs_by(tab, lineup.stranger, companion, drawn_twig(tab, lineup.stranger, "twig"))
    expect differs_by(tab, companion, lineup.stranger, drawn_twig(tab, companion, "twig"))
    expect drawn_twig(tab, lineup.stranger, "missing-twig") == drawn_twig(tab, companion, "twig")
  }
}

test "a miss straightens that animal alone, and doesn't give the twig away" {
  tab = open_game()
  lineup = study(tab)
  pick(tab, lineup.companions[0])
  wait(3s)
  expect is_straight(tab, lineup.companions[0])
  expect not is_straight(tab, lineup.companions[1]) and not is_straight(tab, lineup.stranger)
  expect tab.count(css(".twig")) == 0
}

test "with reduced motion, the water starts still and the diagrams come at once" {
  tab = open_game(motion: :reduced)
  at_first = drawn_lines(tab, 1)
  wait(1s)
  expect drawn_lines(tab, 1) == at_first
  pick(tab, study(tab).stranger)
  expect is_straight(tab, 1) and tab.count(css(".animal .twig")) == 3
}

// All that's shown of an animal, apart from its arms' shapes.
fn trappings(tab: BrowserTab, number: Int) -> List<Text> {
  animal = ".animal:nth-child({number})"
  var found = tab.texts(css(animal))
  for part in ["", " .pick", " .star", " .tag", " .aside", " .disc ellipse:last-child"] {
    for name in ["class", "style", "aria-label", "aria-disabled", "transform"] {
      if tab.attribute(css("{animal}{part}"), name) is some(value) { found.push(value) }
    }
  }

  found
}

test "no color, label or class gives the stranger away" {
  tab = open_game("/?dive=42")
  expect study(tab).stranger == 1
  first = [1, 2, 3].map(number => trappings(tab, number))
  expect first.all(found => found.any(value => value.contains("--hue")))
  pick(tab, 1)
  tab.click("Next round")
  expect study(tab).stranger == 3 and [1, 2, 3].map(number => trappings(tab, number)) == first
}

test "a tag names an animal once it's known, and arms are colored in pairs only at the end" {
  tab = open_game("/?dive=42")
  expect tab.count(css(".tag span")) == 0
  pick(tab, 2)
  expect tab.texts(css(".tag span")) == ["companion"] and tab.count(css(".paired")) == 0
  pick(tab, each(1, 3))
  expect tab.texts(css(".tag span")) == ["stranger", "companion", "companion"]
  expect tab.count(css(".paired")) == 3
}

// Whether a player can see all of each animal, on screens of many sizes.
import test_tabs { BoundingBox, BrowserTab, css }
import ../helpers/measuring { any_overlap, are_apart, is_in_view }
import ../helpers/opening { Pointer, WindowSize, open_game }
import ../helpers/playing { pick, practice_in, study, win_rounds_of_dive_42 }
import ../helpers/recorded { dive_42 }
import ../tanks { Tank }

with test_tabs

fn is_clear(tab: BrowserTab, size: WindowSize, box: BoundingBox) -> Bool {
  is_in_view(box, size)
    and not tab.bounding_boxes(css("header, footer")).any(cover => cover.overlaps(box))
}

fn can_scroll_to(tab: BrowserTab, size: WindowSize, target: Str) -> Bool {
  tab.scroll_by(css("html"), 0.0, tab.bounding_box(target).y.floor() - 1.0)
  is_clear(tab, size, tab.bounding_box(target))
}

fn unreachable_animals(tab: BrowserTab, size: WindowSize) -> List<Int> {
  numbers = List.filled_by(tab.count(css(".animal")), i => Int(i + 1))
  numbers.filter(number => not can_scroll_to(tab, size, css(".animal:nth-child({number})")))
}

test "each animal, and the chart, can be brought wholly into view at every stage of a round" {
  set_time_limit(5m)
  size = each((360, 640), (844, 390), (320, 568), (568, 320), (768, 1024))
  tab = open_game("/?dive=42", size: size, pointer: each(Pointer.all), motion: :reduced)
  for tank in [Tank.tide_pool, :kelp_forest, :abyss] {
    practice_in(tab, tank)
    lineup = study(tab)
    expect unreachable_animals(tab, size) == []
    tab.click("Lamp (1 pearl)")
    pick(tab, lineup.companions[0])
    expect unreachable_animals(tab, size) == []
    pick(tab, lineup.stranger)
    expect unreachable_animals(tab, size) == [] and can_scroll_to(tab, size, css(".comparison"))
  }
}

fn hidden(tab: BrowserTab, size: WindowSize, selector: Str) -> List<BoundingBox> {
  tab.bounding_boxes(css(selector)).filter(box => not is_clear(tab, size, box))
}

test "each round of a dive starts with all of its animals, their tags and the sign in view" {
  set_time_limit(5m)
  size = each((360, 640), (360, 740), (390, 844), (844, 390), (768, 1024), (1366, 768))
  tab = open_game("/?dive=42", size: size, pointer: each(Pointer.all), motion: :reduced)
  for round in dive_42 {
    expect hidden(tab, size, ".animal, .tag") == []
    expect are_apart(tab.bounding_boxes(css(".animal")))
    sign = tab.bounding_box(css("footer"))
    expect sign.y + sign.height <= F64(size.1) and not tab.overflows_horizontally(css("footer"))
    pick(tab, round.stranger)
    tab.click(css("footer .primary"))
  }
}

test "the animals fit a phone and a laptop, and keep clear of each other" {
  set_time_limit(2m)
  (width, height) = each((360, 740), (1366, 768))
  tab = open_game(size: (width, height), pointer: each(Pointer.all))
  for tank in [Tank.tide_pool, :kelp_forest, :abyss] {
    practice_in(tab, tank)
    boxes = List.filled_by(tank.animals, i => tab.bounding_box(css(".animal:nth-child({i + 1})")))
    expect not tab.overflows_horizontally(css("html"))
    expect boxes.all(box => box.x >= 0.0 and box.x + box.width <= F64(width)) and are_apart(boxes)
  }
}

test "a phone on its side shows the animals straighten, and then those of the next round" {
  set_time_limit(2m)
  size = (667, 375)
  tab = open_game("/?dive=42", size: size, pointer: each(Pointer.all), motion: :reduced)
  tab.press("1")
  expect hidden(tab, size, ".animal") == []
  tab.click("Next round")
  expect hidden(tab, size, ".animal") == []
}

test "on a phone's side, every round starts and ends with its animals in view, and a legible chart" {
  set_time_limit(5m)
  size = each((568, 320), (667, 375), (750, 340), (800, 280), (844, 390))
  tab = open_game("/?dive=42", size: size, pointer: each(Pointer.all), motion: :reduced)
  for round in dive_42 {
    expect hidden(tab, size, ".animal") == []
    tab.press("{round.stranger}")
    expect hidden(tab, size, ".animal, .tag, .comparison") == []

    // It has up to 14 rows of forks, whose lines are 3 thick.
    expect tab.bounding_boxes(css(".pair svg")).all(chart => chart.height >= 70.0)
    tab.press("n")
  }

  // The summary has to be scrolled to reach this button.
  tab.click("Dive again")
  expect hidden(tab, size, ".animal") == []
}

// A tag has round ends, and an animal's limbs fill a circle that's 86% as wide as its box.
fn covers(tag: BoundingBox, animal: BoundingBox) -> Bool {
  (x, y, end) = (animal.x + animal.width / 2.0, animal.y + animal.height / 2.0, tag.height / 2.0)
  nearest = x.clamp(tag.x + end, tag.x + max(end, tag.width - end))
  (x - nearest).hypot(y - tag.y - end) - end < 0.43 * animal.width
}

fn are_tags_clear(tab: BrowserTab) -> Bool {
  (tags, animals) = (tab.bounding_boxes(css(".tag")), tab.bounding_boxes(css(".animal")))
  not any_overlap(tags) and not tags.any(tag => animals.any(animal => covers(tag, animal)))
}

test "the tag of a miss doesn't cover the animals that are left to study" {
  tab = open_game("/?dive=42", size: (768, 360), pointer: each(Pointer.all), motion: :reduced)
  practice_in(tab, :abyss)
  pick(tab, study(tab).companions[1])
  expect are_tags_clear(tab)
}

fn sizes_with_tags_in_the_way(tab: BrowserTab) -> List<WindowSize> {
  var sizes = List<WindowSize>()
  upright = [(320, 568), (390, 844), (768, 1024)]
  sideways = [(568, 320), (750, 340), (800, 280), (844, 390), (700, 650), (800, 600), (1366, 768)]
  for (width, height) in upright[..] + sideways {
    tab.resize(width, height)
    if not are_tags_clear(tab) { sizes.push((width, height)) }
  }

  sizes
}

test "no tag covers an animal or another tag, at any stage of a round" {
  set_time_limit(5m)
  tab = open_game("/?dive=42", size: (1366, 768), pointer: each(Pointer.all), motion: :reduced)
  practice_in(tab, each(Tank.tide_pool, Tank.kelp_forest, Tank.abyss))
  lineup = study(tab)
  expect sizes_with_tags_in_the_way(tab) == []
  for number in [lineup.companions[1], lineup.stranger] {
    pick(tab, number)
    expect sizes_with_tags_in_the_way(tab) == []
  }
}

fn are_animals_as_wide_as(tab: BrowserTab, width: Int) -> Bool {
  tab.bounding_boxes(css(".animal")).all(animal => (animal.width - F64(width)).abs() <= 1.0)
}

// The sign's width if it's beside the tank, or none if it's below.
fn width_beside_tank(tab: BrowserTab) -> Int? {
  (sign, tank) = (tab.bounding_box(css("footer")), tab.bounding_box(css(".tank")))
  if sign.x < tank.x + tank.width { none } else { sign.width.round().to_int() }
}

test "each kind of phone, and a tablet, has its own size of animal and its place for the sign" {
  set_time_limit(3m)

  // After the window come the widths of an animal and of the sign, at the start and at the end.
  (size, animals, signs) = each(
    ((360, 640), (152, 96), (none, none)),
    ((360, 801), (173, 98), (none, none)),
    ((700, 360), (149, 90), (none, some(184))),
    ((844, 390), (170, 115), (some(184), some(184))),
    ((768, 1024), (244, 139), (none, none)),
  )

  tab = open_game("/?dive=42", size: size, pointer: each(Pointer.all), motion: :reduced)
  win_rounds_of_dive_42(tab, 8)
  expect are_animals_as_wide_as(tab, animals.0) and width_beside_tank(tab) == signs.0
  pick(tab, 3)
  expect are_animals_as_wide_as(tab, animals.1) and width_beside_tank(tab) == signs.1
}

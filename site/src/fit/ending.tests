// How a round ends on a screen that's upright: all of it in view, and the animals in order.
import test_tabs { BoundingBox, BrowserTab, css, wait }
import ../helpers/measuring { any_overlap, is_in_view }
import ../helpers/opening { Pointer, open_game }
import ../helpers/playing {
  headline, pick, practice_in, reach_round_9_of_dive_311, study, win_rounds_of_dive_42,
}
import ../helpers/recorded { dive_42 }
import ../tanks { Tank }

with test_tabs

// Whether `next` is to the right of `box` in the same row, or in a row that's wholly below it.
fn is_read_before(box: BoundingBox, next: BoundingBox) -> Bool {
  if (next.y - box.y).abs() < 1.0 { next.x > box.x } else { next.y >= box.y + box.height }
}

fn faults_of_ending(tab: BrowserTab, width: Int, height: Int) -> List<Text> {
  animals = tab.bounding_boxes(css(".animal"))
  chart = tab.bounding_box(css(".comparison"))
  parts = animals + [chart] + tab.bounding_boxes(css(".tag, header, footer"))
  var faults = List<Text>()
  if not parts.all(part => is_in_view(part, (width, height))) {
    faults.push("something is off the screen")
  }

  if any_overlap(parts) { faults.push("one part covers another") }
  for i in 1..animals.size {
    if not is_read_before(animals[i - 1], animals[i]) {
      faults.push("number {i + 1} is out of order")
    }
  }

  if tab.bounding_box(css("html")).height > F64(height) { faults.push("the page scrolls") }
  if tab.overflows_horizontally(css("html, footer, .comparison")) {
    faults.push("something spills")
  }

  if tab.bounding_boxes(css(".star")).any(star => star.width < 80.0) {
    faults.push("an animal is small")
  }

  if chart.height < 150.0 { faults.push("the chart is flat") }
  faults.map(fault => "{width}x{height}: {fault}")
}

test "a small phone shows a round's three animals in order, with the chart and the sign" {
  set_time_limit(2m)
  tab = open_game("/?dive=42", size: (360, 640), pointer: each(Pointer.all))
  pick(tab, 1)
  wait(3s)
  expect faults_of_ending(tab, 360, 640) == []
  expect tab.texts(css(".tag b")) == ["1", "2", "3"] and tab.is_visible("Next round")
}

test "a small phone shows a lost round's five animals in order, with the chart and the sign" {
  set_time_limit(3m)
  (width, height) = each((360, 640), (390, 664))
  tab = open_game("/?dive=311", size: (width, height), pointer: each(Pointer.all))
  reach_round_9_of_dive_311(tab)
  pick(tab, 1)
  pick(tab, 2)
  wait(3s)
  expect headline(tab) == "The stranger was number 4."
  expect faults_of_ending(tab, width, height) == []
  expect tab.texts(css(".tag b")) == ["1", "2", "3", "4", "5"]
}

// Five common phones, one on each side of where the layout changes, and a tablet.
const upright_screens = [
  (360, 640), (360, 740), (375, 667), (390, 664), (390, 844), (360, 800), (360, 801), (768, 1024),
]

fn faults_on_any_screen(tab: BrowserTab) -> List<Text> {
  var faults = List<Text>()
  for (width, height) in upright_screens {
    tab.resize(width, height)
    faults.append(faults_of_ending(tab, width, height))
  }

  faults
}

fn end_round(tab: BrowserTab, stranger: Int, is_won: Bool) {
  picks = if is_won { [stranger][..] } else { [1, 2, 3].filter(number => number != stranger)[..2] }
  for number in picks { tab.press("{number}") }
}

test "a dive's rounds end wholly in view and in order, won or lost, in every tank" {
  set_time_limit(10m)
  tab = open_game("/?dive=42", pointer: each(Pointer.all), motion: :reduced)
  for i, round in dive_42 {
    end_round(tab, round.stranger, i % 2 == 0)
    expect faults_on_any_screen(tab) == []
    tab.press("n")
  }
}

test "practice rounds end wholly in view and in order, won or lost, in every tank" {
  set_time_limit(10m)
  tab = open_game("/?dive=42", pointer: each(Pointer.all), motion: :reduced)
  for tank in Tank.all {
    practice_in(tab, tank)
    for is_won in [true, false] {
      end_round(tab, study(tab).stranger, is_won)
      expect faults_on_any_screen(tab) == []
      tab.press("n")
    }
  }
}

test "on a tall phone, the sign is clear of round 9's chart" {
  set_time_limit(2m)
  tab = open_game("/?dive=42", pointer: each(Pointer.all), motion: :reduced)
  win_rounds_of_dive_42(tab, 8)
  tab.press("{dive_42[8].stranger}")
  for (width, height) in [(360, 804), (375, 812), (390, 844), (393, 852)] {
    tab.resize(width, height)
    expect faults_of_ending(tab, width, height) == []
  }
}

// How a round ends on a screen that's upright: all of it in view, and the animals in order.
import test_tabs { BoundingBox, BrowserTab, css, open_blank_tab, wait }
import ./dive { tank_for }
import ./playing { headline, pick }
import ./round { Round }

with test_tabs

fn open_phone(width: Int, height: Int, address: Str) -> BrowserTab {
  tab = open_blank_tab()
  tab.set_frame_rate(4)
  tab.resize(width, height)
  tab.visit(address)
  tab
}

// Whether `next` is to the right of `box` in the same row, or in a row that's wholly below it.
fn is_read_before(box: BoundingBox, next: BoundingBox) -> Bool {
  if (next.y - box.y).abs() < 1.0 { next.x > box.x } else { next.y >= box.y + box.height }
}

fn faults_of_ending(tab: BrowserTab, width: Int, height: Int) -> List<Text> {
  animals = tab.bounding_boxes(css(".animal"))
  chart = tab.bounding_box(css(".comparison"))
  parts = animals + [chart] + tab.bounding_boxes(css(".tag, header, footer"))
  var faults = List<Text>()
  for i, part in parts {
    if not (0.0 <= part.x <= F64(width) - part.width
        and 0.0 <= part.y <= F64(height) - part.height) {
      faults.push("something is off the screen")
    }

    if parts[..i].any(other => other.overlaps(part)) { faults.push("one part covers another") }
  }

  for i in 1..animals.size {
    if not is_read_before(animals[i - 1], animals[i]) {
      faults.push("number {i + 1} is out of order")
    }
  }

  if tab.bounding_box(css("html")).height > F64(height) { faults.push("the page scrolls") }
  if tab.overflows_horizontally(css("html, footer, .comparison")) {
    faults.push("something spills")
  }

  if tab.bounding_boxes(css(".star")).any(star => star.width < 80.0) {
    faults.push("an animal is small")
  }

  if chart.height < 150.0 { faults.push("the chart is flat") }
  faults.map(fault => "{width}x{height}: {fault}")
}

test "a small phone shows a round's three animals in order, with the chart and the sign" {
  set_time_limit(2m)
  tab = open_phone(360, 640, "/?dive=42")
  pick(tab, 1)
  wait(3s)
  expect faults_of_ending(tab, 360, 640) == []
  expect tab.texts(css(".tag b")) == ["1", "2", "3"] and tab.is_visible("Next round")
}

test "a small phone shows a lost round's five animals in order, with the chart and the sign" {
  set_time_limit(3m)
  (width, height) = each((360, 640), (390, 664))
  tab = open_phone(width, height, "/?dive=311")
  for round in 0..8 {
    tab.press("{Round(tank_for(round), 3110 + round).stranger + 1}")
    tab.press("n")
  }

  pick(tab, 1)
  pick(tab, 2)
  wait(3s)
  expect headline(tab) == "The stranger was number 4."
  expect faults_of_ending(tab, width, height) == []
  expect tab.texts(css(".tag b")) == ["1", "2", "3", "4", "5"]
}

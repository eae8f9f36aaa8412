// Whether the close look's animals are large enough, and in view with all of its controls.
import test_tabs { BrowserTab, css }
import ../helpers/looking { show }
import ../helpers/measuring { any_overlap, is_in_view }
import ../helpers/opening { Pointer, open_game }
import ../helpers/playing { reach_round_9_of_dive_311, study }
import ../sides { Side }

with test_tabs

// How wide the limbs themselves are on the screen.
fn span(tab: BrowserTab, side: Side) -> F64 {
  arms = tab.bounding_boxes(css(".{side.name} .arm"))
  var left = F64.infinity(), right = 0.0
  for arm in arms {
    left = min(left, arm.x)
    right = max(right, arm.x + arm.width)
  }

  right - left
}

// Each screen's width and height, and how wide an animal has to be on it.
const screens = [
  (360, 640, 240), (375, 667, 240), (390, 664, 240), (390, 844, 240), (844, 390, 240),
  (768, 1024, 240), (1366, 768, 500),
]

fn faults_on_any_screen(tab: BrowserTab) -> List<Text> {
  var faults = List<Text>()
  for (width, height, least) in screens {
    tab.resize(width, height)
    parts = tab.bounding_boxes(css(".bench :is(.star, button, h2, p)"))
    if not parts.all(part => is_in_view(part, (width, height))) {
      faults.push("{width}x{height}: something is off the screen")
    }

    if any_overlap(parts) { faults.push("{width}x{height}: one part covers another") }
    if tab.bounding_box(css(".bench")).height > F64(height)
        or tab.overflows_horizontally(css(".bench, .bench button")) {
      faults.push("{width}x{height}: something spills")
    }

    for side in Side.all {
      if span(tab, side) < F64(least) { faults.push("{width}x{height}: {span(tab, side)} wide") }
    }
  }

  faults
}

test "both animals are large, and in view with all the controls, at every stage of a round" {
  set_time_limit(5m)
  dive = each(42, 311)
  tab = open_game("/?dive={dive}", pointer: each(Pointer.all), motion: :reduced)
  if dive == 311 { reach_round_9_of_dive_311(tab) }
  for key in ["l", "2", "{study(tab).stranger}"] {
    tab.press(key)
    tab.press("c")
    expect faults_on_any_screen(tab) == []
    show(tab, :first, 2)
    expect faults_on_any_screen(tab) == []
    tab.press("escape")
  }
}

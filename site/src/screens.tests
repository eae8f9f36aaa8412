// Whether a player can see all of each animal, on screens of many sizes.
import test_tabs { BoundingBox, BrowserTab, css, open_blank_tab }
import ./playing { pick, practice_in, study }
import ./tanks { Tank }

with test_tabs

data Screen { tab: BrowserTab, width: F64, height: F64 }

// With reduced motion, everything is in its final place at once.
fn open_screen(width: Int, height: Int) -> Screen {
  tab = open_blank_tab()
  tab.set_reduced_motion(true)
  tab.resize(width, height)
  tab.visit("/?dive=42")
  Screen { tab, width: F64(width), height: F64(height) }
}

fn Screen.shows_all_of(self, box: BoundingBox) -> Bool {
  (bar, sign) = (@tab.bounding_box(css("header")), @tab.bounding_box(css("footer")))
  (top, bottom) = (max(0.0, bar.y + bar.height), min(@height, sign.y))
  0.0 <= box.x and box.x + box.width <= @width and top <= box.y and box.y + box.height <= bottom
}

fn Screen.can_scroll_to(self, target: Str) -> Bool {
  @tab.scroll_by(css("html"), 0.0, @tab.bounding_box(target).y.floor() - 1.0)
  @shows_all_of(@tab.bounding_box(target))
}

fn Screen.unreachable_animals(self) -> List<Int> {
  numbers = List.filled_by(@tab.count(css(".animal")), i => Int(i + 1))
  numbers.filter(number => not @can_scroll_to(css(".animal:nth-child({number})")))
}

test "each animal, and the chart, can be brought wholly into view at every stage of a round" {
  set_time_limit(5m)
  (width, height) = each((360, 640), (844, 390), (320, 568), (568, 320), (768, 1024))
  screen = open_screen(width, height)
  tab = screen.tab
  for tank in [Tank.tide_pool, :kelp_forest, :abyss] {
    practice_in(tab, tank)
    lineup = study(tab)
    expect screen.unreachable_animals() == []
    tab.click("Lamp (1 pearl)")
    pick(tab, lineup.companions[0])
    expect screen.unreachable_animals() == []
    pick(tab, lineup.stranger)
    expect screen.unreachable_animals() == [] and screen.can_scroll_to(css(".comparison"))
  }
}

// Ticking limbs off in the close look.
import test_tabs { BrowserTab, css, open_blank_tab, wait }
import ./looking {
  arm_of, click_at, click_limb, close_lines, gray_counts, gray_limbs, open_still, pair, pixel_of,
  reach_round_9_of_dive_311, show, tick_arm,
}
import ./playing { pick, worth }
import ./point { Point }
import ./sides { Hand }
import ./tracing { Trace, far_end }

with test_tabs

fn branches(limb: Trace, lines: [Trace]) -> List<Trace> {
  lines.filter(line => line[0] == far_end(limb))
}

// A limb and all that grows from it, going by where the lines meet.
fn growth(limb: Trace, lines: [Trace]) -> List<Trace> {
  [limb] + branches(limb, lines).flat_map(branch => growth(branch, lines))
}

fn are_same(one: [Trace], other: [Trace]) -> Bool {
  one.size == other.size and one.all(line => other.has(line))
}

test "a tap ticks a branch, one nearer the body takes it in, and one on its tip clears it all" {
  set_time_limit(2m)
  tab = open_still(360, 640, 42)
  save = tab.stored(:local, "odd-basket-star")
  tab.click("Look closer")
  arm = arm_of(tab, :second, 4)
  [tip, branch] =
    branches(arm[0], arm).sorted_by(limb => growth(limb, arm).size) else panic("no fork")
  click_limb(tab, :second, branch)
  expect gray_counts(tab) == [0, 5, 0] and are_same(gray_limbs(tab, ".second"), growth(branch, arm))
  click_limb(tab, :second, arm[0])
  expect gray_counts(tab) == [0, 7, 0] and gray_limbs(tab, ".second") == arm
  expect gray_limbs(tab, ".first") == []
  click_at(tab, Point { x: 3.0, y: 636.0 })
  expect gray_counts(tab) == [0, 7, 0] and pair(tab) == "1, 2"
  click_limb(tab, :second, tip)
  expect gray_counts(tab) == [0, 0, 0] and gray_limbs(tab, ".second") == []
  expect tab.stored(:local, "odd-basket-star") == save
}

test "every limb of the largest animals ticks just what grows from it, curled or straight" {
  set_time_limit(10m)
  tab = open_still(360, 640, 311)
  reach_round_9_of_dive_311(tab)
  pick(tab, 2)
  tab.press("c")
  show(tab, :second, 2)
  hand = each(Hand.all)
  lines = close_lines(tab, hand)
  expect lines.size == 53
  for limb in lines {
    click_limb(tab, hand, limb)
    expect are_same(gray_limbs(tab, ".{hand.name}"), growth(limb, lines))
    tab.click(css(".{hand.name} button", text: "Clear ticks"))
  }
}

// The first animal's lowest point is in a tip, and has nothing of that animal below it.
test "a tap reaches 20 pixels on any screen, even from outside the animal's frame" {
  set_time_limit(2m)
  (width, height) = each((390, 844), (844, 390), (1366, 768))
  tab = open_still(width, height, 42)
  tab.press("c")
  lowest = close_lines(tab, :first).flat_map(line => line).max_by(point => point.y.ordered_bits())
    else panic("nothing is drawn")
  pixel = pixel_of(tab, :first, lowest)
  click_at(tab, pixel + Point { y: 25.0 })
  expect gray_counts(tab) == [0, 0, 0]
  click_at(tab, pixel + Point { y: 19.0 })
  expect gray_counts(tab) == [1, 0, 0] and gray_limbs(tab, ".first")[0].has(lowest)
}

test "a finger ticks too, and ticks follow their animal from side to side" {
  set_time_limit(2m)
  tab = open_blank_tab()
  tab.add_touch_screen()
  tab.set_reduced_motion(true)
  tab.resize(360, 640)
  tab.visit("/?dive=42")
  tab.press("c")
  pixel = pixel_of(tab, :first, arm_of(tab, :first, 2)[0][4])
  tab.finger_down(css(".bench"), pixel.x, pixel.y)
  tab.finger_up()
  tick_arm(tab, :second, 4)
  show(tab, :first, 2)
  expect gray_limbs(tab, ".first").size == 7 and gray_limbs(tab, ".second").size == 3
  tab.click(css(".second button", text: "Clear ticks"))
  expect gray_counts(tab) == [0, 7, 0]
}

test "ticks land on the limbs of an animal that has drifted" {
  set_time_limit(2m)
  tab = open_blank_tab()
  tab.set_frame_rate(4)
  tab.visit("/?dive=42")
  wait(8s)
  tab.press("c")
  for tip in arm_of(tab, :second, 4).filter(line => line.size > 8) {
    click_limb(tab, :second, tip)
    expect gray_limbs(tab, ".second").has(tip)
  }

  expect gray_counts(tab) == [0, 4, 0]
}

test "ticking is free under the lamp too, and nothing is ticked once the round is over" {
  set_time_limit(2m)
  tab = open_still(1366, 768, 42)
  for key in ["l", "c"] { tab.press(key) }

  tick_arm(tab, :first, 2)
  expect gray_counts(tab) == [3, 0, 0] and worth(tab) == "2 pearls"
  for key in ["escape", "2", "3", "c"] { tab.press(key) }

  tick_arm(tab, :first, 4)
  expect tab.count(css(".ticked")) == 0 and not tab.is_visible("Clear ticks")
  for key in ["escape", "n"] { tab.press(key) }

  expect tab.texts(css(".place")) == ["Tide Pool · Round 2 of 10"] and gray_counts(tab) == [0, 0, 0]
}

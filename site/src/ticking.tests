// Ticking limbs off in the close look.
import test_tabs { css, wait }
import ./helpers/looking {
  arm_of, click_at, click_limb, close_lines, gray_counts, gray_limbs, pair, pixel_of, show,
  tick_arm,
}
import ./helpers/opening { open_game }
import ./helpers/playing {
  headline, pick, practice_in, reach_round_9_of_dive_311, set_aside, study, worth,
}
import ./helpers/saving { saved, ticks_key }
import ./helpers/tracing { Trace, far_end, traced_arms }
import ./point { Point }
import ./sides { Side }

with test_tabs

fn branches(limb: Trace, lines: [Trace]) -> List<Trace> {
  lines.filter(line => line[0] == far_end(limb))
}

// A limb and all that grows from it, going by where the lines meet.
fn growth(limb: Trace, lines: [Trace]) -> List<Trace> {
  [limb] + branches(limb, lines).flat_map(branch => growth(branch, lines))
}

fn are_same(one: [Trace], other: [Trace]) -> Bool {
  one.size == other.size and one.all(line => other.has(line))
}

test "a tap ticks a branch, one nearer the body takes it in, and one on its tip clears it all" {
  set_time_limit(2m)
  tab = open_game("/?dive=42", size: (360, 640), motion: :reduced)
  save = saved(tab)
  tab.click("Look closer")
  arm = arm_of(tab, :second, 4)
  [tip, branch] =
    branches(arm[0], arm).sorted_by(limb => growth(limb, arm).size) else panic("no fork")
  click_limb(tab, :second, branch)
  expect gray_counts(tab) == [0, 5, 0] and are_same(gray_limbs(tab, ".second"), growth(branch, arm))
  click_limb(tab, :second, arm[0])
  expect gray_counts(tab) == [0, 7, 0] and gray_limbs(tab, ".second") == arm
  expect gray_limbs(tab, ".first") == []
  click_at(tab, Point { x: 3.0, y: 636.0 })
  expect gray_counts(tab) == [0, 7, 0] and pair(tab) == "1, 2"
  click_limb(tab, :second, tip)
  expect gray_counts(tab) == [0, 0, 0] and gray_limbs(tab, ".second") == []
  expect saved(tab) == save
}

test "every limb of the largest animals ticks just what grows from it, curled or straight" {
  set_time_limit(10m)
  tab = open_game("/?dive=311", size: (360, 640), motion: :reduced)
  reach_round_9_of_dive_311(tab)
  pick(tab, 2)
  tab.press("c")
  show(tab, :second, 2)
  side = each(Side.all)
  lines = close_lines(tab, side)
  expect lines.size == 53
  for limb in lines {
    click_limb(tab, side, limb)
    expect are_same(gray_limbs(tab, ".{side.name}"), growth(limb, lines))
    tab.click(css(".{side.name} button", text: "Clear ticks"))
  }
}

// The first animal's lowest point is in a tip, and has nothing of that animal below it.
test "a tap reaches 20 pixels on any screen, even from outside the animal's frame" {
  set_time_limit(2m)
  size = each((390, 844), (844, 390), (1366, 768))
  tab = open_game("/?dive=42", size: size, motion: :reduced)
  tab.press("c")
  lowest = close_lines(tab, :first).flat_map(line => line).max_by(point => point.y.ordered_bits())
    else panic("nothing is drawn")
  pixel = pixel_of(tab, :first, lowest)
  click_at(tab, pixel + Point { y: 25.0 })
  expect gray_counts(tab) == [0, 0, 0]
  click_at(tab, pixel + Point { y: 19.0 })
  expect gray_counts(tab) == [1, 0, 0] and gray_limbs(tab, ".first")[0].has(lowest)
}

test "a finger ticks too, and ticks follow their animal from side to side" {
  set_time_limit(2m)
  tab = open_game("/?dive=42", size: (360, 640), pointer: :touch, motion: :reduced)
  tab.press("c")
  pixel = pixel_of(tab, :first, arm_of(tab, :first, 2)[0][4])
  tab.finger_down(css(".bench"), pixel.x, pixel.y)
  tab.finger_up()
  tick_arm(tab, :second, 4)
  show(tab, :first, 2)
  expect gray_limbs(tab, ".first").size == 7 and gray_limbs(tab, ".second").size == 3
  tab.click(css(".second button", text: "Clear ticks"))
  expect gray_counts(tab) == [0, 7, 0]
}

test "ticks land on the limbs of an animal that has drifted" {
  set_time_limit(2m)
  tab = open_game("/?dive=42")
  wait(8s)
  tab.press("c")
  for tip in arm_of(tab, :second, 4).filter(line => line.size > 8) {
    click_limb(tab, :second, tip)
    expect gray_limbs(tab, ".second").has(tip)
  }

  expect gray_counts(tab) == [0, 4, 0]
}

test "ticking is free under the lamp too, and nothing is ticked once the round is over" {
  set_time_limit(2m)
  tab = open_game("/?dive=42", size: (1366, 768), motion: :reduced)
  for key in ["l", "c"] { tab.press(key) }

  tick_arm(tab, :first, 2)
  expect gray_counts(tab) == [3, 0, 0] and worth(tab) == "2 pearls"
  for key in ["escape", "2", "3", "c"] { tab.press(key) }

  tick_arm(tab, :first, 4)
  expect tab.count(css(".ticked")) == 0 and not tab.is_visible("Clear ticks")
  for key in ["escape", "n"] { tab.press(key) }

  expect tab.texts(css(".place")) == ["Tide Pool · Round 2 of 10"] and gray_counts(tab) == [0, 0, 0]
}

test "a reload keeps the ticks and closes the look, and ticks don't put a dive under way" {
  set_time_limit(2m)
  tab = open_game("/?dive=42", size: (360, 640), motion: :reduced)
  tab.click("Look closer")
  tick_arm(tab, :second, 4)
  tick_arm(tab, :first, 2)
  tab.reload()
  expect pair(tab) == "" and gray_counts(tab) == [3, 7, 0]
  tab.click("Look closer")
  tab.click(css(".first button", text: "Clear ticks"))
  tab.reload()
  expect gray_counts(tab) == [0, 7, 0]
  for dive in [43, 42] {
    tab.visit("/?dive={dive}")
    expect not tab.is_visible("Keep mine") and gray_counts(tab) == [0, 0, 0]
  }
}

test "ticks outlast practice and a miss, and unreadable ones take nothing with them" {
  set_time_limit(3m)
  tab = open_game("/?dive=42", size: (360, 640), motion: :reduced)
  tab.click("Set aside number 3")
  tab.press("c")
  tick_arm(tab, :second, 4)
  ticked = gray_limbs(tab, ".second")
  ticks = tab.stored(:local, ticks_key) else panic("no ticks were saved")
  tab.press("escape")
  practice_in(tab, :tide_pool)
  expect gray_counts(tab) == [0, 0, 0]
  tab.press("c")
  click_limb(tab, :first, close_lines(tab, :first)[0])
  tab.click(css(".second button", text: "Clear ticks"))
  expect gray_counts(tab)[0] > 0 and tab.stored(:local, ticks_key) == ticks
  tab.reload()
  expect gray_counts(tab) == [0, 7, 0] and gray_limbs(tab, ".animal:nth-child(2)") == ticked
  pick(tab, 2)
  straight = gray_limbs(tab, ".animal:nth-child(2)")
  expect straight != ticked and traced_arms(straight) == traced_arms(ticked)
  expect gray_counts(tab) == [0, 7, 0] and worth(tab) == "2 pearls"
  for unreadable in ["", ticks[..9], ticks.replace("420", "true")] {
    tab.store(:local, ticks_key, unreadable)
    tab.reload()
    expect gray_counts(tab) == [0, 0, 0] and worth(tab) == "2 pearls"
    expect set_aside(tab) == ["3"]
  }

  tab.press("c")
  tick_arm(tab, :first, 2)
  tab.reload()
  expect gray_counts(tab) == [3, 0, 0]
}

test "a lost round's ticks are gone from its look, and from the next round" {
  set_time_limit(3m)
  tab = open_game("/?dive=311", size: (1366, 768), motion: :reduced)
  reach_round_9_of_dive_311(tab)
  tab.press("c")
  tick_arm(tab, :first, 11)
  expect gray_counts(tab) == [21, 0, 0, 0, 0]
  for key in ["escape", "1", "2", "c"] { tab.press(key) }

  ticks = tab.stored(:local, ticks_key)
  tick_arm(tab, :second, 11)
  expect pair(tab) == "1, 4" and tab.count(css(".ticked")) == 0
  expect tab.stored(:local, ticks_key) == ticks
  for key in ["escape", "n"] { tab.press(key) }

  tab.reload()
  expect tab.texts(css(".place")) == ["The Abyss · Round 10 of 10"]
    and tab.count(css(".ticked")) == 0
}

test "two tabs share their ticks, and neither loses one that it hadn't heard of" {
  set_time_limit(2m)
  tab = open_game("/?dive=42", size: (360, 640), motion: :reduced)
  other = open_game("/?dive=42", size: (360, 640), motion: :reduced)
  for one in [tab, other] { one.press("c") }

  tick_arm(other, :second, 4)
  expect gray_counts(tab) == [0, 7, 0]
  unheard = other.stored(:local, ticks_key)
  tab.click(css(".second button", text: "Clear ticks"))
  expect gray_counts(other) == [0, 0, 0]
  tab.store(:local, ticks_key, unheard, is_heard: false)
  tick_arm(tab, :first, 2)
  expect gray_counts(tab) == [3, 7, 0] and gray_counts(other) == [3, 7, 0]
}

test "ticks still work in a browser that can't save them" {
  set_time_limit(2m)
  tab = open_game("/?dive=42", size: (1366, 768), motion: :reduced)
  tab.set_storage_full(true)
  tab.press("c")
  tick_arm(tab, :second, 4)
  tick_arm(tab, :first, 2)
  expect gray_counts(tab) == [3, 7, 0] and tab.has_text(css("body"), "couldn't be saved")
}

test "practice has its own ticks and marks, which go with its round and leave the dive's alone" {
  set_time_limit(3m)
  tab = open_game("/?dive=42", size: (1366, 768), motion: :reduced)
  tab.press("c")
  tick_arm(tab, :second, 4)
  tab.press("escape")
  tab.click("Set aside number 3")

  practice_in(tab, :tide_pool)
  tab.press("c")
  for side in Side.all { click_limb(tab, side, close_lines(tab, side)[0]) }

  ticked = gray_limbs(tab, ".first")
  expect ticked != [] and gray_limbs(tab, ".second") != []
  tab.click(css(".second button", text: "Clear ticks"))
  click_at(tab, Point { x: 683.0, y: 765.0 })
  expect pair(tab) == "1, 2" and gray_limbs(tab, ".first") == ticked
  expect gray_limbs(tab, ".second") == []
  tab.click("Back to the tank")
  expect worth(tab) == "3 pearls" and tab.is_enabled("Lamp (1 pearl)")

  for target in ["Set aside number 2", "Lamp (1 pearl)"] { tab.click(target) }

  pick(tab, study(tab).stranger)
  expect headline(tab) == "Found it! You win 2 pearls."
  tab.click("Another")
  expect worth(tab) == "3 pearls" and tab.count(css(".ticked, .shaded, .set-aside")) == 0

  tab.click("Back to the dive")
  expect gray_counts(tab) == [0, 7, 0] and set_aside(tab) == ["3"]
  expect tab.texts(css(".score")) == ["0 pearls"]
}

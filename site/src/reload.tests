// What a reload keeps.
import random
import test_tabs { BrowserTab, css, wait }
import ./helpers/opening { open_game }
import ./helpers/playing { drawn_lines, pick, practice_in }
import ./helpers/tracing { traced_arms }

with test_tabs

fn set_aside(tab: BrowserTab) -> List<Text> { tab.texts(css(".set-aside b")) }

fn is_water_moving(tab: BrowserTab) -> Bool {
  at_first = drawn_lines(tab, 1)
  wait(1s)
  drawn_lines(tab, 1) != at_first
}

fn patterns(tab: BrowserTab) -> List<List<Text>> {
  List.filled_by(tab.count(css(".animal")), i => traced_arms(drawn_lines(tab, i + 1)))
}

fn everything_saved(tab: BrowserTab) -> List<(Text, Text?)> {
  tab.stored_keys(:local).map(key => (Text(key), tab.stored(:local, key)))
}

test "a reload keeps the round's marks and the still water, and the next round has no marks" {
  tab = open_game("/?dive=42")
  tab.click("Set aside number 2")
  tab.click("Still the water")
  tab.reload()
  expect set_aside(tab) == ["2"] and not is_water_moving(tab)
  expect tab.attribute(css("footer .pearls"), "aria-label") == "3 pearls"
  pick(tab, 1)
  tab.click("Next round")
  tab.reload()
  expect set_aside(tab) == [] and not is_water_moving(tab)
  expect tab.texts(css(".place, .score")) == ["Tide Pool · Round 2 of 10", "3 pearls"]
}

test "a first visit's dive outlasts a reload, and a mark doesn't put it under way" {
  tab = open_game()
  dealt = patterns(tab)
  tab.reload()
  expect patterns(tab) == dealt
  tab.click("Set aside number 1")
  tab.visit("/?dive=42")
  expect not tab.is_visible("Keep mine") and patterns(tab) != dealt and set_aside(tab) == []
}

test "the dive that replaces an unreadable save outlasts a reload, and a second tab shows it too" {
  tab = open_game(before_loading: it => it.store(:local, "odd-basket-star", "squid"))
  dealt = patterns(tab)
  tab.reload()
  expect patterns(tab) == dealt and patterns(open_game()) == dealt
  expect tab.stored(:local, "odd-basket-star.unread") == "squid"
}

test "two first visitors are dealt different dives" {
  (mine, yours) = (open_game(), open_game(browser: "friend"))
  expect patterns(mine) != patterns(yours)
}

test "the wish for reduced motion decides about the water until the player has chosen" {
  set_time_limit(2m)
  tab = open_game(motion: :reduced)
  expect not is_water_moving(tab)
  tab.reload()
  expect not is_water_moving(tab)

  // Nothing has been chosen yet, so a change of the wish still counts.
  tab.set_reduced_motion(false)
  tab.reload()
  expect is_water_moving(tab)
  tab.set_reduced_motion(true)
  tab.reload()
  tab.press("s")
  tab.reload()
  expect is_water_moving(tab)
}

test "a choice of water that can't be read is forgotten, and the dive is kept" {
  tab = open_game("/?dive=42")
  for key in ["1", "n", "2", "s"] { tab.press(key) }

  save = tab.stored(:local, "odd-basket-star")
  expect tab.stored(:local, "odd-basket-star-still") == "true"
  tab.store(:local, "odd-basket-star-still", each("", "tru", "7"))
  tab.reload()
  expect is_water_moving(tab) and tab.stored(:local, "odd-basket-star") == save
  expect tab.texts(css(".place, .score")) == ["Tide Pool · Round 2 of 10", "3 pearls"]
  tab.press("s")
  tab.reload()
  expect not is_water_moving(tab)
}

test "marks that can't be read are forgotten, and the dive is kept" {
  tab = open_game("/?dive=42")
  for key in ["1", "n", "2"] { tab.press(key) }

  tab.click("Set aside number 1")
  save = tab.stored(:local, "odd-basket-star")
  marks = tab.stored(:local, "odd-basket-star-marks") else panic("no marks were saved")
  tab.store(:local, "odd-basket-star-marks", each("", marks[..9], marks.replace("421", "true")))
  tab.reload()
  expect set_aside(tab) == [] and tab.stored(:local, "odd-basket-star") == save
  expect tab.texts(css(".place, .score")) == ["Tide Pool · Round 2 of 10", "3 pearls"]
  tab.click("Set aside number 3")
  tab.reload()
  expect set_aside(tab) == ["3"]
}

test "practice's marks aren't saved" {
  tab = open_game("/?dive=42")
  practice_in(tab, :tide_pool)
  before = everything_saved(tab)
  tab.click("Set aside number 1")
  expect set_aside(tab) == ["1"] and everything_saved(tab) == before
}

test "two tabs share their marks" {
  (first, second) = (open_game(), open_game())
  first.click("Set aside number 1")
  second.click("Set aside number 3")
  expect set_aside(first) == ["1", "3"] and set_aside(second) == ["1", "3"]
}

test "a tab that has fallen behind doesn't disturb the marks of a round that it hasn't shown" {
  tab = open_game("/?dive=42")
  ahead = open_game("/?dive={each(42, 43)}", browser: "other")
  for key in ["1", "2", "n"] { ahead.press(key) }

  ahead.click("Set aside number 2")
  for (key, text) in everything_saved(ahead) { tab.store(:local, key, text, is_heard: false) }

  tab.click("Set aside number 1")
  tab.reload()
  expect tab.texts(css(".place")) == ["Tide Pool · Round 2 of 10"] and set_aside(tab) == ["2"]
}

test "marks and the pause still work in a browser that can't save them" {
  tab = open_game("/?dive=42", before_loading: it => it.set_storage_full(true))
  for target in ["Set aside number 1", "Set aside number 3", "Still the water"] {
    tab.click(target)
  }

  expect set_aside(tab) == ["1", "3"] and not is_water_moving(tab)
  expect tab.has_text(css("body"), "couldn't be saved")
}

type Step =
  | mark(Int)
  | choose(Int)
  | light_lamp
  | move_on
  | toggle_water
  | mark_in_practice(Int)
  | follow_link(Int, is_accepted: Bool)

const every_step: List<Step> = [
  :mark(1), :mark(2), :mark(3), :choose(1), :choose(2), :choose(3), :light_lamp, :move_on,
  :toggle_water, :mark_in_practice(2), :follow_link(42, true), :follow_link(43, true),
  :follow_link(42, false), :follow_link(43, false),
]

// What the player has asked for so far. A first visit's dive has no link.
data Wishes { marks: Set<Int> = Set(), is_still: Bool = false, link: Int? = none }

fn can_mark(tab: BrowserTab, number: Int) -> Bool { tab.is_visible("Set aside number {number}") }

fn take_step(tab: BrowserTab, step: Step, edit wishes: Wishes) {
  match step {
    :mark(number) => if can_mark(tab, number) {
      tab.click("Set aside number {number}")
      if wishes.marks.has(number) {
        _ = wishes.marks.swap_remove(number)
      } else {
        wishes.marks.add(number)
      }
    }
    :choose(number) => tab.press("{number}")
    :light_lamp => tab.press("l")
    :move_on => {
      if tab.is_visible(css("footer .primary")) { wishes.marks = Set() }
      tab.press("n")
    }
    :toggle_water => {
      tab.press("s")
      wishes.is_still = not wishes.is_still
    }
    :mark_in_practice(number) => {
      practice_in(tab, :tide_pool)
      tab.click("Set aside number {number}")
      expect set_aside(tab) == ["{number}"]
      tab.click("Back to the dive")
    }
    :follow_link(number, is_accepted) => {
      tab.visit("/?dive={number}")
      is_asked = tab.is_visible("Keep mine")
      if is_asked {
        tab.click(if is_accepted { "Start it" } else { "Keep mine" })
      }

      if wishes.link != some(number) and (is_accepted or not is_asked) {
        wishes = Wishes { is_still: wishes.is_still, link: number }
      }
    }
  }
}

fn check_reloads(steps: [Step]) {
  tab = open_game()
  var wishes = Wishes {}
  for step in steps {
    take_step(tab, step, edit wishes)
    before = (tab.screen(), patterns(tab))
    tab.reload()
    expect (tab.screen(), patterns(tab)) == before
    marked = [1, 2, 3].filter(number => wishes.marks.has(number) and can_mark(tab, number))
    expect set_aside(tab) == marked.map(number => "{number}")
    expect tab.is_visible(css(".still")) == wishes.is_still
  }
}

test "whatever the player has done, a reload shows the same page" {
  set_time_limit(5m)
  var rng = random.new(each(1..=4)), steps = copy every_step
  rng.shuffle(edit steps)
  check_reloads(steps)
}

test "marks last just as long as their round, even if its dive is begun again" {
  set_time_limit(5m)
  rest: List<Step> = each(
    [:mark(3), :mark(2), :mark_in_practice(1), :follow_link(42, true)],
    [:follow_link(43, true), :follow_link(42, true)],
    [
      :light_lamp, :follow_link(43, false), :follow_link(43, true), :light_lamp,
      :follow_link(42, true),
    ],
    [:choose(3), :choose(1), :move_on, :mark(1), :toggle_water, :toggle_water],
  )

  check_reloads([Step.follow_link(42, true), :mark(2)] + rest)
}

// What a reload keeps.
import random
import test_tabs { BrowserTab, css, wait }
import ./helpers/opening { open_game }
import ./helpers/playing { drawn_lines, pick, practice_in, set_aside }
import ./helpers/saving { marks_key, save_key, saved, unread_save_key, water_key }
import ./helpers/stepping { Step, can_mark, take_step }
import ./helpers/tracing { traced_arms }

with test_tabs

fn is_water_moving(tab: BrowserTab) -> Bool {
  at_first = drawn_lines(tab, 1)
  wait(1s)
  drawn_lines(tab, 1) != at_first
}

fn patterns(tab: BrowserTab) -> List<List<Text>> {
  List.filled_by(tab.count(css(".animal")), i => traced_arms(drawn_lines(tab, i + 1)))
}

fn everything_saved(tab: BrowserTab) -> List<(Text, Text?)> {
  tab.stored_keys(:local).map(key => (Text(key), tab.stored(:local, key)))
}

test "a reload keeps the round's marks and the still water, and the next round has no marks" {
  tab = open_game("/?dive=42")
  tab.click("Set aside number 2")
  tab.click("Still the water")
  tab.reload()
  expect set_aside(tab) == ["2"] and not is_water_moving(tab)
  expect tab.attribute(css("footer .pearls"), "aria-label") == "3 pearls"
  pick(tab, 1)
  tab.click("Next round")
  tab.reload()
  expect set_aside(tab) == [] and not is_water_moving(tab)
  expect tab.texts(css(".place, .score")) == ["Tide Pool · Round 2 of 10", "3 pearls"]
}

test "a first visit's dive outlasts a reload, and a mark doesn't put it under way" {
  tab = open_game()
  dealt = patterns(tab)
  tab.reload()
  expect patterns(tab) == dealt
  tab.click("Set aside number 1")
  tab.visit("/?dive=42")
  expect not tab.is_visible("Keep mine") and patterns(tab) != dealt and set_aside(tab) == []
}

test "the dive that replaces an unreadable save outlasts a reload, and a second tab shows it too" {
  tab = open_game(before_loading: it => it.store(:local, save_key, "squid"))
  dealt = patterns(tab)
  tab.reload()
  expect patterns(tab) == dealt and patterns(open_game()) == dealt
  expect tab.stored(:local, unread_save_key) == "squid"
}

test "two first visitors are dealt different dives" {
  (mine, yours) = (open_game(), open_game(browser: "friend"))
  expect patterns(mine) != patterns(yours)
}

test "the wish for reduced motion decides about the water until the player has chosen" {
  set_time_limit(2m)
  tab = open_game(motion: :reduced)
  expect not is_water_moving(tab)
  tab.reload()
  expect not is_water_moving(tab)

  // Nothing has been chosen yet, so a change of the wish still counts.
  tab.set_reduced_motion(false)
  tab.reload()
  expect is_water_moving(tab)
  tab.set_reduced_motion(true)
  tab.reload()
  tab.press("s")
  tab.reload()
  expect is_water_moving(tab)
}

test "a choice of water that can't be read is forgotten, and the dive is kept" {
  tab = open_game("/?dive=42")
  for key in ["1", "n", "2", "s"] { tab.press(key) }

  save = saved(tab)
  expect tab.stored(:local, water_key) == "true"
  tab.store(:local, water_key, each("", "tru", "7"))
  tab.reload()
  expect is_water_moving(tab) and saved(tab) == save
  expect tab.texts(css(".place, .score")) == ["Tide Pool · Round 2 of 10", "3 pearls"]
  tab.press("s")
  tab.reload()
  expect not is_water_moving(tab)
}

test "marks that can't be read are forgotten, and the dive is kept" {
  tab = open_game("/?dive=42")
  for key in ["1", "n", "2"] { tab.press(key) }

  tab.click("Set aside number 1")
  save = saved(tab)
  marks = tab.stored(:local, marks_key) else panic("no marks were saved")
  tab.store(:local, marks_key, each("", marks[..9], marks.replace("421", "true")))
  tab.reload()
  expect set_aside(tab) == [] and saved(tab) == save
  expect tab.texts(css(".place, .score")) == ["Tide Pool · Round 2 of 10", "3 pearls"]
  tab.click("Set aside number 3")
  tab.reload()
  expect set_aside(tab) == ["3"]
}

test "practice's marks aren't saved" {
  tab = open_game("/?dive=42")
  practice_in(tab, :tide_pool)
  before = everything_saved(tab)
  tab.click("Set aside number 1")
  expect set_aside(tab) == ["1"] and everything_saved(tab) == before
}

test "two tabs share their marks" {
  (first, second) = (open_game(), open_game())
  first.click("Set aside number 1")
  second.click("Set aside number 3")
  expect set_aside(first) == ["1", "3"] and set_aside(second) == ["1", "3"]
}

test "a tab that has fallen behind doesn't disturb the marks of a round that it hasn't shown" {
  tab = open_game("/?dive=42")
  ahead = open_game("/?dive={each(42, 43)}", browser: "other")
  for key in ["1", "2", "n"] { ahead.press(key) }

  ahead.click("Set aside number 2")
  for (key, text) in everything_saved(ahead) { tab.store(:local, key, text, is_heard: false) }

  tab.click("Set aside number 1")
  tab.reload()
  expect tab.texts(css(".place")) == ["Tide Pool · Round 2 of 10"] and set_aside(tab) == ["2"]
}

test "marks and the pause still work in a browser that can't save them" {
  tab = open_game("/?dive=42", before_loading: it => it.set_storage_full(true))
  for target in ["Set aside number 1", "Set aside number 3", "Still the water"] {
    tab.click(target)
  }

  expect set_aside(tab) == ["1", "3"] and not is_water_moving(tab)
  expect tab.has_text(css("body"), "couldn't be saved")
}

const every_step: List<Step> = [
  :mark(1), :mark(2), :mark(3), :choose(1), :choose(2), :choose(3), :light_lamp, :move_on,
  :toggle_water, :mark_in_practice(2), :follow_link(42, true), :follow_link(43, true),
  :follow_link(42, false), :follow_link(43, false),
]

// What the player has asked for so far. A first visit's dive has no link.
data Wishes { marks: Set<Int> = Set(), is_still: Bool = false, link: Int? = none }

fn Wishes.note(edit self, step: Step) {
  match step {
    :mark(number) => if @marks.has(number) {
      _ = @marks.swap_remove(number)
    } else {
      @marks.add(number)
    }
    :move_on => @marks = Set()
    :toggle_water => @is_still = not @is_still
    :follow_link(number, _) => if @link != some(number) {
      self = Wishes { is_still: @is_still, link: number }
    }
    :choose(_) | :light_lamp | :mark_in_practice(_) => {}
  }
}

fn check_reloads(steps: [Step]) {
  tab = open_game()
  var wishes = Wishes {}
  for step in steps {
    if take_step(tab, step) { wishes.note(step) }
    before = (tab.screen(), patterns(tab))
    tab.reload()
    expect (tab.screen(), patterns(tab)) == before
    marked = [1, 2, 3].filter(number => wishes.marks.has(number) and can_mark(tab, number))
    expect set_aside(tab) == marked.map(number => "{number}")
    expect tab.is_visible(css(".still")) == wishes.is_still
  }
}

test "whatever the player has done, a reload shows the same page" {
  set_time_limit(5m)
  var rng = random.new(each(1..=4)), steps = copy every_step
  rng.shuffle(edit steps)
  check_reloads(steps)
}

test "marks last just as long as their round, even if its dive is begun again" {
  set_time_limit(5m)
  rest: List<Step> = each(
    [:mark(3), :mark(2), :mark_in_practice(1), :follow_link(42, true)],
    [:follow_link(43, true), :follow_link(42, true)],
    [
      :light_lamp, :follow_link(43, false), :follow_link(43, true), :light_lamp,
      :follow_link(42, true),
    ],
    [:choose(3), :choose(1), :move_on, :mark(1), :toggle_water, :toggle_water],
  )

  check_reloads([Step.follow_link(42, true), :mark(2)] + rest)
}

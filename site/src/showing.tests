// A round that's taken back to an earlier stage. test/going_back.py comes to one by the browser's
// Back.
import test_tabs { BrowserTab, css, wait }
import ./helpers/looking { close_lines, pair, show }
import ./helpers/opening { open_game }
import ./helpers/playing { drawn_lines, is_straight, pick, worth }
import ./helpers/saving { save_key, saved }

with test_tabs

fn straight_animals(tab: BrowserTab) -> List<Int> {
  [1, 2, 3].filter(number => is_straight(tab, number))
}

test "when the save is erased, the round that was won starts again with its animals curled" {
  tab = open_game("/?dive=1")
  pick(tab, 3)
  wait(3s)
  tab.store(:local, save_key, none)
  expect worth(tab) == "3 pearls" and straight_animals(tab) == []
  pick(tab, 3)
  wait(3s)
  expect straight_animals(tab) == [1, 2, 3] and tab.texts(css(".score")) == ["3 pearls"]
}

// Every way that the picks of dive 42's first round can stand. Its stranger is number 1.
const pick_histories: List<List<Int>> = [[], [2], [3], [1], [2, 1], [3, 1], [2, 3], [3, 2]]

fn save_after(picks: [Int]) -> Text? {
  other = open_game("/?dive=42", browser: "after {picks.map(number => "{number}").join("")}")
  for number in picks { pick(other, number) }

  save = saved(other)
  other.close()
  save
}

test "a round shows only what its own picks reveal, whatever the page showed of it before" {
  set_time_limit(5m)
  saves = pick_histories.map(picks => save_after(picks))
  before = each(0..pick_histories.size)
  tab = open_game("/?dive=42")
  for after, picks in pick_histories {
    if picks.has(1) or picks.size == 2 { continue }
    tab.store(:local, save_key, saves[before])
    wait(3s)
    tab.press("c")
    tab.store(:local, save_key, saves[after])
    expect straight_animals(tab).all(number => picks.has(number)) and tab.count(css(".paired")) == 0

    // A look that opened after the round had its stranger on the second side.
    expect (pair(tab) != "") == (before == 0 or before == after)
    if pair(tab) != "" { tab.press("escape") }
    wait(3s)
    expect straight_animals(tab) == picks
    tab.press("c")
    for number in 1..=3 {
      show(tab, :first, number)
      expect close_lines(tab, :first) == drawn_lines(tab, number)
    }

    tab.press("escape")
  }
}

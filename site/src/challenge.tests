import test_tabs { BrowserTab, css }
import ./helpers/opening { open_game }
import ./helpers/playing { drawn_lines, pick, study }
import ./helpers/recorded { RecordedRound, dive_42 }
import ./helpers/saving { saved }
import ./helpers/spelling { spellings }
import ./helpers/tracing { traced_arms }
import ./round { puzzle_for }

with test_tabs

fn saved_dive(tab: BrowserTab) -> Text { saved(tab) else "" }

test "a link gives two people the same dive" {
  (mine, yours) = (open_game("/?dive=42"), open_game("/?dive=42", browser: "friend"))
  expect saved_dive(mine).contains(`"number":42,`) and saved_dive(mine) == saved_dive(yours)
  stranger = spellings(puzzle_for(:tide_pool, 420).arms(:stranger))
  expect traced_arms(drawn_lines(yours, study(mine).stranger)) == stranger
}

test "on a first visit, a link wins over the dive that's dealt, even a link to dive 0" {
  number = each(0, 1, 99_999)
  expect saved_dive(open_game("/?dive={number}")).contains("\"number\":{number},")
}

test "a link that was shared long ago still draws the same ten puzzles" {
  set_time_limit(2m)
  tab = open_game("/?dive=42")
  for i, recorded in dive_42 {
    lineup = study(tab)
    expect recorded == RecordedRound {
      stranger: lineup.stranger,
      companion_arms: traced_arms(drawn_lines(tab, lineup.companions[0])).join(" "),
      stranger_arms: traced_arms(drawn_lines(tab, lineup.stranger)).join(" "),
    }

    pick(tab, recorded.stranger)
    tab.click(if i == 9 { "Surface" } else if i % 2 == 0 { "Next round" } else { "Dive deeper" })
  }

  expect tab.is_visible("30 of 30 pearls") and tab.is_visible("Keeper of the Gorgon's Head")
}

test "a link asks before it replaces a dive that's under way, and asks only once" {
  (answer, score) = each(("Keep mine", "3 pearls"), ("Start it", "0 pearls"))
  tab = open_game()
  pick(tab, study(tab).stranger)
  tab.visit("/?dive=42")
  tab.click(answer)
  tab.reload()
  expect not tab.is_visible(answer) and tab.texts(css(".score")) == [score]
}

test "a link asks even if the only move so far was a miss or the lamp, and Escape means no" {
  tab = open_game("/?dive=42")
  tab.press(each("2", "l"))
  save = saved_dive(tab)
  tab.visit("/?dive=43")
  expect tab.is_visible("Keep mine")
  tab.press("escape")
  expect not tab.is_visible("Keep mine") and saved_dive(tab) == save
}

test "a link to no dive, or to the one in hand, changes nothing" {
  tab = open_game("/?dive=42")
  pick(tab, study(tab).stranger)
  tab.visit("/?dive={each("42", "-1", "100000", "squid", "")}")
  expect not tab.is_visible("Keep mine") and tab.texts(css(".score")) == ["3 pearls"]
}

test "a link's number may have a leading zero, or come with other parts of an address" {
  link = each("/?dive=042", "/?from=ann&dive=42#top")
  expect saved_dive(open_game(link)).contains(`"number":42,`)
}

test "a link that has picked up a sentence's full stop is ignored" {
  tab = open_game("/?dive=20")
  pick(tab, 2)
  tab.visit("/?dive=42.")
  expect not tab.is_visible("Keep mine") and tab.texts(css(".score")) == ["3 pearls"]
  expect saved_dive(tab).contains(`"number":20,`)
}

import test_tabs { BrowserTab, css }
import ./helpers/looking { pair }
import ./helpers/opening { open_game }
import ./helpers/playing { headline, pick, study }
import ./helpers/saving { marks_key, save_key, saved }

with test_tabs

fn score(tab: BrowserTab) -> Text { tab.texts(css(".score")).join("") }
fn place(tab: BrowserTab) -> Text { tab.texts(css(".place")).join("") }

fn play_round(tab: BrowserTab, misses: Int) {
  lineup = study(tab)
  for number in lineup.companions[..misses] { pick(tab, number) }

  if misses < 2 { pick(tab, lineup.stranger) }
  tab.click(css("footer .primary"))
}

test "a whole dive goes through the tanks, adds up its pearls and keeps the best score" {
  set_time_limit(2m)
  tab = open_game("/?dive=7")
  titles = ["Tide Pool", "Kelp Forest", "Twilight Reef", "Midnight Slope", "The Abyss"]
  for i, misses in [0, 1, 2, 0, 0, 0, 1, 2, 0, 1] {
    expect place(tab) == "{titles[i / 2]} · Round {i + 1} of 10"
    expect score(tab) == "{[0, 3, 5, 5, 8, 11, 14, 16, 16, 19][i]} pearls"
    play_round(tab, misses)
  }

  expect tab.is_visible("21 of 30 pearls") and tab.is_visible("Reef naturalist")
  expect tab.is_visible("You found 8 of 10 strangers. Your best dive won 21 pearls.")
  expect [1, 2, 3, 4, 5].map(row => Int(tab.count(css("li:nth-child({row}) .lost"))))
    == [1, 3, 0, 4, 1]
  expect tab.count(css(".step.won")) == 8 and tab.count(css(".step.missed")) == 2
  tab.click("Challenge a friend")
  copied = tab.copied() else panic("nothing was copied")
  expect copied.starts_with("I won 21 of 30 pearls") and copied.ends_with("/?dive=7")

  tab.click("Dive again")
  expect place(tab) == "Tide Pool · Round 1 of 10" and score(tab) == "0 pearls"
  for _ in 0..10 { play_round(tab, 2) }

  expect tab.is_visible("You found 0 of 10 strangers. Your best dive won 21 pearls.")
}

test "a reload keeps the round, and doesn't forgive a miss" {
  tab = open_game()
  play_round(tab, 0)
  lineup = study(tab)
  pick(tab, lineup.companions[0])
  tab.reload()
  expect study(tab) == lineup and place(tab) == "Tide Pool · Round 2 of 10"
  pick(tab, lineup.stranger)
  expect score(tab) == "5 pearls"
}

test "two tabs play the same dive" {
  (first, second) = (open_game(), open_game())
  pick(first, study(first).companions[0])
  expect study(second) == study(first)
  play_round(second, 0)
  play_round(first, 0)
  expect score(first) == "5 pearls" and place(second) == "Kelp Forest · Round 3 of 10"
}

test "a save that can't be read gives a fresh dive" {
  tab = open_game()
  play_round(tab, 0)
  save = saved(tab) else panic("nothing was saved")
  tab.store(:local, save_key, save.replace(`"stranger":`, `"stranger":9`))
  tab.reload()
  pick(tab, study(tab).stranger)
  expect headline(tab) == "Found it! You win 3 pearls." and score(tab) == "3 pearls"
}

// Gives a tab the save that was made elsewhere, without telling it, as if it had been frozen.
fn leave_behind(tab: BrowserTab, ahead: BrowserTab) {
  tab.store(:local, save_key, saved(ahead), is_heard: false)
}

test "a tab that has fallen behind doesn't pick in a round that it hasn't shown" {
  (tab, ahead) = (open_game("/?dive=42"), open_game("/?dive=42", browser: "other"))
  play_round(ahead, 0)
  leave_behind(tab, ahead)
  pick(tab, study(tab).stranger)
  expect place(tab) == "Tide Pool · Round 2 of 10"
  expect headline(tab) == "Which one branches differently?"
}

test "an old summary doesn't replace a dive that has since begun" {
  set_time_limit(2m)
  (tab, ahead) = (open_game("/?dive=42"), open_game("/?dive=7", browser: "other"))
  for _ in 0..10 { play_round(tab, 0) }

  play_round(ahead, 0)
  ahead.click("Set aside number 2")
  leave_behind(tab, ahead)
  tab.store(:local, marks_key, ahead.stored(:local, marks_key))
  tab.click("Dive again")
  expect place(tab) == "Tide Pool · Round 2 of 10" and saved(tab) == saved(ahead)
  expect tab.texts(css(".set-aside b")) == ["2"]
}

test "no key in a tab that has fallen behind changes a round that it hasn't shown" {
  set_time_limit(2m)
  (behind, further) = each(("", "1n"), ("1", "1n3"), ("", "l1n2"))
  (tab, ahead) = (open_game("/?dive=42"), open_game("/?dive={each(42, 43)}", browser: "other"))
  for key in behind.chars { tab.press("{key}") }

  for key in further.chars { ahead.press("{key}") }

  leave_behind(tab, ahead)
  tab.press(each("1", "3", "l", "n"))
  expect saved(tab) == saved(ahead)
}

test "a dive goes on in a browser that can't save it, and the page says so" {
  tab = open_game("/?dive=42")
  tab.set_storage_full(true)
  for _ in 0..2 { play_round(tab, 0) }

  expect score(tab) == "6 pearls" and place(tab) == "Kelp Forest · Round 3 of 10"
  expect tab.has_text(css("body"), "couldn't be saved")
}

test "the summary ignores the keys that play, outlasts practice, and gives way to a link" {
  set_time_limit(2m)
  tab = open_game("/?dive=42", size: (1366, 768), motion: :reduced)
  for _ in 0..10 { play_round(tab, 0) }

  summary = (tab.screen(), saved(tab))
  expect tab.is_visible("30 of 30 pearls")
  for key in ["1", "l", "c", "n"] {
    tab.press(key)
    expect (tab.screen(), saved(tab)) == summary
  }

  playing.practice_in(tab, :kelp_forest)
  expect tab.count(css(".animal")) == 4 and pair(tab) == ""
  tab.click("Back to the dive")
  expect (tab.screen(), saved(tab)) == summary

  tab.visit("/?dive=20")
  expect not tab.is_visible("Keep mine")
  expect place(tab) == "Tide Pool · Round 1 of 10" and score(tab) == "0 pearls"
  expect saved(tab) is some(save) and save.ends_with(`"best":30}`)
}

// Saves that are written out by hand, as the first release wrote them. They're all of dive 42.
import test_tabs { BrowserTab, css }
import ./helpers/opening { open_game }
import ./helpers/playing { headline, study }
import ./helpers/recorded { dive_42 }
import ./helpers/saving { save_key, saved, unread_save_key }

with test_tabs

const unplayed = `"misses":[],"is_won":false,"is_lamp_lit":false`
const won = `"misses":[],"is_won":true,"is_lamp_lit":false`
const lost = `"misses":[0,1],"is_won":false,"is_lamp_lit":true`

// A save with one round for each outcome, of which the last is the current one.
fn save_of(outcomes: [Text], has_surfaced: Bool = false, best: Int = 0) -> Text {
  tanks = ["tide_pool", "kelp_forest", "twilight_reef", "midnight_slope", "abyss"]
  rounds = List.filled_by(outcomes.size, i => {
    stranger = dive_42[i].stranger - 1
    "\{\"tank\":\"{tanks[i / 2]}\",\"seed\":{420 + i},\"stranger\":{stranger},{outcomes[i]}\}"
  })

  (earlier, current) = (rounds[..rounds.size - 1].join(","), rounds[rounds.size - 1])
  dive = "\"number\":42,\"earlier\":[{earlier}],\"current\":{current}"
  "\{\"dive\":\{{dive},\"has_surfaced\":{has_surfaced}\},\"best\":{best}\}"
}

fn with_misses(misses: Str) -> Text { save_of([won, unplayed.replace("[]", misses)]) }

fn wins(count: Size) -> List<Text> { List.filled(count, Text(won)) }

fn open_save(save: Str) -> BrowserTab {
  tab = open_game()
  tab.store(:local, save_key, save)
  tab.reload()
  tab
}

test "a save that play could produce goes on where it left off" {
  (save, place, score, shown) = each(
    (with_misses("[1]"), "Tide Pool · Round 2 of 10", 3, "Number 2 is a companion. One more try."),
    (save_of([won, lost]), "Tide Pool · Round 2 of 10", 3, "The stranger was number 3."),
    (save_of([won, lost, won], best: 30), "Kelp Forest · Round 3 of 10", 6, "Next round"),
    (save_of(wins(10)), "The Abyss · Round 10 of 10", 30, "Surface"),
    (save_of(wins(10), has_surfaced: true, best: 30), "Back at the surface", 30, "Dive again"),
  )

  tab = open_save(save)
  expect tab.texts(css(".place, .score")) == [place, "{score} pearls"] and tab.is_visible(shown)
}

test "a save that no play could produce gives a fresh dive" {
  set_time_limit(2m)
  in_round_two = save_of([won, unplayed])
  save = each(
    with_misses("[77]"),
    with_misses("[3]"),
    with_misses("[-1]"),
    with_misses("[1,1]"),
    with_misses("[2]"),
    in_round_two.replace(`"stranger":2`, `"stranger":1`),
    in_round_two.replace(`"stranger":0`, `"stranger":1`),
    in_round_two.replace(`"seed":421,"stranger":2`, `"seed":420,"stranger":0`),
    in_round_two.replace(`"seed":420,"stranger":0`, `"seed":421,"stranger":2`),
    in_round_two.replace(`"tide_pool","seed":420`, `"kelp_forest","seed":420`),
    in_round_two.replace(`"number":42`, `"number":43`),
    save_of([unplayed, unplayed]),
    save_of([won, unplayed], has_surfaced: true, best: 30),
    save_of([won, won], has_surfaced: true, best: 30),
    save_of(wins(9) + [unplayed], has_surfaced: true, best: 30),
    save_of(wins(10), has_surfaced: true, best: 29),
    save_of([won], best: 31),
    save_of([won], best: -1),
  )

  tab = open_save(save)
  expect tab.texts(css(".place, .score")) == ["Tide Pool · Round 1 of 10", "0 pearls"]
  expect headline(tab) == "Which one branches differently?"

  // The refused text is kept beside the fresh dive, even after a move.
  tab.click("Lamp (1 pearl)")
  expect tab.stored(:local, unread_save_key) == save
}

fn finish_with_no_pearls(tab: BrowserTab) {
  for _ in 0..10 {
    for number in study(tab).companions[..2] { tab.press("{number}") }

    tab.press("n")
  }
}

test "taking up a link keeps the best score" {
  set_time_limit(2m)
  tab = open_save(save_of([won], best: 21))
  tab.visit("/?dive=43")
  tab.click("Start it")
  finish_with_no_pearls(tab)
  expect tab.is_visible("You found 0 of 10 strangers. Your best dive won 21 pearls.")
}

fn saves_best_of_21(tab: BrowserTab) -> Bool {
  save = saved(tab) else return false
  save.ends_with(`"best":21}`)
}

test "nothing short of a better dive changes the best score, from any stage of a dive" {
  set_time_limit(2m)
  poor_dive = List.filled(10, won.replace(`"is_lamp_lit":false`, `"is_lamp_lit":true`))
  tab = open_save(
    each(
      save_of([unplayed], best: 21),
      save_of(wins(9), best: 21),
      save_of(poor_dive, best: 21),
      save_of(poor_dive, has_surfaced: true, best: 21),
    )
  )

  tab.press("n")
  if tab.is_visible("Dive again") and each(true, false) { tab.click("Dive again") }
  expect saves_best_of_21(tab)
  for (number, answer) in [(43, "Keep mine"), (44, "Start it"), (45, "Keep mine")] {
    tab.visit("/?dive={number}")
    if tab.is_visible(answer) { tab.click(answer) }
    expect saves_best_of_21(tab)
    if tab.is_visible("Set aside number 1") { tab.click("Set aside number 1") }
    for key in ["s", "l"] { tab.press(key) }

    expect saves_best_of_21(tab)
  }
}

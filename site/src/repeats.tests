// The page doesn't set the same puzzle twice.
import json
import test_tabs { BrowserTab, css }
import ./dive { Dive, has_no_repeats }
import ./helpers/opening { open_game }
import ./helpers/playing { drawn_lines, drawn_patterns, headline, pick, practice_in, study, worth }
import ./helpers/saving { save_key, saved }
import ./helpers/spelling { Patterns, both_patterns }
import ./helpers/tracing { tips, traced_arms }
import ./logbook { Logbook }

with test_tabs

data Seen { patterns: Patterns, stranger: Int }

fn look(tab: BrowserTab) -> Seen {
  lineup = study(tab)
  Seen { patterns: drawn_patterns(tab, lineup), stranger: lineup.stranger }
}

// Plays by the drawings, from the first round to the surface.
fn play_dive(tab: BrowserTab, reloads: Bool = false) -> List<Seen> {
  var rounds = List<Seen>()
  for _ in 0..10 {
    seen = look(tab)
    if reloads {
      tab.reload()
      expect look(tab) == seen
    }

    pick(tab, seen.stranger)
    tab.click(css("footer .primary"))
    rounds.push(seen)
  }

  rounds
}

fn count_puzzles(rounds: [Seen]) -> Int { Set.of(rounds.map(seen => seen.patterns)).size }

fn saved_logbook(tab: BrowserTab) -> Logbook {
  text = saved(tab) else panic("nothing was saved")
  json.try_decode<Logbook>(text) else panic("the save can't be read")
}

// Plays by the rules alone, which is far quicker than drawing each round.
fn finished(take logbook: Logbook) -> Logbook {
  while not logbook.dive.has_surfaced {
    round = copy logbook.dive.current
    logbook.play(round.seed, :pick(round.stranger))
    logbook.move_on(round.seed)
  }

  logbook
}

fn rounds_of(dive: Dive) -> List<Seen> {
  dive.rounds()
    .map(round => Seen { patterns: both_patterns(round.puzzle()), stranger: round.stranger + 1 })
}

test "fifty first visits are each dealt ten different puzzles" {
  set_time_limit(3m)
  var numbers = Set<Int>()
  for visitor in 0..50 {
    tab = open_game(browser: "visitor {visitor}")
    dive = finished(saved_logbook(tab)).dive
    expect count_puzzles(rounds_of(dive)) == 10
    numbers.add(dive.number)
    tab.close()
  }

  expect numbers.size >= 48
}

test "a first visit draws the ten puzzles that it was dealt, with a reload before each" {
  set_time_limit(3m)
  tab = open_game()
  dealt = rounds_of(finished(saved_logbook(tab)).dive)
  expect play_dive(tab, reloads: true) == dealt and count_puzzles(dealt) == 10
}

test "two hundred more dives have no repeats, and are as varied as ever" {
  set_time_limit(10m)
  tab = open_game()
  var dives = List<List<Seen>>()
  var logbook = finished(saved_logbook(tab))
  for _ in 0..200 {
    tab.store(:local, save_key, json.encode(logbook))
    tab.click("Dive again")
    logbook = finished(saved_logbook(tab))
    dives.push(rounds_of(logbook.dive))
  }

  expect dives.all(rounds => count_puzzles(rounds) == 10) and Set.of(dives).size >= 190
  for number in 1..=3 {
    expect dives.count(rounds => rounds[1].stranger == number) >= 40
  }
}

test "a friend's link to a later dive has the same ten puzzles and strangers" {
  set_time_limit(3m)
  tab = open_game()
  tab.store(:local, save_key, json.encode(finished(saved_logbook(tab))))
  tab.click("Dive again")
  mine = play_dive(tab)
  tab.click("Challenge a friend")
  copied = tab.copied() else panic("nothing was copied")
  (_, some(query)) = copied.cut_last('?') else panic("there's no link")
  friend = open_game("/?{query}", browser: "friend")
  expect play_dive(friend) == mine and count_puzzles(mine) == 10
}

// An open page keeps its own dive over a text that it can't read, and shows the stand-in for none.
test "a save that's lost while the page is open leaves a dive with no repeats" {
  set_time_limit(3m)
  (left, number) = each((none, 1), (some("squid"), 42))
  tab = open_game("/?dive=42")
  tab.store(:local, save_key, left)
  tab.press("l")
  dive = finished(saved_logbook(tab)).dive
  expect dive.number == number and count_puzzles(rounds_of(dive)) == 10
}

test "a first visit in a browser that can't save has no repeats" {
  set_time_limit(3m)
  tab = open_game(before_loading: it => it.set_storage_full(true))
  expect count_puzzles(play_dive(tab)) == 10
}

test "dive 29's first two rounds share only one pattern, which is no repeat" {
  tab = open_game("/?dive=29")
  companions = traced_arms(drawn_lines(tab, 1))
  expect study(tab).stranger == 3
  expect tips(drawn_lines(tab, 1)) == [4, 4, 3, 3, 2]
    and tips(drawn_lines(tab, 3)) == [4, 3, 3, 3, 3]
  pick(tab, 3)
  tab.click("Next round")
  expect study(tab).stranger == 1 and tips(drawn_lines(tab, 1)) == [4, 4, 4, 2, 2]
  expect traced_arms(drawn_lines(tab, 2)) == companions
  expect has_no_repeats(29)
}

test "an older link or save keeps its puzzles, even though they repeat" {
  tab = open_game("/?dive=7")
  first = look(tab)
  tab.reload()
  expect saved_logbook(tab).dive.number == 7 and look(tab) == first
  pick(tab, first.stranger)
  tab.click("Next round")
  tab.reload()
  expect saved_logbook(tab).dive.number == 7 and look(tab).patterns == first.patterns
}

test "a hundred practice rounds, won or lost, never repeat the round before" {
  set_time_limit(5m)
  tab = open_game()
  practice_in(tab, :tide_pool)
  var rounds = List<Seen>()
  for i in 0..100 {
    seen = look(tab)
    expect rounds.last()?.patterns != seen.patterns
    is_lost = i % 3 == 0
    for number in [1, 2, 3].filter(number => (number != seen.stranger) == is_lost) {
      tab.press("{number}")
    }

    expect headline(tab).starts_with(if is_lost { "The stranger was" } else { "Found it!" })
    if i % 2 == 0 { tab.click("Another") } else { tab.press("n") }
    rounds.push(seen)
  }

  expect count_puzzles(rounds) >= 6
}

test "choosing the tank again never repeats the round before, even after a return to the dive" {
  set_time_limit(5m)
  tab = open_game("/?dive=42")
  pick(tab, 2)
  var before: Patterns? = none
  for i in 0..100 {
    practice_in(tab, :tide_pool)
    patterns = look(tab).patterns
    expect before != patterns
    before = patterns
    if i % 2 == 1 { tab.click("Back to the dive") }
  }

  expect tab.texts(css(".place")) == ["Tide Pool · Round 1 of 10"] and worth(tab) == "2 pearls"
  expect headline(tab) == "Number 2 is a companion. One more try."
}

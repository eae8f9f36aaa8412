#!/usr/bin/env python3
"""Plays 250 dives to the end on the built page, by its drawings, and times each deal.

It takes about a quarter of an hour, so the gate leaves it out. From the project's top:

    stet build && SITE=site/tmp/site slow/dives.py
"""
import collections
import pathlib
import sys

sys.path.insert(0, str(pathlib.Path(__file__).parent.parent / "test"))
from helpers.chromium import Screen
from helpers.game import run_checks

DRAWINGS = """() => [...document.querySelectorAll(".animal")]
  .map(animal => [...animal.querySelectorAll(".spine")].map(path => path.getAttribute("d")))"""

# The milliseconds from a click until a frame has been drawn with other animals.
TIMED_CLICK = """async selector => {
  const frame = () => new Promise(requestAnimationFrame)
  const [before, start] = [document.querySelector(".school"), performance.now()]
  document.querySelector(selector).click()
  while ([null, before].includes(document.querySelector(".school"))) await frame()
  await frame()
  return performance.now() - start
}"""

Round = collections.namedtuple("Round", "patterns stranger")


def spelled_arm(path):
    """An arm's pattern, from where its lines meet, with the branches of each fork sorted."""
    ends = collections.defaultdict(list)
    for line in path.split("M")[1:]:
        first, *_, last = line.split()
        ends[first].append(last)

    def spelled(point):
        return f"({''.join(sorted(map(spelled, ends[point])))})" if point in ends else "."

    [root] = set(ends).difference(*ends.values())
    return spelled(ends[root][0])


def look(tab):
    animals = [tuple(sorted(map(spelled_arm, arms))) for arms in tab.call(DRAWINGS)]
    [stranger] = [number for number, arms in enumerate(animals, 1) if animals.count(arms) == 1]
    assert len(set(animals)) == 2, animals
    return Round(frozenset(animals), stranger)


def play_dive(tab, reloads=False):
    rounds = []
    for index in range(10):
        seen = look(tab)
        if reloads:
            tab.follow("/")
            assert look(tab) == seen, f"a reload changed round {index + 1}"
        rounds.append(seen)
        tab.click(f"[aria-label='Basket star {seen.stranger}']", until="footer.over")
        tab.click("footer .primary", until=".summary" if index == 9 else "footer:not(.over)")
    assert len({seen.patterns for seen in rounds}) == 10, f"a puzzle came twice: {rounds}"
    return tuple(rounds)


def check_first_visit(tab):
    play_dive(tab, reloads=True)


def check_diving_again(tab):
    play_dive(tab)
    waits, dives = [], []
    for _ in range(200):
        waits.append(tab.call(TIMED_CLICK, ".summary .primary"))
        dives.append(play_dive(tab))

    strangers = collections.Counter(rounds[1].stranger for rounds in dives)
    print(f"  {len(set(dives))} different dives, and round 2's strangers were {sorted(strangers.items())}")
    print(f"  a deal took {sorted(waits)[100]:.0f} ms as a rule, and {max(waits):.0f} at worst")
    assert len(set(dives)) >= 190 and all(strangers[number] >= 40 for number in [1, 2, 3])
    assert max(waits) < 1000


def check_practice(tab):
    """The waits are only printed. Posing the animals is nearly all of each, and varies widely."""
    for tank in ["tide_pool", "kelp_forest", "twilight_reef", "midnight_slope", "abyss"]:
        waits, rounds = [], []
        for _ in range(100):
            tab.open_list_of_tanks()
            waits.append(tab.call(TIMED_CLICK, f".tanks .in-{tank}"))
            rounds.append(look(tab))
        print(f"  {tank}: a round took {sorted(waits)[50]:.0f} ms as a rule, and {max(waits):.0f} at worst")
        assert all(one.patterns != other.patterns for one, other in zip(rounds, rounds[1:]))


# This is the size of a headless Chromium's own window.
WINDOW = Screen(780, 493)
CHECKS = [check_practice, check_diving_again] + [check_first_visit] * 50

run_checks([(check, WINDOW) for check in CHECKS], link="/", seconds=3600)

# The Odd Basket Star

A puzzle in a web page. Several basket stars drift in a tank, each in its own pose, and all but one have the same arrangement of forks. Pick the stranger. The animals then straighten into diagrams, with matching limbs paired and the one moved twig lit up.

- A **dive** is ten rounds, two in each of five tanks. It's saved in the browser after every move, and at the end you can copy a link that gives a friend the same dive.
- A round is worth three **pearls**. A wrong pick costs one and straightens that animal, and a second ends the round with none. The **lamp** costs one, and shades the arms that don't matter.
- The eye by an animal's number sets it aside, and the pause button stills the water. Both are free. **Practice** opens any tank without touching your dive.
- The keys are 1 to 5 to pick, L for the lamp, S to still the water, N to move on and ? for help.

It's written in Stet, whose pages are experimental. It has been tried only in Chromium. The controls are labeled, but the puzzle itself needs sight.

    stet run --watch    # serves the page, and needs Node 22.15 or later
    stet prove          # proves the claims
    stet test           # runs the tests, some of them in Chromium
    stet release        # writes the site to site/dist

## The rules

Where the brief is silent, these are the choices made. An animal has five arms, and each fork splits in two. The center counts as a fork, so the order of the arms is no difference either. A *twig* is a fork with two bare tips, and it moves to a tip that's the same number of forks from the center: two in the first tank, and six in the last. In the first three tanks it moves to another arm. In the last two it stays on its arm, so counting each arm's tips doesn't find it.

### Proved

These are about the patterns and the score, for calls that return. No proof covers what's drawn.

- The stranger's pattern has as many tips as its companions'.
- Reordering the arms, and the branches at any forks, never counts as a difference.
- Every puzzle is checked as it's made, and no reordering of a companion gives the stranger.
- A puzzle's twig is as far out as its tank says, each tank's is farther than the one before, and the patterns are identical nearer the center. Moving on in a dive never brings the twig nearer.
- The arms that are chosen for the lamp to shade are the same in both patterns.
- A round in play is won just when the stranger is picked. It then pays one to three pearls, and no move changes a round that's over. Repeating a wrong pick or the lamp costs nothing.
- A round of a dive can't be skipped, and neither a move nor moving on takes away a pearl that's been won.

### Only tested

- A puzzle and a pose are always found. Both come from trying at random until one passes.
- Patterns that differ are told apart, which is compared with a second method and with the known counts of such trees. The difference can be seen without looking beyond the twig.
- The drawings show the patterns. The page's tests trace the SVG's lines, expect exactly one animal to differ, and play by what they find.
- Limbs stay apart as they sway. That's measured between their middle lines, on a sample of poses.
- The diagrams match limb for limb but for the lit twig, and the chart's pairs and counts are right.
- The exact scores, the advice, saving, two tabs, links, practice, keys, reduced motion and a phone's layout.

## The code

It's all in site/src.

| Files | What they have |
|-|-|
| branching, reordering, twig, puzzle | Patterns, when two are the same, and what makes a puzzle fair |
| tanks, hatchery, round, dive | The levels, the making of puzzles, and the score |
| point, curve, pose, sway, figure, paths | An animal's pose and motion |
| layout, rosette, pairing | The tidy diagrams |
| game, motion, challenge, keys, wording | The page's state, links, keys and words |
| app, and the files that have a style sheet | The views |

A save and a link hold only a dive's seed, and not its patterns, so a change to hatchery changes the puzzles that they stand for.

Of Stet's parts, the page uses the look, icons, dialog, toasts, tooltips and shortcuts. It leaves extra/zoomable, because its double click and drag would compete with the click that picks an animal, and the browser's own zoom still works. The help lists the keys in one line, where the shortcuts' sheet would take a row for each animal.

# The Odd Basket Star

This is a puzzle in a web page, about seeing a pattern behind a pose. Basket stars are sea animals whose arms divide again and again. Several drift in a tank, each curled in its own way, and all but one have the same arrangement of forks. You have to find that stranger. The animals then straighten into diagrams, with their matching limbs paired and the one moved twig lit up.

## Play a round

The game is written in Stet, and needs Node 22.15 or later as well. Run this at the top of the project:

    stet run --watch

1. Open http://127.0.0.1:8080/?dive=42. Three animals appear, and the sign under them asks "Which one branches differently?"
2. Count the tips on each arm. Numbers 2 and 3 have arms of 4, 3, 3, 3 and 3 tips, but number 1 has 4, 4, 3, 3 and 2.
3. Click number 1. The animals straighten, and the sign says "Found it! You win 3 pearls."
4. Press "Next round" to go on. Without `?dive=42`, a first visit is dealt a dive at random.

If you're stuck, "Look closer" shows two animals large and still, and lets you tick off the limbs that you've matched. The keys are 1 to 5 to pick, L for the lamp, C to look closer, S to still the water, N to move on and ? for help. A held key acts once.

## The rules

SPEC.md is the owner's brief. These are the choices that were made where it's silent.

### Puzzles

An animal has five arms, and each fork splits in two. The center counts as a fork, so the order of the arms is no difference either. A *twig* is a fork with two bare tips, and in the stranger one has moved to a tip that's the same number of forks from the center. That's two in the first tank, and six in the fifth. In the first three tanks it moves to another arm. In the last two it stays on its arm, so counting tips doesn't find it.

### Pearls and dives

A round is worth three pearls. A wrong pick costs one and straightens that animal, and a second ends the round with none. The *lamp* costs one, and shades the arms that don't matter, which is three where the twig changes arm and otherwise four. Looking closer, marking, ticking and stilling the water are free, and leave the round and the best score alone.

A *dive* is ten rounds, two in each tank. It's *under way* from its first pick or lamp until it ends. Its summary lets you copy a link that gives a friend the same dive, and a link asks before it replaces a dive that's under way. *Practice* opens any tank without touching your dive.

### Repeats

Two rounds are the same puzzle when they have the same two patterns, whichever is the stranger's. Sharing just one doesn't count. The page deals only dives whose ten puzzles all differ, which is about two numbers in three. A practice round never repeats the one before it, even after a return to the dive, and each tab remembers its own last one until a reload. Practice isn't compared with the dive, nor one dive with another.

A save or a link holds only a dive's number, so a number has to go on standing for the same ten puzzles. That outranks the rule against repeats. An older save or link, or a number typed into the address, opens its dive as it always was, even if that has a repeat.

### The close look

The look opens on the two lowest-numbered animals that are neither set aside nor picked. It makes up the pair from the lowest-numbered others, and puts the lower number first. Choosing the other side's animal swaps the sides. It shows the animals as the tank had them, while the tank waits, and until the round ends it tells nothing that the tank doesn't.

A pick, a reload or a change of round closes it. So does one press of Escape, even while a tooltip shows. While it's open, 1 to 5, L and N do nothing, and S and ? still work.

Once the round is over, it opens on the first companion and then the stranger, curled as the round began and with their twigs lit. Nothing can then be ticked, picked or set aside. If another tab ends the round, an open look stays on its pair and shows the answer.

### Marks and ticks

The eye by an animal's number *marks* it as set aside. A tap in the close look *ticks* the nearest limb whose edge is within 20 pixels, with all that grows from it and nothing else, and takes in any ticks beyond. A tap on a ticked branch clears all of it, and a wrongly picked animal can still be ticked. Ticked limbs are gray, in the tank too, and a dimmer gray on an arm that the lamp shades. Marks and ticks go with their round, and a new dive starts with none.

A finger counts where its center comes down. On a button it presses that. Off the buttons, a limb that's in reach comes first, even once the round is over and the tap does nothing.

### What's saved

A dive is saved in the browser as it's dealt and after every move. Its marks and ticks are saved too, and so is your last choice of still or moving water. Until you've chosen, your wish for reduced motion decides. A reload keeps all of these, and a browser's tabs share them. Nothing about practice is saved.

The marks, the ticks and the water each have their own key, so one that can't be read is forgotten and takes nothing with it. A save that no play could produce gives a fresh dive, and its text is kept under `odd-basket-star.unread`.

If the save is erased while the page is open, dive 1 stands in, and it has no repeats. An erased or replaced save can take the round on the screen back to its start, as the browser's Back can show. The round is then drawn anew, as after a reload, and an open close look closes.

### Screens

On an upright phone of 360×640 or more, a round starts with its animals and the sign in view, and ends with the chart in view too and the animals in reading order. With a font of up to 24 pixels, at 360 wide or more, the page may scroll down, but nothing is cut off at the sides.

With forced colors, the page takes the theme's own ground and text, and leaves out the scenery. The animals keep their hues, dark on a light theme and pale on a dark one. A pearl is a filled circle, and a lost one is empty.

## Limits

- Stet's pages are experimental. The game has been tried only in Chromium, whose emulation stands in for phones and for high contrast. The controls are labeled, but the puzzle itself needs sight.
- A link replaces a finished dive's summary, or a first round that has only marks and ticks, without asking. One that names no dive, such as `?dive=42.` with its full stop, is ignored.
- The best score is in the same save as the dive, so it goes with a save that can't be read.
- If two tabs save within a few milliseconds, one move can be lost, since browsers have no lock on this storage.
- An upright phone that's smaller than 360×640 may scroll, for the chart or the close look, and so may a sideways one. Sideways and under 768 wide, the sign is below the first screen until the round ends, since beside the tank it would shrink the animals. Under 560 wide, it stays there.
- Those sizes are for the usual font of 16 pixels. At 360×640 with a 24-pixel font, the sign covers over half the screen.
- In the tank, a clicked button's tooltip can take two presses of Escape to hide.
- In the close look at 360×640, a curled animal is over 250 pixels wide, but a tall diagram can be narrower. In a sweep of 1,000, 29 diagrams were under 240, and one was just 214.
- A rare, crowded pose has a narrow gap. In a sweep of 55,000 poses no two limbs touched, but five came closer than the tests allow, with as little as 0.75% of the animal's radius between them.

## How it's checked

    stet prove            # proves the claims
    stet test --scripts   # runs the tests, which need Chromium and Python 3.10 or later

### Proved

The proofs are about the rules, and hold whenever the code gives an answer. Those about "the page" rest on Stet's experimental model of a page. None covers what's drawn. So it's only tested that each button, key and tap makes just the right move, on the round and animal that it shows, and that the page shows what the rules give.

**Puzzles.** Reordering arms or branches never counts as a difference, and no reordering of a companion gives the stranger. Both patterns have five arms and their tank's number of tips, and are identical nearer the center than the twig. The twig is as far out as its tank says, changes arm just where its tank says, and is farther out in each tank. Moving on never brings it nearer.

**Poses.** A pose has each limb of its pattern once, and only reorders them. Exactly one animal of a round is posed with another pattern, with as many tips, and it's the one whose pick wins. That each limb starts where its parent ends is only tested.

**The lamp and the pearls.** The lamp shades just the arms that the twig neither leaves nor lands on, and they're the same in both patterns. Picks and the lamp cost exactly what the rules say, and the right pick pays at least one pearl. Repeating a wrong pick or the lamp, picking an animal that isn't there, or any move in a finished round changes nothing.

**Dives.** A round can't be skipped, a finished one leads to one fresh round or to the surface, and playing never takes away a pearl that's been won. That moving on saves just this step is only tested. The best score changes only to that of a finished dive which beats it, and is never below that of the dive just finished. The page replaces a dive that's under way only after the player has said yes to a question. That it was the right question is only tested.

**Repeats.** Unless a link names the dive, the page starts only one whose ten puzzles all differ, and the check refuses no other. A practice round is refused just when it repeats the one before, which neither a move nor going back to the dive forgets. Reordering a puzzle, or exchanging its two patterns, never makes it pass for a new one. Reading a link's number, and noticing that there's no link, are only tested. So are that different puzzles are never taken for a repeat, and that dive 1 has none.

**The close look.** It opens on the pair that the rules give, in their order, and until the round ends that doesn't depend on which animal is the stranger. The sides never have the same animal, and choosing one changes the other side only by a swap.

**Marks and ticks.** Setting an animal aside, or bringing it back, changes that mark and no other. A tap ticks or clears just the branch that the rules give, and "Clear ticks" clears just its own animal. Finding a round's marks, and the limb that a tap is nearest to, are only tested. Ticking and clearing never pick, light the lamp or move on. The compiler checks this for a dive, but not for practice.

**Saves.** Play only produces saves that meet the checks below, and any dive that meets them can be reached by playing. Writing it as JSON and reading it back are only tested. A move changes the save only if it's meant for the saved round, so a tab that has fallen behind can't play a round that it hasn't shown. The compiler checks that the page never swaps the save or the last practice round for a blank one, except when the save is missing or can't be read. That it never puts back an old copy of either is only tested.

**A round that's taken back.** If a picked animal can be picked again, or a finished round is open again, it counts as a round to draw anew. After a move it never does. That the page notes each round that it shows, and then curls the animals again, is only tested.

### Checked at run time

- A proposed puzzle is thrown away unless the stranger really differs, and its twig is as far out as its tank says. A dive's number or a practice round is drawn again if it would repeat a puzzle. The proofs about puzzles and repeats rely on these checks.
- A pose is thrown away if a limb turns back toward the body, and it's proved that none skips this check. That it leaves enough room as the animal sways is only tested.
- A save is checked as it's read. Each round has to be the one that the dive's number gives, with different companions for its misses. Earlier rounds have to be over, only a finished tenth can surface, and the best score has to be possible. This doesn't stop someone from writing a save that they could have earned.
- Stored ticks are checked as they're read, and all are forgotten if one branch lies within another.

### Only tested

The .tests files are in site/src, and each gives its own windows and counts.

- A puzzle, a pose, a dive with no repeats and a new practice round are always found, though each comes from trying at random. The tests make thousands of them (hatchery.tests, figure.tests and repeats.tests).
- A second method agrees on which patterns differ and which dives repeat, and the difference shows without looking beyond the twig (branching.tests, hatchery.tests and dive.tests).
- Dives keep their puzzles, though poses aren't fixed (challenge.tests and dive.tests).
- Dealt dives and practice rounds vary and don't repeat, and the stranger is in each place about as often (repeats.tests and practice.tests). slow/dives.py plays whole dives in Chromium, and expects each to be dealt within a second. It's run by hand.
- The drawings show the patterns, and their limbs stay apart as they sway (figure.tests). The page's tests find the stranger by tracing the lines, and no color, label or order gives it away.
- The diagrams, the chart and the close look match the animals (school.tests, comparison.tests and close_look.tests).
- A tap ticks the limb that it should (ticking.tests), and so does a pen, or a finger beside a button (test/fingers.py).
- The tank, the ending and the close look fit phones, tablets and laptops, both with a mouse and with a touch screen (site/src/fit). Most of those tests use reduced motion, so they don't see the animals on their way. Large fonts are measured with a touch screen, and with a mouse in just one window (test/fit.py).
- The lamp, marks, ticks, twigs and paired arms have their colors (test/colors.py), and stand out with forced colors too (test/contrast.py).
- Saves, reloads, two tabs and full storage behave as the rules say (logbook.tests, reload.tests and game.tests). A round that's taken back shows nothing of its old ending (showing.tests and test/going_back.py).
- The keys, the sign, the ranks, links and practice work (app.tests, placard.tests, summary.tests, challenge.tests, test/clipboard.py and tank_picker.tests).

## The code

The page is in site/src, and `stet release` writes it to site/dist.

| Files | What they have |
|-|-|
| branching, reordering, twig, puzzle | Patterns, when two are the same, and what makes a puzzle fair |
| tanks, hatchery, round, dive, practice | The levels, the making of puzzles, the score, and what would be a repeat |
| logbook, replay | What's saved, and the proof that it could have been played |
| owners, marks, ticks | The rules of the player's notes |
| point, curve, pose, sway, figure, paths | An animal's pose and motion |
| readback | The proof that a pose only reorders its pattern |
| layout, rosette, pairing | The tidy diagrams |
| sides, snapshot, frame, tapping | The close look's pair, its still drawings, and how a tap finds its limb |
| game, showing, motion, challenge, keys, wording | The page's state, links, keys and words |
| app, pearls, and the files that have a style sheet | The views. site/style.css lists the kinds of screen |
| helpers/ | The tests' helpers, and the second opinions that they compare the code with |

The scripts in test/ and slow/ drive the built page in Chromium, and share test/helpers.

Of Stet's parts, the page uses the look, icons, dialog, toasts, tooltips and shortcuts. It leaves extra/zoomable, because its double click and drag would compete with the click that picks an animal or ticks a limb, and the browser's own zoom still works. The close look's numbers aren't widgets/tabs, whose arrow keys select each tab that they pass, which would swap the sides on the way. The help lists the keys in one line, where the shortcuts' sheet would take a row for each animal.

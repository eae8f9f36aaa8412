# The Odd Basket Star

A puzzle in a web page. Several basket stars drift in a tank, each in its own pose, and all but one have the same arrangement of forks. Pick the stranger. The animals then straighten into diagrams, with matching limbs paired and the one moved twig lit up.

- A **dive** is ten different puzzles, two in each of five tanks. It's saved in the browser as it's dealt and after every move, and at the end you can copy a link that gives a friend the same dive.
- A round is worth three **pearls**. A wrong pick costs one and straightens that animal, and a second ends the round with none. The **lamp** costs one, and shades the arms that don't matter.
- The eye by an animal's number sets it aside, and the pause button stills the water. Both are free. **Practice** opens any tank without touching your dive.
- **Look closer** shows two animals large and still. There a tap **ticks** off a limb that you've matched, and after the round it shows the twig on the curled animals. Both are free.
- The keys are 1 to 5 to pick, L for the lamp, C to look closer, S to still the water, N to move on and ? for help.

It's written in Stet, whose pages are experimental. It has been tried only in Chromium, whose emulation stands in for phones and for high contrast. The controls are labeled, but the puzzle itself needs sight.

    stet run --watch      # serves the page, and needs Node 22.15 or later
    stet prove            # proves the claims
    stet test --scripts   # runs the tests, which need Chromium and Python 3.10 or later
    stet release          # writes the site to site/dist

## Limits

- A dive's number keeps its ten puzzles. So a dive that was saved or shared before repeats were ruled out may still have one, and so may a number typed into the address.
- A link asks only before it replaces a dive that's under way. It replaces a finished dive's summary, or a first round that has only ticks and marks, without asking.
- A link that names no dive, such as `?dive=42.` with its full stop, is ignored.
- The best score is in the same save as the dive, so it goes with a save that can't be read.
- Upright phones smaller than 360×640 may have to scroll for the closing chart.
- Sideways phones may scroll too. Under 768 wide, the sign is below the first screen until the round ends, since beside the tank it would shrink the animals. Under 560 wide, it stays there.
- The sizes given here are for the browser's usual font of 16 pixels. With a font of up to 24, at 360 wide or more, the page may have to be scrolled down, but nothing is cut off at the sides.
- In the close look an animal fills its frame, which is over 260 pixels wide at 360×640. In a sweep of 1,000 there, every curled animal's limbs spanned at least 256, but 29 of their diagrams were so tall that they spanned less than 240, and one just 214. On a smaller upright phone, the look may scroll.
- A rare, crowded pose has a narrow gap. In a sweep of 55,000 poses no two limbs touched, but five came closer than the tests allow, with as little as 0.75% of the animal's radius between them.
- If two tabs save within a few milliseconds, one move can be lost, since browsers have no lock on this storage.

## The rules

Where the brief is silent, these are the choices made. An animal has five arms, and each fork splits in two. The center counts as a fork, so the order of the arms is no difference either. A *twig* is a fork with two bare tips, and it moves to a tip that's the same number of forks from the center: two in the first tank, and six in the last. In the first three tanks it moves to another arm. In the last two it stays on its arm, so counting each arm's tips doesn't find it.

A save that's erased or replaced can take the round on the screen back to its start, as the browser's Back can show. It's then drawn anew, as after a reload, and an open close look closes.

A reload keeps the dive, even before its first move, and the animals that are set aside in its current round. A new round or a new dive starts with none, and setting one aside doesn't put a dive under way. Practice isn't kept, and nor are its marks. A reload also keeps the player's last choice of still or moving water, and until they've chosen, the wish for reduced motion decides. The marks and that choice each have a key of their own, so one that can't be read is forgotten and takes nothing with it. A browser's tabs share all of these.

The close look opens on the two lowest-numbered animals that are neither set aside nor picked, makes up the pair from the lowest-numbered others, and puts the lower number first. Choosing the other side's animal swaps the sides. It shows the animals as the tank had them when it opened, and the tank waits. Until the round ends, it tells nothing that the tank doesn't. A pick, a reload or a change of round closes it, and so does one press of Escape, even while a tooltip shows. While it's open, 1 to 5, L and N do nothing, and S and ? still work. Once the round is over, it opens on the first companion and then the stranger, curled as the round began, and nothing there can be ticked, picked or set aside. If another tab ends the round, an open look stays on its pair and shows the answer.

A tap in the close look ticks the nearest limb whose edge is within 20 pixels, with all that grows from it and nothing else, and takes in any ticks beyond. A finger counts where its center comes down. On a button it presses that, and off the buttons a limb that's in reach comes first, even once the round is over and the tap does nothing. A tap on a ticked branch clears all of it. A wrongly picked animal can still be ticked. Ticked limbs are gray, in the tank too, and a dimmer gray on an arm that the lamp shades, so that neither hides the other. Ticks go when their round ends. Until then they're kept as the marks are, under a key of their own. Looking and ticking never change the pearls, the round or the best score, or put a dive under way.

With forced colors, the page takes the theme's own ground and text, and leaves out the scenery. The animals keep their hues, dark on a light theme and pale on a dark one. A pearl is a filled circle, and a lost one is empty.

Two rounds are the same puzzle when they have the same two patterns, whichever is the stranger's. Sharing just one doesn't count. The page deals only dives whose ten rounds are ten different puzzles, which is about two numbers in three. A practice round is never the same puzzle as the practice round before it, even after a return to the dive. Each tab remembers its own last one, until a reload. Practice isn't compared with the dive, nor one dive with another. If the save is erased while the page is open, dive 1 stands in, and has no repeats either.

A save and a link hold only a dive's number, and not its patterns, so a number has to go on standing for the same ten puzzles. That outranks the rule against repeats: an older save or link, or a number typed into the address, opens its dive as it always was, even if that has a repeat. A save that no play could produce gives a fresh dive and no best score, and its text is kept under `odd-basket-star.unread`.

### Proved

The proofs are about the rules, and hold whenever the code gives an answer. None covers what's drawn. These are only tested, for all the rules below:

- Each button, key and tap makes the right move and no other, on the round and animal that it shows.
- The page shows the poses, figures, shading and ticks that the rules give.
- The page never puts back an old copy of the save, or of the last practice round. The compiler does check that it never swaps either for a blank one, except when the save is missing or can't be read.

Where a rule says what "the page" does, its proof rests on Stet's experimental model of a page.

**Puzzles**

- Reordering the arms, and the branches at any forks, never counts as a difference.
- Every puzzle is checked as it's made, and no reordering of a companion gives the stranger.
- Both patterns have five arms, and as many tips as their tank says. The twig changes arm just in the tanks that say so.
- A puzzle's twig is as far out as its tank says, each tank's is farther than the one before, and the patterns are identical nearer the center. Moving on in a dive never brings the twig nearer.

**Repeats**

- Unless a link names the dive, the page starts only one whose ten puzzles are all different. The check for repeats refuses no other dive.
- A practice round is refused just when it's the same puzzle as the one before. Neither a move nor going back to the dive forgets that one.
- Reordering arms or branches, or exchanging the stranger's pattern with the companions', never makes a repeat pass for a new puzzle.

Reading a link's number, and noticing that there's no link, are only tested. So are that different puzzles are never taken for a repeat, and that dive 1, which stands in for an erased save, has none.

**Poses**

- A pose has each limb of its pattern once, and no others, and differs from the pattern only in their order.
- Exactly one animal of a round is posed with a pattern that isn't the companions', and it's the one whose pick wins. All are posed with the same number of tips.

That each limb starts where its parent ends is only tested.

**The lamp and the score**

- The lamp shades just the arms that the twig neither leaves nor lands on, and they're the same in both patterns. That's three where the twig changes arm, and otherwise four.
- A round starts at three pearls. A new wrong pick costs exactly one, a second ends the round with none, and the lamp costs exactly one. The right pick pays what's left, which is at least one.
- Repeating a wrong pick or the lamp, or picking an animal that isn't there, changes nothing. Nor does any move in a round that's over.
- A round of a dive can't be skipped. A finished one leads to one fresh round, or to the surface after the tenth. That moving on saves just this step, and no other move with it, is only tested.
- If a picked animal can be picked again, or a finished round is open again, it counts as a round to draw anew. After a move it never does. That the page notes each round that it shows, and then curls the animals again, is only tested.
- Neither a move nor moving on takes away a pearl that's been won.
- The best score changes only to that of a finished dive which beats it, and is never below that of the dive just finished.

**The close look and ticks**

- The look opens on the two animals that the rules above give, in that order. Until the round ends, they're the same whichever animal is the stranger.
- The sides never have the same animal. Choosing one puts it on that side, and changes the other side only by a swap.
- A tap on a plain limb ticks it and all that grows from it, and nothing else. A tap on a ticked branch clears just that branch. No tap changes another arm, animal or round, and "Clear ticks" clears just its own animal. Finding the limb that a tap is nearest to is only tested.
- Ticking a limb, or clearing ticks, never picks, lights the lamp or moves on. The compiler checks this for a dive, but not for practice.

**Saves**

- Play only produces saves that meet the checks below, and any dive that meets them can be reached by playing. Writing it as JSON and reading it back are only tested.
- A pick, the lamp or moving on changes the save only if it's meant for the saved round, so a tab that has fallen behind can't play a round that it hasn't shown.
- A dive is under way from its first pick or lamp until it surfaces. The page replaces such a dive with another only after the player has said yes to a question. That it was the right question is only tested.

### Checked at run time

- Each proposed puzzle is thrown away unless the stranger really differs, and its twig is on the tank's ring.
- Each dive's number, and each practice round, is drawn again if it would repeat a puzzle. That's the check that the proofs about repeats rely on.
- Each pose is thrown away if a limb turns back toward the body, and it's proved that none skips this check. That it leaves enough room as the animal sways is only tested.
- A save is checked as it's read. Each round has to have the tank, seed and stranger that the dive's number gives it, and its misses have to be different companions. Earlier rounds have to be over, only a finished tenth round can surface, and the best score has to be possible. This doesn't stop someone from writing a save that they could have earned.
- Stored ticks are checked as they're read, and all are forgotten if one branch lies within another.

### Only tested

- A puzzle, a pose, a dive with no repeats and a new practice round are always found. Each comes from trying at random until one passes.
- Patterns that differ are told apart, which is compared with a second method and with the known counts of such trees. The difference can be seen without looking beyond the twig.
- Dives keep their puzzles. Dive 42 is written out in recorded.tests and compared with the page's drawings, and 101 others are fixed by a digest. Poses aren't fixed.
- The check for repeats agrees with a second method on 1,000 dives. Fifty first visits and 200 presses of "Dive again" each deal ten different puzzles, the dives vary, and the stranger is in each place about as often. The gate reads those dives from their saves, and plays a few by their drawings. slow/dives.py, which is run by hand, plays them all in Chromium, and expects each first round within a second of the press. It took 107 ms at worst.
- No Tide Pool practice round repeats the one before, in 100 that are played and 100 that are chosen from the list. In every tank, practice passes over no puzzle for good, and the stranger is in each place about as often.
- The drawings show the patterns. The page's tests trace the SVG's lines, expect exactly one animal to differ, and play by what they find. No two animals share a pose, and no color or label marks the stranger.
- Limbs stay apart, off the body and inside their frame, as they sway. That's measured along their middle lines, on fixed and generated poses.
- The diagrams match limb for limb but for the lit twig, and the chart's pairs and counts are right.
- Each fit below is measured both with a mouse and with a touch screen, whose buttons are larger.
- With a font of 20 or 24 pixels, no word, button, tag or pearl is cut off at the sides, every button can be reached, and no part of the top bar covers another. test/fit.py measures each kind of screen in nine windows from 360 wide, and the top bar through a whole dive.
- Each round starts with all its animals and the sign in view at 360×640, 360×740, 390×844, 844×390, 768×1024 and 1366×768. Each animal, and the chart, can be scrolled wholly into view on five screens, down to 320×568 and 568×320.
- On an upright phone of 360×640 or more, a round ends with its animals, their tags, the chart and the sign all in view, and none covering another. The animals read in order, row by row, and are at least 80 pixels wide, and the chart is at least 150 tall. That's measured in every tank, won and lost, in a dive and in practice, on seven phones and a tablet, and in one round on four more phones.
- On five sideways phones, down to 568×320, each round starts and ends with all its animals in view, and its chart is at least 70 pixels tall. No screen is cut off at the sides in 21 windows, and no tag covers an animal in ten. These tests use reduced motion, so they don't see the animals on their way.
- The close look draws each animal as the tank does, in every tank, and no color, label or order marks the stranger. After the round, the two drawings match but for their golden twigs. Both animals are large enough and in view with all the controls, none overlapping, on five phones, a tablet and a laptop. That's measured in a Tide Pool round and an Abyss round, before a miss, after one and at the end.
- A tap on each limb of a curled and a straight animal of 29 tips grays just what grows from it, going by where the lines meet. A tap reaches 20 pixels on three screens. Ticks outlast a reload, a miss and practice, and go with their round or dive. Looking and ticking leave the save as it was, and so do unreadable ticks.
- Beside a button, a finger ticks what a mouse does and presses nothing, and on a button's edge it presses that. test/fingers.py tries three sizes of finger in every round of dive 42, on three phones.
- The lamp and the eye make things much fainter, though the eye doesn't in the close look. Ticked limbs are gray, and stand out from shaded ones. When a round ends, the twigs are gold, and each arm has a color of its own, which its matches, the chart and the close look share. test/colors.py reads these from Chromium's pixels, in dive 42's first round on a laptop and a phone.
- With forced colors, light and dark, plain limbs, twigs, the chart, the help's pictures, icons and pearls have a contrast of at least 3 to 1. Nothing shows through the close look, and its shaded, ticked and plain limbs differ. test/contrast.py reads these in each tank of dive 42, at 1200×700, on a white ground and a black one.
- An open round shows only its own wrong picks straight, pairs no arms, and matches its close look, however the page had shown that round before. test/colors.py comes to one by the browser's Back.
- A reload shows the same round, animals, cost, marks and water, after each kind of step. Unreadable marks, or an unreadable choice of water, leave the save as it was. Links, marks and a dive that doesn't beat the best score leave that alone.
- The advice, ranks, saving, full storage, two tabs, links, keys, reduced motion, and that practice leaves a dive alone, with the animals that were set aside. A held key acts once. Escape closes the close look wherever the pointer and the focus are.

## The code

It's all in site/src, apart from the scripts in test/ and slow/.

| Files | What they have |
|-|-|
| branching, reordering, twig, puzzle | Patterns, when two are the same, and what makes a puzzle fair |
| tanks, hatchery, round, dive, practice | The levels, the making of puzzles, the score, and what would be a repeat |
| logbook, replay | What's saved, and the proof that it could have been played |
| point, curve, pose, sway, figure, paths | An animal's pose and motion |
| readback | The proof that a pose only reorders its pattern |
| layout, rosette, pairing | The tidy diagrams |
| sides, snapshot, frame, ticks | The close look's pair, its still drawings, and what a tap ticks |
| game, showing, motion, challenge, keys, wording | The page's state, links, keys and words |
| app, and the files that have a style sheet | The views |

Of Stet's parts, the page uses the look, icons, dialog, toasts, tooltips and shortcuts. It leaves extra/zoomable, because its double click and drag would compete with the click that picks an animal or ticks a limb, and the browser's own zoom still works. The close look's numbers aren't widgets/tabs, whose arrow keys select each tab that they pass, which would swap the sides on the way. The help lists the keys in one line, where the shortcuts' sheet would take a row for each animal.

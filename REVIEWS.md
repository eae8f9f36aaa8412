# Reviews

## 2027-01-08, a second review, at aa4e56a

Three more bugs were found, and the first loses a player's work. The code hasn't changed since the review below. All of this was seen on the built page in Chromium. A "phone" is its emulation of one, with a touch screen, and no real phone was tried.

### Bug 1: a finger on a limb presses the button beside it, which can wipe the ticks or pick

**Input.** On a 390×844 phone with reduced motion and nothing stored:

1. Open `?dive=42`, and press "Look closer".
2. Tick number 2's three arms on the left and at the top.
3. Tap its rightmost tip, at (293, 608). That's on the limb, and 8 pixels from "Clear ticks".

**The right answer.** That tip turns gray too, as it does for a mouse at the same pixel. README.md says that a tap ticks the nearest limb "and nothing else", and that ticking never changes the pearls or the round.

**What it did.** It pressed "Clear ticks". All of number 2's ticks went, and nothing brings them back. It did so with every finger tried, of radius 1 to 25 pixels, and with the water moving too.

It's common. In each round of dive 42, at 360×640, 390×844 and 844×390, the limb nearest to the buttons was tapped, and 29 of those 30 taps pressed a button. Twelve pressed "Clear ticks", and the rest one of the numbers that choose a side's animal.

More rarely, it picks. At 360×640, in round 2 of `?dive=20`, a finger of radius 12 on number 1's limb at (260, 84) pressed "Pick number 1" and ended the round. That animal happened to be the stranger. A mouse there ticks the limb.

### Bug 2: in high contrast, the close look is drawn over the tank's animals, and the pearls vanish

**Input.** Turn on forced colors, as a Windows contrast theme does, either light or dark. Open `?dive=42` at 1200×700, press L, and press C.

**The right answer.** Two animals on a plain ground, and a sign that shows what the round is worth.

**What it did.** The look is see-through. The tank's three animals, the top bar and the sign show dimly behind it, and their limbs cross those being compared. With the lamp lit, the tank's limbs are about as strong as the look's own shaded arms. Outside the look, "Worth" has nothing after it, and the summary lists the five tanks with no pearls beside them.

### Bug 3: on a touch screen, two of README.md's promises about fit don't hold

**Input.** On a 320×568 phone, open `?dive=42`. On a 390×844 phone, play it to the end of round 9.

**The right answer.** README.md says that no screen is cut off at the sides, in windows down to 320 wide, and that at 360×640 or more no part of an ending covers another. Both held at these sizes with a mouse.

**What it did.** At 320 wide, the top bar runs 18 pixels off the screen and can't be scrolled to. The score reads "0 pea", and the help button is cut in two. Larger text does the same to wider phones. With the browser's font at 20 pixels, the help button is wholly off a 360-wide screen, and at 24 the pause button and the score are too. The other fault is slight: the sign covers the chart's bottom 3 pixels, at 360×804, 375×812, 390×844 and 393×852.

### Tried, with nothing wrong

- **Aim in the tank:** no limb lies in another animal's button, in three tanks on 16 screens. A finger on an Abyss animal's number or eye never picked, on seven screens.
- **The close look:** a tap finds its limb after the phone is turned, and after a pinch to 2.5 times.
- **Keys:** capitals, the number pad, digits that need Shift, keys after a click has disabled the lamp, and the help over the close look. The letter keys go by the letter, so a Russian layout's L key does nothing.
- **Links:** with the site in a folder whose name has a space, through index.html, and with another parameter and a fragment. Each opened dive 42, and copied a link to it in that folder.
- **An ending in motion,** pictured on an upright and a sideways phone, with the second miss made while the first was still straightening.
- **A sweep of 12,000 dives,** from 20000, 50000 and 80000. In their 504,000 opening poses, no two limbs touch away from the fork that they share, counting their thickness. The round that was slowest to make (dive 20132, round 9) took 0.26 s on the page.

## 2027-01-08, at 58827d7

One bug was found. It's rare, and loses nothing.

### Bug: a fresh round can start with its animals already straight

**Input.** In one tab of Chromium, with nothing stored and without reduced motion:

1. Open `?dive=42`, pick 1, and wait three seconds for the animals to straighten.
2. Open `?dive=7`, and answer "Start it".
3. Open `?dive=42` again. Round 1 is fresh, and its animals are curled.
4. Press the browser's Back button twice.

**The right answer.** Three curled animals, as in step 3. SPEC.md has them straighten only after the pick, and README.md says that the close look shows them as the tank had them.

**What it did.** The sign asks "Which one branches differently?" and the round is worth 3 pearls, but all three animals are tidy diagrams with their limbs lined up, so the stranger is plain to see. The close look shows them curled. Picking 1 pays 3 pearls, and a reload puts it right. It happened every time.

It also happened when steps 2 and 3 were done in a second tab while the first was frozen, as a phone may freeze a background tab. And it happened on winning round 1 of `?dive=1`, and then erasing the site's data with the page open.

### For the owner to decide

- **Should a link ask before it replaces a round that's only been studied?** README.md says that ticks and setting aside don't put a dive under way, so any link to another dive drops them in round 1 without asking. It also replaces a finished dive's summary, and with it the way to share that dive, though the best score stays.
- **Should a broken link say so?** `?dive=42.`, with a sentence's full stop, and `?dive=100000` silently give a first visitor a random dive. A friend would think that they were playing the same one.
- **Should an old or typed number still repeat a puzzle?** In `?dive=0`, round 4 is round 3 again. README.md gives this as a limit, but the ticket says that a dive never repeats.

### Tried, with nothing wrong

All but the sweeps were on the built page in Chromium, nearly all with real clicks, touches and keys.

- **Twice:** double clicks and taps on eleven buttons that close a dialog or change the screen, at four sizes. Held keys, keys with Ctrl or Alt, and keys behind each dialog.
- **Saves and links:** eleven odd links, five unreadable saves with and without a link, and storage that's full, blocked or erased. Surfacing in another tab with the close look open. Copying the link, over plain HTTP too.
- **Two tabs:** moves made one straight after the other were both kept. One was lost only when a script held a tab busy across the other's save, which is README.md's limit.
- **The close look:** it matches the drifting tank after pauses and a miss. 88 taps at three sizes each grayed the right number of limbs, and a tap with 1,000 stored ticks took under 0.1 s. Pictures of an Abyss round's start, look and ending on five screens showed nothing amiss.
- **Repeats:** none in 40 practice rounds each of the Tide Pool and The Abyss. The check for repeats ends on all 100,000 numbers, and passes 65,647.
- **Sweeps of the rules:** no limbs cross in the diagrams of 5,000 dives. In over 130,000 poses from the two deepest tanks, the narrowest gap was 3.9% of the radius (dive 5150, round 9, number 2).

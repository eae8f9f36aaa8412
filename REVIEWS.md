# Reviews

## 2027-01-08, at 58827d7

One bug was found. It's rare, and loses nothing.

### Bug: a fresh round can start with its animals already straight

**Input.** In one tab of Chromium, with nothing stored and without reduced motion:

1. Open `?dive=42`, pick 1, and wait three seconds for the animals to straighten.
2. Open `?dive=7`, and answer "Start it".
3. Open `?dive=42` again. Round 1 is fresh, and its animals are curled.
4. Press the browser's Back button twice.

**The right answer.** Three curled animals, as in step 3. SPEC.md has them straighten only after the pick, and README.md says that the close look shows them as the tank had them.

**What it did.** The sign asks "Which one branches differently?" and the round is worth 3 pearls, but all three animals are tidy diagrams with their limbs lined up, so the stranger is plain to see. The close look shows them curled. Picking 1 pays 3 pearls, and a reload puts it right. It happened every time.

It also happened when steps 2 and 3 were done in a second tab while the first was frozen, as a phone may freeze a background tab. And it happened on winning round 1 of `?dive=1`, and then erasing the site's data with the page open.

### For the owner to decide

- **Should a link ask before it replaces a round that's only been studied?** README.md says that ticks and setting aside don't put a dive under way, so any link to another dive drops them in round 1 without asking. It also replaces a finished dive's summary, and with it the way to share that dive, though the best score stays.
- **Should a broken link say so?** `?dive=42.`, with a sentence's full stop, and `?dive=100000` silently give a first visitor a random dive. A friend would think that they were playing the same one.
- **Should an old or typed number still repeat a puzzle?** In `?dive=0`, round 4 is round 3 again. README.md gives this as a limit, but the ticket says that a dive never repeats.

### Tried, with nothing wrong

All but the sweeps were on the built page in Chromium, nearly all with real clicks, touches and keys.

- **Twice:** double clicks and taps on eleven buttons that close a dialog or change the screen, at four sizes. Held keys, keys with Ctrl or Alt, and keys behind each dialog.
- **Saves and links:** eleven odd links, five unreadable saves with and without a link, and storage that's full, blocked or erased. Surfacing in another tab with the close look open. Copying the link, over plain HTTP too.
- **Two tabs:** moves made one straight after the other were both kept. One was lost only when a script held a tab busy across the other's save, which is README.md's limit.
- **The close look:** it matches the drifting tank after pauses and a miss. 88 taps at three sizes each grayed the right number of limbs, and a tap with 1,000 stored ticks took under 0.1 s. Pictures of an Abyss round's start, look and ending on five screens showed nothing amiss.
- **Repeats:** none in 40 practice rounds each of the Tide Pool and The Abyss. The check for repeats ends on all 100,000 numbers, and passes 65,647.
- **Sweeps of the rules:** no limbs cross in the diagrams of 5,000 dives. In over 130,000 poses from the two deepest tanks, the narrowest gap was 3.9% of the radius (dive 5150, round 9, number 2).

# Reviews

## 2027-01-08, of "Say what's proved and what's tested of the shop's own sweep"

I found three small bugs. No letter, score, star or rosette was ever wrong.

### What I tried

All of it was on the built page in Chromium.

- 198 random days by keys, mouse and touch, compared with a separate model of README.md's rules.
  They had 1,236 cuts, 629 rescues, 257 of the shop's own sweeps and 421 undos, with reloads and early
  closings. The ledger, the stars, the rosettes and each meal in the caption all matched.
- The champion's words for 50 sausages, cut as shown, in six windows from 320 by 480 up. Each list
  came into sight, was right about sweeping up, and won by the score that it gave.
- Long captions in upright windows from 360 by 550 to 1024 by 1200, two tabs on the last cut, ten
  damaged or odd saves, full storage, double clicks, and the page from before rescues.

### Bugs

Each starts from a new week. A ↓ in a word presses that arrow.

**1. Asking for one day's champion's words takes away another day's, in the middle of a try.**

- Input: on Wednesday, cut SHADE, POT, PARCEL, BAKE, BEE, STORM↓, MI↓NT, LADDER and P↓IE. On Monday,
  cut ORANGE, VAN, BRAVE, HAMMER, HAIR and BED. Press "How the champion cut it" and Try again, and cut
  ORANGE. Go to Wednesday, press "How the champion cut it", and go back to Monday.
- Right: Monday's words are still up. README.md says "They stay up while you try that sausage again,
  until you close them or reload", and the player did neither.
- Seen: the words are gone, and so is "How the champion cut it". They can't be asked for again until
  Monday ends with three stars once more. If Wednesday's aren't asked for, Monday's do stay.

**2. The page says that nothing is falling, before a chop that sweeps the counter.**

- Input: on Thursday, cut POND, and type EL↓F.
- Right: the storks don't ask for a scrap, since this chop drops R E U V P and feeds them SOUR.
  README.md says "The storks don't ask the butcher to drop something while scraps are about to fall."
- Seen: the bubble says "Drop something, butcher.", above the caption "With the sweep after it, the
  storks eat SOUR for 16."
- The caption can be wrong too. On Monday, cut VALLEY and BEA↓D, and type IL↓L. It says "Nothing
  falls, so the storks go hungry." Enter then drops the last L on the pavement, and ends the day.

**3. A letter that's typed with Alt or Option is left out, and the rest of the word is sold.**

- Input: on Monday, cut ORANGE. Type P, A, T and É, with Alt or Ctrl+Alt held for the É, and press
  Enter. That's how some keyboards give such letters, as with Ctrl+Alt+E for É on a British one, or
  Option+C for Ç on a Mac. I sent those key events to Chromium, and had no such keyboard to try.
- Right: the É stops the word, as it does with no key held. README.md says "Typing a word and pressing
  Enter never sells it with a letter left out", and names É.
- Seen: there's no notice, PAT is sold for 6, and the storks eat EYEBALL, HAM and HAM for 26.

### For the owner to decide

These may be deliberate, but each could hurt a player.

- **A second press on the last Chop can throw the sausage away.** On Monday, cut MEAL, type BED, and
  click or tap Chop. Press the same spot 0.7 seconds later, as one did for Sweep up. The cut is still
  being acted out, but the button is now Stuff another, which doesn't ask, and Undo can't bring the
  day back. That button is there after a day with no star, and on any Friday. Only a first sausage can
  be had again. Should it wait for the closing sign?
- **The bubble leaves out the sweep's meal.** Before that same BED it says "WE ONLY NEED ONE E FOR
  NERVE", and the chop feeds the storks LARVA and LIVER for 20. Only the caption says so. README.md's
  rules allow that, but its introduction and How to play both say that the bubble shows the meal.
- **A page from before rescues loses the week.** Win Monday's rosette with rescues, open that page,
  and cut ORANGE. It says that the week couldn't be read, and today's page then shows no stars. The
  old save is still in storage as `week.unread`, but nothing offers it back. It matters for a rollback.
- **The word list.** The first Thursday sells CHINK, and the first Friday sells PONCE. Both have
  another sense, as README.md's rule asks. The first Thursday refuses RAMEN.

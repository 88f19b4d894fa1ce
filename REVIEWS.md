# Reviews

## 2027-01-08, of "Say what's proved and what's tested of the shop's own sweep"

I found three small bugs. No letter, score, star or rosette was ever wrong.

### What I tried

All of it was on the built page in Chromium.

- 198 random days by keys, mouse and touch, compared with a separate model of README.md's rules.
  They had 1,236 cuts, 629 rescues, 257 of the shop's own sweeps and 421 undos, with reloads and early
  closings. The ledger, the stars, the rosettes and each meal in the caption all matched.
- The champion's words for 50 sausages, cut as shown, in six windows from 320 by 480 up. Each list
  came into sight, was right about sweeping up, and won by the score that it gave.
- Long captions in upright windows from 360 by 550 to 1024 by 1200, two tabs on the last cut, ten
  damaged or odd saves, full storage, double clicks, and the page from before rescues.

### Bugs

Each starts from a new week. A ↓ in a word presses that arrow.

**1. Asking for one day's champion's words takes away another day's, in the middle of a try.**

- Input: on Wednesday, cut SHADE, POT, PARCEL, BAKE, BEE, STORM↓, MI↓NT, LADDER and P↓IE. On Monday,
  cut ORANGE, VAN, BRAVE, HAMMER, HAIR and BED. Press "How the champion cut it" and Try again, and cut
  ORANGE. Go to Wednesday, press "How the champion cut it", and go back to Monday.
- Right: Monday's words are still up. README.md says "They stay up while you try that sausage again,
  until you close them or reload", and the player did neither.
- Seen: the words are gone, and so is "How the champion cut it". They can't be asked for again until
  Monday ends with three stars once more. If Wednesday's aren't asked for, Monday's do stay.

**2. The page says that nothing is falling, before a chop that sweeps the counter.**

- Input: on Thursday, cut POND, and type EL↓F.
- Right: the storks don't ask for a scrap, since this chop drops R E U V P and feeds them SOUR.
  README.md says "The storks don't ask the butcher to drop something while scraps are about to fall."
- Seen: the bubble says "Drop something, butcher.", above the caption "With the sweep after it, the
  storks eat SOUR for 16."
- The caption can be wrong too. On Monday, cut VALLEY and BEA↓D, and type IL↓L. It says "Nothing
  falls, so the storks go hungry." Enter then drops the last L on the pavement, and ends the day.

**3. A letter that's typed with Alt or Option is left out, and the rest of the word is sold.**

- Input: on Monday, cut ORANGE. Type P, A, T and É, with Alt or Ctrl+Alt held for the É, and press
  Enter. That's how some keyboards give such letters, as with Ctrl+Alt+E for É on a British one, or
  Option+C for Ç on a Mac. I sent those key events to Chromium, and had no such keyboard to try.
- Right: the É stops the word, as it does with no key held. README.md says "Typing a word and pressing
  Enter never sells it with a letter left out", and names É.
- Seen: there's no notice, PAT is sold for 6, and the storks eat EYEBALL, HAM and HAM for 26.

### For the owner to decide

These may be deliberate, but each could hurt a player.

- **A second press on the last Chop can throw the sausage away.** On Monday, cut MEAL, type BED, and
  click or tap Chop. Press the same spot 0.7 seconds later, as one did for Sweep up. The cut is still
  being acted out, but the button is now Stuff another, which doesn't ask, and Undo can't bring the
  day back. That button is there after a day with no star, and on any Friday. Only a first sausage can
  be had again. Should it wait for the closing sign?
- **The bubble leaves out the sweep's meal.** Before that same BED it says "WE ONLY NEED ONE E FOR
  NERVE", and the chop feeds the storks LARVA and LIVER for 20. Only the caption says so. README.md's
  rules allow that, but its introduction and How to play both say that the bubble shows the meal.
- **A page from before rescues loses the week.** Win Monday's rosette with rescues, open that page,
  and cut ORANGE. It says that the week couldn't be read, and today's page then shows no stars. The
  old save is still in storage as `week.unread`, but nothing offers it back. It matters for a rollback.
- **The word list.** The first Thursday sells CHINK, and the first Friday sells PONCE. Both have
  another sense, as README.md's rule asks. The first Thursday refuses RAMEN.

## 2027-01-08, a second look at the same code

I found no new bug. The code hasn't changed, so the three above stand. I didn't try them again.

### What I tried

I looked where the first review didn't, on the built page in Chromium.

- What the canvas draws, against a separate model, after each of 6,652 inputs on 107 random sausages
  in three windows. That's each link's letter and color, the feathers, the bubble, the orders and the
  chalkboard. The inputs mixed clicks, taps, typing, arrows and Backspace in one word, and asked for
  130 hints. All matched.
- 791 random actions with the playback on, among them resizing and clicking scraps. Nothing crashed,
  and the ledger always had as many letters as the sausage.
- The old butcher's words for 1,000 sausages, in the model. On the page, three sausages where the
  champion has to copy him. Their notes about → were right.
- Keys while a dialog is up, the keyboard alone, blocked or cleared storage, Back after playing in
  another tab, dark mode, forced colors, large fonts, and 39 windows with a mouse and with touch.

### For the owner to decide

None of these breaks a written rule, but each could hurt a player. The worst is first.

- **The old butcher's words don't give his score on everyone's first Friday.** Close that shop, and
  open "How the old butcher cut it". It says "He sold WATCH, WINDOW, PIG, FROST, JUNGLE, LETTUCE and
  TULIP, and won 121 to 70." Press Try again, and type those words. You win 121 to 90, with two stars,
  so you can't ask for the champion's words. He takes a later E for the end of LETTUCE, and nothing
  says so. Typing his words fell short on 7 of the 1,000 sausages. Should his list have the notes
  that the champion's has?
- **A sausage can show a slur.** Wednesday's with seed 155 begins COON, its 104 has KIKE in a row, and
  Friday's 113 has FAG. Customers refuse all three words. One of them was in 6 of the 1,000 sausages,
  though in none of the first five. New sausage can draw any of those seeds.
- **A second press on Undo can spend a hint.** At 1280 by 800, on a new Monday, cut ORANGE, VAN, BRAVE,
  HAMMER, HAIR and BED. Click the right third of Undo, and the same spot 0.7 seconds later. The buttons
  have shifted, so that's now Hint: HAIR stays sold, BED is picked, and two hints are left. At 820 by
  1180 with touch, nearly half of Undo does that. Phones were fine.
- **A small tablet on its side opens with the buttons under the scene out of sight.** At 1024 by 600
  with touch, Mute takes a row of its own, and Chop starts at 613 pixels down. With a mouse it fits.
  Chop is also out of sight at 1280 by 720 with the browser's font set to 20 pixels. A scroll reaches it.
- **Enter stops chopping after a click on the caption or the page's margin.** On a new Monday, type
  ORANGE, click the caption, and press Enter. Nothing happens, though Chop is lit and letters still
  work.

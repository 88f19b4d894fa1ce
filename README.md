# Scraps for the Storks

A word game on a canvas. You chop words for customers from a long sausage of letters, and the
marabou storks outside spell their own with your offcuts. Earn more than they score, from Monday's
two storks to Friday's five. Rescue scraps from the pavement, and match the champion for a rosette.

    stet run --watch    # serves it at http://127.0.0.1:8080, with Node 22.15 or later
    stet test           # the page's tests need Chromium
    stet prove

Click or type the letters of a word, and press Chop or Enter. Backspace puts back a letter, and Esc
puts back all. A typed letter picks its nearest link, and → and ← move it to another. To rescue a
scrap, click it, or type its letter and press ↓. Before you chop, the storks' bubble shows what
they'd eat. The browser keeps your week.

It's written in Stet, whose pages are experimental. It has only been tried in Chromium.

**The dictionary's license is unconfirmed, and has to be settled before publishing.** It comes from
Vim 9's English spelling list.

## The rules

- Every letter is in exactly one place: the counter, a parcel, the pavement or a stork.
- A word reads along the sausage, and may skip letters. All that it skips, before it or inside it,
  falls to the pavement.
- Typing a word and pressing Enter never sells it with a letter left out, unless that letter was typed
  with Alt or Ctrl+Alt. A letter that isn't further along, even one such as É, stops the word: its
  notice stays, later letters pick nothing, and nothing can be chopped. Backspace takes back just that
  letter, and anything else that changes or puts back the picks ends the stop too. Like any letter, it
  calls off Close shop.
- Three of five customers are at the counter. They order 3, 4, 5, 6 and 7 letters, and pay 6, 10,
  15, 21 and 28. Whoever is served goes to the back of the line.
- Customers refuse slurs and abbreviations like any unknown word, and these don't keep the shop open.
  A word with an ordinary harmless sense stays, such as PADDY, and so does a short form that people
  say, such as LAB. The weeding is by hand, and may miss some. A day that was saved with a weeded word
  loses no move, but once that cut is undone, it can't be made again.
- After each move the storks take the longest of their words that the scraps can spell, breaking
  ties alphabetically, and repeat until there's none. A letter scores a point for each stork.
- Their meal is previewed before the move. While none is coming, a feather marks each letter that
  would finish a word.
- If a chop would make the shop sweep up, both are previewed together. The bubble shows the whole
  meal, with the cut's words first, and never asks for a letter. Each link and scrap is colored for
  where it will end up, and none has a feather. The caption begins "With the sweep after it," and
  lists that meal, or says that the storks go hungry.
- The day ends when the counter is bare. Closing early sweeps what's left to the storks.
- When a cut leaves links from which no order can be cut, even with a rescue that's left, the shop
  sweeps up by itself. The cut is acted out, and then the sweep, and the storks eat after each. The
  day ends just as it would with Sweep up, and the shop never closes by itself while an order can be
  cut.
- Only a cut sets that off. A day that was saved with only the sweep left still waits for Sweep up,
  and so does one that's left like that by undoing a weeded word.
- Undo of a sweep that was the only move left takes back the cut before it too, with any rescue.
  After closing early, it takes back just the sweep.
- Every sausage can be won with everyday words. A win earns one star, half of the old butcher's
  margin earns two, and all of it earns three. Each day keeps its best.
- Undo is free. Each try at a sausage has three hints, which look only one cut ahead and never use a
  rescue. Seeing the same one again is free.
- Everyone starts with the same five sausages, and none is replaced without asking. New sausage and
  Stuff another ask the same question. If the day isn't on its first sausage, that also offers to go
  back to that one, uncut and with three hints. Stars are kept.
- Starting over never deals a sausage whose consecutive links, read forward, spell a word on a short
  list of slurs and obscenities, even inside a harmless word. It quietly deals another. The list is
  made by hand, and may miss some. Every seed keeps its letters, so a day that was saved on such a
  sausage stays on it, even for another try.
- Tabs share the week. If one has missed another's change to the day, its next move, undo or hint
  isn't made, and it shows the newer game. The same goes for either way of replacing the sausage, if
  another tab has changed the game while the question was up.
- If the saved week can't be read, the page says so and starts a new one.
- The chalkboard says "Sold out" only if a cut bared the counter. The storks don't ask the butcher to
  drop something while scraps are about to fall.
- The controls never cover the scene. In a window under 600 pixels high and wider than it's high,
  they stand beside it.
- In an upright window from 360 by 550 up, the scene and the buttons are all in sight. Under 630
  pixels high a phone drops the title, and links are never under 20 pixels from middle to middle. A
  smaller window may need a scroll to reach the buttons, and at 400 by 300 the page scrolls sideways.

### Rescues

- A word may include one scrap that lay on the pavement before the cut, at any place in the word. It
  counts toward the length and the price, and goes in the parcel, so no stork eats it. The word's
  links still read along the sausage, and all that they skip falls.
- Each try at a sausage has three rescues. Chopping spends one, and undoing that cut gives it back.
- A click adds a scrap after the links picked so far, and a second click puts it back. A link that's
  clicked later follows the scrap if it's further along than those were, and otherwise goes before
  it. A typed letter always goes last.
- ↓ swaps the word's last letter for a scrap, or rescues the letter that has stopped the word. → and
  ← don't move a scrap. Backspace puts back the last letter, whether it's a link or a scrap.
- A second scrap, a fourth rescue, or a letter that isn't on the pavement is refused with a notice.
  The word stays as it was, and so does a stop. A click on a scrap calls off Close shop either way.
- The shop stays open while any order can be cut, with a rescue if one is left.
- At 360 by 550, up to twelve scraps are at least 20 pixels from middle to middle.

### The champion

- Each sausage has a champion's margin, which is what a well-planned day wins by, with everyday
  words and up to three rescues. It's always the same for that sausage, and never below the old
  butcher's. It may not be the best possible. It's shown wherever the stars' goals are.
- A move that ends the day with at least that lead earns a rosette, which is kept as stars are. A day
  that ended before there were rosettes has none until its last move is made again.
- After a day ends with three stars, you can ask for the champion's words. They stay up for that
  sausage until you close them or reload, even while you try it again, and whatever you do on other
  days. Asking scrolls the page just far enough to show the whole list.
- Cutting them as shown wins by exactly the champion's margin. Each letter is its nearest link, as
  typing picks it, unless it's marked as rescued or a note says that it's further along. They say to
  sweep up only if the shop would still be open after the last of them.
- The old butcher's words are offered whenever a day has ended, with the same notes. Cutting them as
  shown ends with the score that's given for them, which earns three stars.

## Limits

- A letter that's typed with Alt or Ctrl+Alt is ignored, so PATÉ typed that way sells PAT.
- After a click on the caption or the page's margin, Enter doesn't chop until a letter is typed.
- After a day's end, a second press on the right of Undo can land on Hint.
- At 1024 by 600 with a touch screen, the buttons need a scroll.
- The old butcher's list goes away on Try again.

## What's proved, and what's tested

These are proved in site/src/rules, for every sausage and every saved list of moves, even a damaged
one. A move is a cut or a sweep. The proofs don't rule out a crash or an endless loop.

- **Letters.** Each is in exactly one of the four places, and every word is spelled by the letters in
  it.
- **Storks.** Each word that they eat is the longest then available, with ties going by the
  alphabet, and they never leave one on the pavement.
- **Cuts.** A cut drops all that it skips, and never a picked letter or one past the last that's
  picked. It's accepted exactly when it has an ordered length, is in the dictionary and isn't
  weeded, and one that's refused changes nothing.
- **Rescues.** A cut with a scrap also needs that scrap to be on the pavement already, and fewer than
  three rescues before it. It spends one, and no other move does. No word has more than one letter
  that isn't from the counter. The storks eat from the trimmings and all the other scraps, and a
  rescued scrap is then in just one parcel, and never on the pavement or in a stork.
- **Weeded words.** No new cut sells a word that's in weeded.txt, and that list never stops a saved
  cut from replaying.
- **The preview.** By the time that you can move again or the day has ended, the storks have eaten
  just the words that the preview gave, in that order, and every other letter is where it said. That
  takes in any sweep that the shop makes by itself. The day's saved moves lead back to the same game.
- **Sweeping up.** The shop never closes by itself while any cut would be accepted, with a rescue or
  without. When it does close, the day ends just as Sweep up would end it, with the same stars and
  rosette.
- **Undo** takes back the latest move exactly. If that was a sweep, and the shop had found no order
  to cut, it takes back the cut before it too. After closing early, it takes back just the sweep.
- **Scores.** The takings are the parcels' prices, and the storks have a point each for every letter
  eaten. Every sale earns something, and a move that drops nothing gives the storks nothing.
- **The line** has each of the five customers once. The buyer goes to the back, the next takes that
  spot, and the others at the counter stay put.
- **Stars** follow from the lead and the old butcher's margin as above. The move that ends the day
  earns them, and nothing else changes a day's best.
- **Rosettes.** A move that ends the day with at least the champion's margin earns one. Nothing else
  gives one, or takes one away.
- **New sausages.** The sausage that's chosen for a draw has no word of offensive.txt in consecutive
  links, and a draw that has none is dealt as it fell. That Start over deals that sausage, and that
  the first five have no such word, is only tested.
- **Days and tabs.** A move, an undo, a hint or starting over never touches another day, and is
  refused if the day has changed since the player saw it. Starting over clears the moves, and gives
  back three hints.

Sweeping up and Undo both rely on the shop's search for an order to cut. It's proved never to miss
one. That it always notices when there's none is only tested.

The proofs cover the rules, up to `Week.apply`, and not the page around them. That the page shows the
rules' answers, makes the move that you picked and saves the result is only tested. The compiler does
check that it saves in just three places: to change a day's play, to switch days, and to mute. It also
checks that nothing but the question calls the code that deals a new sausage or goes back to the first.

In site/src/scene, it's proved that drawing an order writes nothing but the name, length and price of
the customer that it's given.

Three rules are checked as the page runs:

- **A sausage can be won.** The old butcher's cuts are played each time one is stuffed.
- **The champion's margin can be reached,** and is no less than the old butcher's. The champion's
  words are played by the rules each time, with a sweep of any rest, and the lead that they end with
  is the margin. The code that plays them is only tested.
- **A list of words gives its score.** The champion's and the old butcher's are both played as they're
  listed, notes included, and the score that's shown is the one that they end with.

The rest is only tested:

- Whole days with rescues are compared with a plain model, and runs of moves and undos with a stack
  of games. So are days that the shop sweeps up, with their stars and rosettes.
- How clicks and keys put a scrap in a word, the notices that refuse one, and the scraps' spacing.
- The champion uses everyday words, and beats the old butcher on at least 30 of 40 sausages for each
  day. By hand, over 6,000 for each, that was 85% on Monday and at least 94% on the others.
- Typing the champion's words as the page lists them wins by the champion's margin, on eight sausages.
  Typing the old butcher's gives his score on seven. On 1,000, his list has the words and both scores
  of the cuts that he made.
- Hints and their limit, feathers, and writing and reading a save.
- After each event of a page test, a move that's being acted out is compared with the game that it
  led to.
- Through five whole days, each letter's color before a chop is compared with where it ends up. The
  bubble and the caption are read before four last cuts.
- That the last cut is acted out before the shop's sweep.
- Whether either list says to sweep up, and that asking for the champion's scrolls it into sight in
  three windows.
- Each sausage's champion's words stay up, whatever is opened or closed for another.
- That New sausage and Stuff another ask, and what they offer. At four stages of a day, no one press
  in the bar replaces a sausage.
- The keys can pick the same links as the mouse, and a word with a stray letter in it isn't sold.
- What a save depends on is pinned: 25 sausages, the menu, the everyday words, the dictionary
  and two saved weeks, one of which sold a weeded word. So are 20 days that were saved before there
  were rescues, and the first five champions' margins.
- The letters on the counter, on the pavement and in the bubble are read off the canvas's pixels,
  with shapes learned from another day's sausage. That leaves out J, Q, X and Z.
- The scores, the orders and the bubble's sentences are checked just before they're painted. On the
  canvas, tests read each order's initial, its length and the last figure of its price. They see only
  that the sentences take up room, and that each score is on its own side. They read a 3 and a 2 on
  the rescues' sign, and see the rosette's color. Other lettering on parcels and signs isn't read.
- In a playback, each letter is followed from frame to frame until it reaches its buyer or its stork.
- With long captions, the scene and the buttons are all in sight in 36 upright windows from 360 by
  550 up, with a mouse and with a touch screen, and in four wide ones from 640 by 360 up. In six
  tighter ones the scene is, though the buttons may need a scroll.
- A chop starts a noise, and none is started while the shop is muted. The test stands in for the
  speaker, so nothing tests that the browser really plays the noise.

The wait for the champion was only measured by hand. Over 25 Fridays in Chromium, a new sausage held
up the page for at most 0.12 seconds, or 0.37 with the processor slowed four times.

## The code

site/src/rules has the rules, with no vars or views. site/src/scene draws the canvas, play.stet has
the state, and the other files beside it are the views. rules/planner.stet proposes the champion's
steps, and the real rules then play them. A change to it moves the margins that earn a rosette.

Of Stet's parts it uses the look, dialogs and icons. It leaves widgets/shortcuts, since every letter
key is input and not a command, and extra/data_table, since the ledger is four short lists with
nothing to sort.

In site/src/words, menu.txt and everyday.txt were written for this game. dictionary.txt has the
American words of three to seven letters from the English spelling list that comes with Vim 9, less
some abbreviations and slurs, with its usual British spellings and a few additions. weeded.txt has
those of its words that customers refuse. A save holds only seeds and moves, so changing the first two
lists or how a sausage is stuffed, or taking a word out of the dictionary, changes the days that
people have under way. rules/saves.tests or rules/words.tests then fails. To weed a word, add it to
weeded.txt and leave it in the dictionary. offensive.txt has what a new sausage mustn't spell, and no
save depends on it.

The page from before rescues can't read a week that has one, and drops rosettes when it saves. That
matters after a rollback, or in a tab that's been open since then.

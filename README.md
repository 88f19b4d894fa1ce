# Scraps for the Storks

This is a word game on a canvas. You chop words for customers from a long sausage of letters, and the
marabou storks outside spell their own with your offcuts. Try to earn more than they score, from
Monday's two storks to Friday's five.

**The dictionary's license is unconfirmed, and has to be settled before publishing.** It comes from
Vim 9's English spelling list.

## Starting it

It's written in Stet, whose pages are experimental, and it has only been tried in Chromium.

    stet run --watch    # serves it at http://127.0.0.1:8080, with Node 22.15 or later
    stet test           # the page's tests need Chromium
    stet prove

## How to play

Click or type the letters of a word, and press Chop or Enter. Backspace puts back a letter, and Esc
puts back all. A typed letter picks its nearest link, and → and ← move it to another. To rescue a
scrap from the pavement, click it, or type its letter and press ↓. The browser keeps your week.

Everyone's first Monday begins A O R A N H G E, and can be won like this:

1. Type ORANGE. The caption says "Chef Amara will pay 21 for ORANGE." Press Enter, and the A and H
   that you skipped fall to the pavement.
2. Cut VAN, BRAVE and HAMMER in the same way. You now have 63, and the storks have nothing.
3. Type HAIR. The storks' bubble shows that they'd eat HEART for 10 points. Chop it anyway.
4. Cut BED. No order can be cut from what's left, so the shop sweeps up by itself. You beat the storks
   79 to 10, and earn three stars.

## The rules

### Cutting

Every letter is in exactly one place: the counter, a parcel, the pavement or a stork. A word reads
along the sausage, and all that it skips, before it or inside it, falls to the pavement.

Three of five customers are at the counter. They order 3, 4, 5, 6 and 7 letters, and pay 6, 10, 15, 21
and 28. Whoever is served goes to the back of the line.

Customers refuse slurs and abbreviations like any unknown word, and these don't keep the shop open. A
word with an ordinary harmless sense stays, such as PADDY, and so does a short form that people say,
such as LAB. The weeding is by hand, and may miss some. A day that was saved with a weeded word loses
no move, but once that cut is undone, it can't be made again.

Undo is free. Each try at a sausage has three hints, which look only one cut ahead and never use a
rescue. Seeing the same one again is free.

### Typing

Typing a word and pressing Enter never sells it with a letter left out, unless that letter was typed
with Alt or Ctrl+Alt. A letter that isn't further along, even one such as É, stops the word. Its notice
stays, later letters pick nothing, and nothing can be chopped. Backspace takes back just that letter,
and anything else that changes or puts back the picks ends the stop too. Any letter calls off Close
shop, even one that stops the word, and so does any click on a scrap.

### Rescues

A word may include one scrap that lay on the pavement before the cut, at any place among its links. The
scrap counts toward the length and the price, and goes in the parcel, so no stork eats it. Each try at
a sausage has three rescues. Chopping spends one, and undoing that cut gives it back.

A click adds a scrap after the links picked so far, and a second click puts it back. A link that's
clicked later follows the scrap if it's further along than those were, and otherwise goes before it. A
typed letter always goes last. ↓ swaps the word's last letter for a scrap, or rescues the letter that
has stopped the word. → and ← don't move a scrap, but Backspace puts one back as it would a link.

A second scrap, a fourth rescue, or a letter that isn't on the pavement is refused with a notice. The
word stays as it was, and so does a stop.

### The storks

After each move the storks take the longest of their words that the scraps can spell, breaking ties
alphabetically, and repeat until there's none. A letter scores a point for each stork.

Their meal is previewed before the move. While none is coming, a feather marks each letter that would
finish a word. They don't ask the butcher to drop something while scraps are about to fall.

### Sweeping up

The day ends when the counter is bare. You may close early, which sweeps what's left to the storks. The
shop sweeps up by itself just when a cut leaves links from which no order can be cut, even with a
rescue that's left. The day then ends as it would with Sweep up. Only a cut sets that off, so a day
still waits for Sweep up if it was saved with only the sweep left, or left so by undoing a weeded word.
The chalkboard says "Sold out" only if a cut bared the counter.

A cut and the shop's own sweep are previewed together. The bubble shows the whole meal, with the cut's
words first, and never asks for a letter. Each link and scrap is colored for where it will end up, and
none has a feather. The caption begins "With the sweep after it," and lists that meal, or says that the
storks go hungry. The cut is then acted out before the sweep, and the storks eat after each.

Undo of a sweep that was the only move left takes back the cut before it too, with any rescue. After
closing early, it takes back just the sweep.

### Stars and rosettes

Every sausage can be won with everyday words, as the old butcher does it. A win earns one star, half of
his margin earns two, and all of it earns three. Each day keeps its best.

The champion's margin is what a well-planned day wins by, with everyday words and up to three rescues.
It's always the same for a sausage, and never below the old butcher's, but it may not be the best
possible. It's shown wherever the stars' goals are. A move that ends the day with at least that lead
earns a rosette, which is kept as stars are. A day that ended before there were rosettes has none until
its last move is made again.

The old butcher's words are offered whenever a day has ended, and the champion's when it has ended with
three stars. Cutting either list as shown ends with the score that's given for it, which wins by exactly
that margin. Each letter is its nearest link, as typing picks it, unless it's marked as rescued or a
note says that it's further along. A list says to sweep up only if the shop would still be open after
its last word.

Asking for the champion's words scrolls the page just far enough to show them all. They stay up for
that sausage until you close them or reload, even while you try it again, and whatever you do on other
days.

### New sausages

Everyone starts with the same five sausages, and none is replaced without asking. New sausage and Stuff
another ask the same question. If the day isn't on its first sausage, that also offers to go back to
that one, uncut and with three hints. Stars are kept.

Starting over quietly passes over any sausage whose consecutive links, read forward, spell a word on a
short list of slurs and obscenities, even inside a harmless word. The list is made by hand, and may
miss some. Every seed keeps its letters, so a day that was saved on such a sausage stays on it, even
for another try.

### Tabs and saves

Tabs share the week. If one has missed another's change to the day, its next move, undo or hint isn't
made, and it shows the newer game. The same goes for either way of replacing the sausage, if another
tab has changed the game while the question was up. If the saved week can't be read, the page says so
and starts a new one.

### Windows

The controls never cover the scene. In a window under 600 pixels high and wider than it's high, they
stand beside it. In an upright window from 360 by 550 up, the scene and the buttons are all in sight,
and links are never under 20 pixels from middle to middle. At 360 by 550, up to twelve scraps are that
far apart too. Under 630 pixels high, a phone drops the title.

## Limits

- A letter that's typed with Alt or Ctrl+Alt is ignored, so PATÉ typed that way sells PAT.
- After a click on the caption or the page's margin, Enter doesn't chop until a letter is typed.
- After a day's end, a second press on the right of Undo can land on Hint.
- At 1024 by 600 with a touch screen, the buttons need a scroll. They may in a window under 360 by 550
  too, and at 400 by 300 the page scrolls sideways.
- The old butcher's list goes away on Try again.

## How far it's checked

### What's proved

These hold for every sausage and every saved list of moves, even a damaged one. A move is a cut or a
sweep. The proofs don't rule out a crash or an endless loop.

- Each letter is in exactly one of the four places, and every word is spelled by the letters in it.
- The storks eat by their rule, and never leave one of their words on the pavement.
- A cut drops all that it skips, and never a picked letter or one past the last that's picked. It's
  accepted exactly when it has an ordered length, is in the dictionary and isn't weeded, and one that's
  refused changes nothing. Weeding a word never stops a saved cut from replaying.
- A rescue also needs its scrap to be on the pavement already, and fewer than three rescues before it.
  It spends one, and no other move does. No word has two letters that aren't from the counter. The
  storks eat from all the other scraps, and the rescued one stays in just one parcel.
- By the time that you can move again or the day has ended, the storks have eaten just the words that
  were previewed, in that order, and every other letter is where the preview said. That takes in the
  shop's own sweep. The day's saved moves lead back to the same game.
- The shop never closes by itself while any cut would be accepted. When it does close, the day ends as
  Sweep up would end it. Undo takes back the latest move exactly, and the cut before it too if that
  move was a sweep and the shop had found no order to cut. That the shop always notices when there's
  no order left is only tested.
- The takings are the parcels' prices, and the storks have a point each for every letter eaten. Every
  sale earns something, and a move that drops nothing gives the storks nothing.
- The line has each customer once. The buyer goes to the back, the next takes that spot, and the others
  at the counter stay put.
- The move that ends the day earns its stars and its rosette as the rules say. Nothing else gives them,
  and nothing takes them away.
- The sausage that's chosen for a draw spells no word of offensive.txt, and a draw that spells none
  stands. That Start over deals that sausage, and that the first five spell none, is only tested.
- A move, an undo, a hint or starting over never touches another day, and is refused if the day has
  changed since the player saw it. Starting over clears the moves, and gives back three hints.

Those proofs cover the rules, up to `Week.apply`, and not the page around them. Of the page, it's
proved that drawing an order writes nothing but its customer's name, length and price. The compiler
also checks that the page saves only to change a day's play, to switch days and to mute, and that
nothing but the question calls the code that replaces a sausage.

### What's checked as the page runs

- A sausage can be won, since the old butcher's cuts are played each time that one is stuffed.
- The champion's margin can be reached, and is no less than the old butcher's. The champion's words are
  played by the rules, with a sweep of any rest, and the lead that they end with is the margin.
- Each list of words gives its score. It's played as it's listed, notes included, and the score that's
  shown is the one that it ends with. The code that plays a list is only tested.

### What's only tested

Everything else is only tested. That includes hints, feathers, writing and reading a save, the
champion's use of everyday words, and that the page makes the move that you picked, shows the rules'
answers, acts them out and saves the result. Whole days are compared with a plain model, and runs of
moves and undos with a stack of games. The tests have these gaps:

- They read the letters on the counter, on the pavement and in the bubble off the canvas's pixels, but
  not J, Q, X or Z.
- They check the scores, the orders, the closing sign's headline and the bubble's sentences just before
  those are painted. On the canvas they read only the count of rescues and each order's initial, length
  and last figure. They see that the sentences take up room, that each score is on its own side, and
  the rosette's color. Other lettering on parcels and signs isn't read.
- They try only a sample of windows. In the tightest, only the scene has to be in sight.
- They stand in for the speaker, so nothing tests that the browser really plays a noise.
- They don't time the wait for the champion, which briefly holds up the page on a new sausage.

## The code

It's all in site/src. A module's tests are beside it, and the other page tests are named for their
subjects. Each helpers.tests has what the tests share.

| Where | What it has |
|-|-|
| rules/ | These are the rules and their proofs, with no vars or views. game.stet makes one move, search.stet looks for a cut, and turn.stet adds the shop's own sweep. draft.stet edits the word that's being picked, days.stet stuffs the sausages, and week.stet is what's saved. |
| today.stet | It holds the saved week, and what follows from it about the day. |
| picking.stet | It holds the move that's being lined up, its forecast and any notice. |
| play.stet, dealing.stet | They change the week, by a move, an undo, a hint or another sausage. |
| acting.stet, sound.stet | They act out the latest turn, and make its noises. |
| captions.stet | It has the sentences under the scene. |
| app.stet and the rest | These are the views. stage.stet has the canvas, which scene/ draws. |
| words/ | These are the word lists. |

Of Stet's parts it uses the look, dialogs and icons. It leaves widgets/shortcuts, since every letter key
is input and not a command, and extra/data_table, since the ledger is four short lists with nothing to
sort.

menu.txt, which has the storks' words, and everyday.txt were written for this game. dictionary.txt has
the American words of three to seven letters from Vim's list, less some abbreviations and slurs, with
its usual British spellings and a few additions.

### Changes that would harm a save

A save holds only seeds and moves. So changing menu.txt, everyday.txt or how a sausage is stuffed, or
taking a word out of the dictionary, changes the days that people have under way. rules/saves.tests or
rules/words.tests then fails, since they pin those lists, some sausages and some older saves. To have
customers refuse a word, add it to weeded.txt and leave it in the dictionary. No save depends on
offensive.txt.

rules/planner.stet proposes the champion's words, so a change to it moves the margins that earn a
rosette. rules/champion.tests pins the first five.

The page from before rescues can't read a week that has one, and drops rosettes when it saves. That
matters after a rollback, or in a tab that's been open since then.

# Scraps for the Storks

A word game on a canvas. You chop words for customers from a long sausage of letters, and the
marabou storks outside spell their own with your offcuts. Earn more than they score, from Monday's
two storks to Friday's five.

    stet run --watch    # serves it at http://127.0.0.1:8080, with Node 22.15 or later
    stet test           # the page's tests need Chromium
    stet prove

Click or type the letters of a word, and press Chop or Enter. Backspace puts back a letter, and Esc
puts back all. Before you chop, the storks' bubble shows what they'd eat. The browser keeps your week.

It's written in Stet, whose pages are experimental. It has only been tried in Chromium.

## The rules

- Every letter is in exactly one place: the counter, a parcel, the pavement or a stork.
- A word reads along the sausage, and may skip letters. All that it skips, before it or inside it,
  falls to the pavement.
- Three of five customers are at the counter. They order 3, 4, 5, 6 and 7 letters, and pay 6, 10,
  15, 21 and 28. Whoever is served goes to the back of the line.
- After each move the storks take the longest of their words that the scraps can spell, breaking
  ties alphabetically, and repeat until there's none. A letter scores a point for each stork.
- Their meal is previewed before the move. While none is coming, a feather marks each letter that
  would finish a word.
- The day ends when the counter is bare. Closing early sweeps what's left to the storks.
- Every sausage can be won with everyday words. A win earns one star, half of the old butcher's
  margin earns two, and all of it earns three. Each day keeps its best.
- Undo is free. Each try at a sausage has three hints, which look only one cut ahead.

SPEC.md leaves two things open. I took "whatever lies between" to include letters inside a word, and
let a meal be several words.

## What's proved, and what's tested

These are proved of the rules, in site/src/rules/game.stet and storks.stet, for every sausage and
every move that returns:

- Each letter is in exactly one of the four places, and every word is spelled by the letters in it.
- Each word that the storks eat is the longest then available, with ties going by the alphabet, and
  they stop only when none is left.
- A move parcels, drops and feeds just what its preview gave.
- A cut never drops a picked letter, or one past the last that's picked.
- A cut is accepted exactly when it has an ordered length and the dictionary says that it's a word,
  and one that's refused changes nothing. Looking a word up is only tested.

The rest is only tested: the scores, the line of customers, the stars, hints, feathers, undo and
saving, and that the page shows the same preview and game as the rules hold. Whole days are compared
with a plain model, and page tests read back the captions, the ledger and the canvas's colors. The
score and the storks' bubble are checked just before they're painted, but no test reads lettering
off the canvas, or listens to the sound. That a sausage can be won is checked each time one is
stuffed.

## The code

site/src/rules has the rules, with no vars or views. site/src/scene draws the canvas, play.stet has
the state, and the other files beside it are the views.

Of Stet's parts it uses the look, dialogs and icons. It leaves widgets/shortcuts, since every letter
key is input and not a command, and extra/data_table, since the ledger is four short lists with
nothing to sort.

In site/src/words, menu.txt and everyday.txt were written for this game. dictionary.txt has the
words of three to seven letters from the English spelling list that comes with Vim 9, less the
abbreviations and slurs that I found. Check that list's license before you publish the page. A save
holds only seeds and moves, so changing the first two lists, or how a sausage is stuffed, changes
the days that people have under way.

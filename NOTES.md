# Notes
## Open questions
None.

## What must always hold
1. With three crows or fewer on each signal at each tower, the proclamation arrives letter for letter.
2. Four crows on a signal are always noticed: it's reported as unreadable, and never misread.
3. A tower reads only what its shutters show. It never changes more than three of them to get a
   reading, however many crows there are.
4. Crows on one signal never harm another.
5. I can't roost more crows than I have, and none of my flock goes missing.
6. Every day's forgery can be made with that day's flock, so the hawk stops at par.
7. Checking every codeword against every jam of up to three shutters takes seconds at most.
8. The check decodes every jammed word on its own, with the towers' decoder. No word uses another's
   syndrome or answer.
9. When the keeper finishes, the checks that fail, plus one for a trial flip, come to the number of
   shutters corrected, or to four if the signal is unreadable.
10. `check` never counts a case with over four crows as a promise kept.
11. On any day, following the raven for every signal at every tower makes the perfect forgery, and
    spends exactly par.
12. No play makes the perfect forgery with fewer crows than par.
13. Whenever a day starts or restarts, my crows and those that the heading says were scared off add
    up to that day's usual flock. Without the hawk I have them all, and the screen never speaks of him.
14. When the raven marks a signal or says to wait, he tells me to call back just as many crows as
    are on it and off his marks, if any are. He speaks of calling crows back at no other time.
15. Once I've sent from Rook's Tor, the day counts the same whether I watch, skip, restart or quit
    by `q`. Leaving it before then counts nothing.
16. On any day, a perfect forgery outscores every imperfect play in which the raven marked the same
    signals.

## Other rules
### The command and the decoder
- The game exits with 0 after q, 130 after Ctrl-C and 1 if there's no terminal. After SIGTERM it
  brings back the cursor, prints no score and ends by that signal.
- A bad command line is refused whether or not there's a terminal. With `check`, even `--day 1` and
  `--hawk 0` are refused. In a game, `--hawk 0` is the same as leaving it out.
- `check --crows N` takes 0 to 24. Past four it ends with two lines: the cases of up to four crows,
  in which the promise was kept, and the total of the other rows.
- The decoder may hold a word as four rows of six shutters, and have about 1 KB of tables that are
  each indexed by one row or a weight. It may not have a table of whole syndromes, or a variable for
  each shutter.

### The score
- Damage to a signal that the crows agree with scores nothing.
- The reckoning gives the true number of spare crows, though only 20 of them can score.
- A day can be played again until I go on from it, and the last one from the finale too. It counts
  once, at its best. Nothing is saved.

### The screen
- Everything fits 80 by 24, with the heading and the town's cry whole. In a smaller window, q and
  Ctrl-C still quit.
- Rows of over 15 signals slide together to keep the selected one in view, and `«` or `»` shows where
  there's more. At the reckoning they show their start.
- Free crows that don't fit the panel are counted and not drawn.
- The replay and the raven's marks can be read without color. A mark hides no crow, shutter, net or
  cursor.
- The selected signal, and no other, is highlighted in the row of what the tower has.
- In "The crows want", the signals to be changed stand out, and the rest are dim.
- A crow on a shutter that looks shut is drawn filled in, and one on a shutter that looks open isn't.
- While a lost signal is selected, on any day, the advice says to choose another or start again. A
  refusal or the raven's words take its place.
- The heading says nothing of the hawk on a day when he has scared none off.

### The replay
- The twelfth lamp, for the parity check, is named and set apart from the ring's eleven. It shows
  `?` until the keeper makes that check.
- For an unreadable signal, nothing is marked as corrected, and the closing line says that it would
  take four corrections, which is one too many.

### A day of your own
- In its texts, a to z count as capitals. The shorter text is filled out with spaces at its end. A
  text may begin with a dash, or be all spaces.
- These are refused: one text without the other; a text that's empty or too long; a character
  outside the alphabet, which is shown; texts that come out the same; anything but three known nets;
  `--nets` without the texts; and any of the three options with `--day`.
- The heading says "Your own day", and the advice gives the par and the raven's key. Only this day's
  reckoning has "Par" and "Crows spent", and there Enter does nothing.

### The raven
- He can be asked while crows can roost, on any day, and takes the signal as this tower has it. He
  gives the first answer that applies: it's lost; it already reads as the crows want; it can't be
  forged now, for the nets or for want of crows, counting those that roost; wait, since no cheapest
  way uses this tower; or his marks for this tower, with the crows needed here and in all.
- Of the cheapest ways that keep the most of my crows, he marks one with the fewest crows here.
- A signal's marks stay until the proclamation is sent, he's asked about it again, or the day
  restarts, so the replay has none. His words stay until the next key, but outlast the rules screen
  and keys that the game doesn't use.
- He charges once for a signal that he has marked, however often he's asked and at whichever tower.
  His other answers are free, and restarting the day clears the charge.
- Starting and asking take no wait that a player would notice.

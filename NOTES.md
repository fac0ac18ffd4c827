# Notes
## Open questions
None.

## What must always hold
1. With three crows or fewer on each signal, the proclamation arrives letter for letter.
2. Four crows on a signal are always noticed: it's reported as unreadable, and never misread.
3. A tower reads only what its shutters show. It never changes more than three of them to get a
   reading, however many crows there are.
4. Crows on one signal never harm another.
5. I can't roost more crows than I have, and none of my flock goes missing.
6. Every day's forgery can be made with that day's flock, hawk or no hawk.
7. Checking every codeword against every jam of up to three shutters takes seconds at most.
8. The check decodes every jammed word on its own, with the towers' decoder. No word uses another's
   syndrome or answer.
9. When the keeper finishes, the checks that fail, plus one for a trial flip, come to the number of
   shutters corrected, or to four if the signal is unreadable.
10. `check` never counts a case with over four crows as a promise kept.
11. On any day, following the raven for every signal at every tower makes the perfect forgery, and
    spends exactly par.
12. No play makes the perfect forgery with fewer crows than par.
13. The crows that I start a day with, and those that the heading says were scared off, add up to
    that day's usual flock.
14. Without the hawk, every day has its usual flock, and nothing on the screen speaks of him.
15. When the raven marks a signal or says to wait, he tells me to call back just as many crows as
    are on it and off his marks.
16. Once I've sent from Rook's Tor, the day counts the same whether I watch, skip, restart or quit
    by `q`.
17. On any day, a perfect forgery outscores every imperfect play in which the raven marked the same
    signals.

## Other rules
- An unreadable signal stays lost. The towers after it pass on a blot in its place, and nobody asks
  for it again.
- "Three crows or fewer on each signal" are counted at each tower, since every tower puts a signal
  right before it passes it on.
- The decoder may hold a word as four rows of six shutters, and have about 1 KB of tables that are
  each indexed by one row or a weight. It may not have a table of whole syndromes, or a variable for
  each shutter.
- The replay may use the slower ring, so long as it finds the same errors as the tower.
- Crows on a signal that was put right fly home, and can roost again at the next tower. Crows that
  blot a signal or fool a tower are spent for the day.
- No crow can roost on a signal that's already lost. While one is selected, on any day, the advice
  says to choose another or start again. A refusal or the raven's words take its place.
- Damage to a signal that the crows agree with scores nothing, and loses the perfect bonus.
- The reckoning gives the true number of spare crows, though only 20 of them can score.
- A day can be played again until you go on from it, and counts once, at its best. Nothing is saved.
- While a replay lasts, the heading keeps the old score. Leaving a day before I've sent from Rook's
  Tor counts nothing.
- The last two of the five days can only be forged by fooling two towers in turn with the same signal.
- Only signals with crows on them are shown being decoded.
- The replay has a twelfth lamp, for the parity check, which is named and set apart from the ring's
  eleven. The keeper makes that check last, once the trap has closed. Until then its lamp shows `?`,
  and "Checks that fail" doesn't count it.
- The parity check fails if an odd number of the 24 shutters would be shut after putting right those
  that the ring caught, a trial flip included.
- For an unreadable signal, nothing is marked as corrected, and the closing line says that it would
  take four corrections, which is one too many.
- The replay fits 80 by 24, and can be read without color.
- The selected signal, and no other, is highlighted in the row of what the tower has.
- In "The crows want", the signals to be changed stand out, and the rest are dim.
- A crow on a shutter that looks shut is drawn filled in, and one on a shutter that looks open isn't.
- In a window that's smaller than 80 by 24, the game waits. q and Ctrl-C still quit.
- The game exits with 0 after q, 130 after Ctrl-C, 1 if there's no terminal and 2 for a bad option.
- `check` refuses each of the game's options with exit 2 and a reason, even `--day 1`.
- `check --crows N` takes 0 to 24. Past four it only counts, since nothing is promised there. It
  then ends with two lines: the cases of up to four crows, in which the promise was kept, and the
  total of the other rows.

### A day of your own
- Each text has 1 to 60 characters of the alphabet, in which a to z count as capitals. The shorter
  is filled out with spaces at its end. A text may begin with a dash, or be all spaces.
- These are refused with exit 2 and a reason, terminal or no terminal: one text without the other; a
  text that's empty or too long; a character outside the alphabet, which is shown; texts that come
  out the same; anything but three known nets; `--nets` without the texts; and any of the three
  options with `--day` or `check`.
- Par is the fewest crows that make the whole forgery, at any of the three towers, around their
  nets. The usual flock is par plus three.
- The heading says "Your own day", and the advice gives the par and the raven's key. Only this day's
  reckoning has "Par" and "Crows spent". There Enter does nothing, and no finale or rank follows.
- Everything fits 80 by 24. Rows of over 15 signals slide together to keep the selected one in view,
  and `«` or `»` shows where there's more. At the reckoning they show their start, and the town's
  cry is whole. Free crows that don't fit the panel are counted and not drawn.

### The raven
- While crows can roost, on any day, `a` asks about the selected signal, as this tower has it. He
  gives the first answer that applies: it's lost; it already reads as the crows want; it can't be
  forged now, for the nets or for want of crows, counting those that roost; wait, since no cheapest
  way uses this tower; or his marks for this tower, with the crows needed here and in all.
- He speaks of calling crows back only when he marks or says to wait, and there are some to call.
- He weighs one signal at a time against the whole flock, so his marks on several may need more
  crows than I have. The owner has settled that.
- Of the cheapest ways that use this tower, he marks one that keeps the most of the crows already on
  the signal. Of those, he takes one with the fewest crows here.
- He moves no crow. A signal's marks stay until the proclamation is sent, he's asked about it again,
  or the day restarts, so the replay has none. His words stay until the next key, but may outlast the
  rules screen, and keys that do nothing. The owner has settled that.
- Without color, a mark can be seen, and hides no crow, shutter, net or cursor.
- Forging a signal that he has marked scores 10 in place of 20, however often he's asked and at
  whichever tower. His other answers are free, and restarting the day clears the charge.
- Starting and asking take no wait that a player would notice.

### The hawk
- `--hawk N` takes 0 to 5, alone, with `--day` or with a day of your own. In a game, 0 is the same as
  leaving it out. Any other N is refused with exit 2 and a reason, terminal or no terminal, and so
  is `--hawk` with `check`, even `--hawk 0`.
- Whenever a day starts or restarts, he scares N crows off its usual flock, or as many as leave par
  if that's fewer. His work never piles up.
- He never makes a forgery impossible. The owner has settled that he stops at par, and that the
  usual flocks stay.
- Crows that he has scared off aren't free, spare or spent, and the raven doesn't count on them.
- The heading gives the number that he did scare off today, as in "Scared off 2", unless it's 0. It
  fits 80 by 24, with the title, the day and the score whole.

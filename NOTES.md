# Notes
## What must always hold
1. With three crows or fewer on each signal, the proclamation arrives letter for letter.
2. Four crows on a signal are always noticed: it's reported as unreadable, and never misread.
3. A tower reads only what its shutters show. It never changes more than three of them to get a
   reading, however many crows there are.
4. Crows on one signal never harm another.
5. I can't roost more crows than I have, and none of my flock goes missing.
6. Every day's forgery can be made with that day's flock.
7. Checking every codeword against every jam of up to three shutters takes seconds at most.
8. The check decodes every jammed word on its own, with the towers' decoder. No word uses another's
   syndrome or answer.
9. When the keeper finishes, the checks that fail, plus one for a trial flip, come to the number of
   shutters corrected, or to four if the signal is unreadable.
10. `check` never counts a case with over four crows as a promise kept.

## Other rules
- An unreadable signal stays lost. The towers after it pass on a blot in its place, and nobody asks
  for it again.
- "Three crows or fewer on each signal" are counted at each tower, since every tower puts a signal
  right before it passes it on.
- The decoder may hold a word as four rows of six shutters, and have about 1 KB of tables that are
  each indexed by one row or a weight. It may not have a table of whole syndromes, or a variable for
  each shutter.
- The replay may use the slower ring, so long as it finds the same errors as the tower.
- Crows on a signal that was put right fly home, and can roost again at the next tower. Crows that
  blot a signal or fool a tower are spent for the day.
- No crow can roost on a signal that's already lost.
- Damage to a signal that the crows agree with scores nothing, and loses the perfect bonus.
- A day can be played again until you go on from it, and counts once, at its best. Nothing is saved.
- The last two days can only be forged by fooling two towers in turn with the same signal.
- Only signals with crows on them are shown being decoded.
- The replay has a twelfth lamp, for the parity check, which is named and set apart from the ring's
  eleven. The keeper makes that check last, once the trap has closed. Until then its lamp shows `?`,
  and "Checks that fail" doesn't count it.
- The parity check fails if an odd number of the 24 shutters would be shut after putting right those
  that the ring caught, a trial flip included.
- For an unreadable signal, nothing is marked as corrected, and the closing line says that it would
  take four corrections, which is one too many.
- The replay fits 80 by 24, and can be read without color.
- The selected signal, and no other, is highlighted in the row of what the tower has.
- In "The crows want", the signals to be changed stand out, and the rest are dim.
- A crow on a shutter that looks shut is drawn filled in, and one on a shutter that looks open isn't.
- In a window that's smaller than 80 by 24, the game waits. q and Ctrl-C still quit.
- The game exits with 0 after q, 130 after Ctrl-C, 1 if there's no terminal and 2 for a bad option.
- `check --crows N` takes 0 to 24. Past four it only counts, since nothing is promised there. It
  then ends with two lines: the cases of up to four crows, in which the promise was kept, and the
  total of the other rows.

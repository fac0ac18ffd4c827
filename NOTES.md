# Notes
## Open questions about the spec
- The spec doesn't say what becomes of an unreadable signal. Here it's lost for good: the towers
  after it pass on a blot in its place, and nobody asks for it again.
- "Three crows or fewer on each signal" is taken to mean at each tower, since every tower puts a
  signal right before it passes it on.
- "Working on the whole word with bit operations" and "no large tables" are taken to allow a word
  held as four rows of six shutters, and about 1 KB of tables that are each indexed by one row or a
  weight. They're taken to rule out a table of whole syndromes, and a variable for each shutter.
- "Watch the next tower recover the signal" is taken to allow a replay by a slower kind of error
  trapping than the tower's own, since the two always come to the same reading.
- Should the replay show the twelfth check? It shows the ring's eleven, and not the parity check
  that covers the bottom right shutter. So one crow there gives "Checks that fail 0" beside
  "Corrected 1", and with four crows the trap seems to close just before "Unreadable!". A twelfth
  lamp would explain both.
- Should `check` count cases with over four crows in its last line? `--crows 5` says that the towers
  "kept their promise in all 227,143,680 cases", though 174,096,384 of those fooled a tower, where
  nothing is promised. It could count just those with up to four.

## What must always hold
1. With three crows or fewer on each signal, the proclamation arrives letter for letter.
2. Four crows on a signal are always noticed: it's reported as unreadable, and never misread.
3. A tower reads only what its shutters show. It never changes more than three of them to get a
   reading, however many crows there are.
4. Crows on one signal never harm another.
5. I can't roost more crows than I have, and none of my flock goes missing.
6. Every day's forgery can be made with that day's flock.
7. Checking every codeword against every jam of up to three shutters takes seconds at most.
8. The check decodes every jammed word on its own, with the towers' decoder. No word uses another's
   syndrome or answer.

## Other rules
- Crows on a signal that was put right fly home, and can roost again at the next tower. Crows that
  blot a signal or fool a tower are spent for the day.
- No crow can roost on a signal that's already lost.
- Damage to a signal that the crows agree with scores nothing, and loses the perfect bonus.
- A day can be played again until you go on from it, and counts once, at its best. Nothing is saved.
- The last two days can only be forged by fooling two towers in turn with the same signal.
- Only signals with crows on them are shown being decoded.
- In a window that's smaller than 80 by 24, the game waits. q and Ctrl-C still quit.
- The game exits with 0 after q, 130 after Ctrl-C, 1 if there's no terminal and 2 for a bad option.
- `check --crows N` takes 0 to 24. Past four it only counts, since nothing is promised there.

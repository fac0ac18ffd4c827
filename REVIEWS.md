# Reviews
## 2027-01-06, at 8a3329b
No bug found.

### For the owner to decide
1. **Should the hawk be able to go below par?** `--day 3 --hawk 5` starts with all 24 crows and
   says nothing of him, and days 4 and 5 are untouched too. `--hawk 5` takes 3 on day 1 and 1 on
   day 2. The ticket asks for N every day. This is deliberate, and is NOTES.md's open question.
2. **Should one blot outscore a perfect forgery?** With `--say` of 60 `A`s and `--want` of 60 `_`s,
   four crows on one signal and nothing else scores 455, as 449 crows are spare. Following the raven
   to the perfect forgery scores 353. Both follow the written scoring.
3. **Should the raven say to call back a stray crow?** On day 1, roost on the top left shutter and
   ask. He says "Roost on my marks. That's 5 crows here, and 5 in all." Add those five and send, and
   the signal is unreadable. README.md says to roost on just his marks, but the screen doesn't.

### What was tried
- 523 random games of the built program on a terminal, against a separate model of the rules. They
  covered all five days, hawks of 0 to 5, and days of your own with 1 to 60 characters and random
  nets, with wasted crows, replayed days and 11,192 questions to the raven. The shutters, marks,
  answers, headings, pars and scores all agreed.
- Every row of `check --crows 24` agrees with counts worked out from the Golay code's weights.
- Bad, repeated and clashing options, texts that look like options, control characters and bad UTF-8.
- Windows from 1 by 1 to 1000 by 500, keys while the game is hidden, pasted text, stray escapes,
  300 questions at once, Ctrl-Z and `fg`, Ctrl-C, four signals, and piped input and output.
- Too small to count: the raven's words outlast `?` and keys that do nothing, though NOTES.md says
  "until the next key". `--day 3 check` ignores the day. `check --help` lists options that it refuses.

### What's called proved
No claim says that a day is played with its own nets, or that play leaves a day of your own as it
was made. All 143 claims still proved in a copy with three slips: every day started without its
nets, the hawk's work piled up as a day of your own was restarted, and Enter went on from that day
to day 2. The committed program does none of these. README.md is corrected in the next commit.

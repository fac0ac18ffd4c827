# Reviews
## 2027-01-06, at 8a3329b
No bug found.

### For the owner to decide
1. **Should the hawk be able to go below par?** `--day 3 --hawk 5` starts with all 24 crows and
   says nothing of him, and days 4 and 5 are untouched too. `--hawk 5` takes 3 on day 1 and 1 on
   day 2. The ticket asks for N every day. This is deliberate, and is NOTES.md's open question.
2. **Should one blot outscore a perfect forgery?** With `--say` of 60 `A`s and `--want` of 60 `_`s,
   four crows on one signal and nothing else scores 455, as 449 crows are spare. Following the raven
   to the perfect forgery scores 353. Both follow the written scoring.
3. **Should the raven say to call back a stray crow?** On day 1, roost on the top left shutter and
   ask. He says "Roost on my marks. That's 5 crows here, and 5 in all." Add those five and send, and
   the signal is unreadable. README.md says to roost on just his marks, but the screen doesn't.

### What was tried
- 523 random games of the built program on a terminal, against a separate model of the rules. They
  covered all five days, hawks of 0 to 5, and days of your own with 1 to 60 characters and random
  nets, with wasted crows, replayed days and 11,192 questions to the raven. The shutters, marks,
  answers, headings, pars and scores all agreed.
- Every row of `check --crows 24` agrees with counts worked out from the Golay code's weights.
- Bad, repeated and clashing options, texts that look like options, control characters and bad UTF-8.
- Windows from 1 by 1 to 1000 by 500, keys while the game is hidden, pasted text, stray escapes,
  300 questions at once, Ctrl-Z and `fg`, Ctrl-C, four signals, and piped input and output.
- Too small to count: the raven's words outlast `?` and keys that do nothing, though NOTES.md says
  "until the next key". `--day 3 check` ignores the day. `check --help` lists options that it refuses.

### What's called proved
No claim says that a day is played with its own nets, or that play leaves a day of your own as it
was made. All 143 claims still proved in a copy with three slips: every day started without its
nets, the hawk's work piled up as a day of your own was restarted, and Enter went on from that day
to day 2. The committed program does none of these. README.md is corrected in the next commit.

## 2027-01-06, again, at a098355
No bug found. This review looked where the one above didn't, and its three questions still stand.

### For the owner to decide
1. **Should the raven warn when the flock can't fill all his marks?** With `--day 2 --hawk 1`, blot
   the third signal with four crows at the Palace. At Gallows Hill he marks nine shutters for "SH"
   and five for "OO", with ten crows left, and never says that only one of them can be forged. This
   follows NOTES.md, where he weighs one signal at a time against the whole flock.
2. **Should quitting during the last replay count the day?** On day 1, forge "FL" at Rook's Tor and
   send. When the town's keeper says "Forged!", `q` prints "The crows scored 0." With one more Enter
   before the `q`, it prints 73.

### What was tried
- The replay in the built program, read off the screen and compared with a separate decoder. One jam
  for each of the 4,096 syndromes gave the right shutters, corrections, count of failed checks and
  closing line, on random days of 30 signals and at all three towers.
- 360 more replays left to run at their own pace, 5,666 frames in all. Each turn's lamps, trap and
  trial flips were right, and no turn was skipped. Also `?`, `r` and a held key during a replay.
- In tmux at 80 by 24: the longest cry, the hawk's heading, nets, a lost signal and the raven's
  marks. The shell's screen and terminal settings came back after `q`.
- `TERM` unset, `dumb`, `vt100` and `linux`, `LANG=C`, `NO_COLOR`, a terminal with no size, keypad,
  function and kitty keys, and hanging up in three scenes, with SIGHUP ignored and not.
- Day 1 played 3,000 times in one game, which stayed at 73 points and under 4 MB. The last day
  played again from the finale. An idle game used no processor time that could be measured.
- `check` gives the same counts on one, three and four cores, and under valgrind, which has no
  AVX-512. If its output is full or closed, it says so and fails.
- Too small to count: a line feed (Ctrl-J) isn't Enter, and an Enter typed before the game has
  started is dropped. An arrow key whose bytes arrive 80 ms apart acts as `[`, though 40 ms is fine.

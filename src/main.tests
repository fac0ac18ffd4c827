// These tests run the real main on a simulated machine.
import extra/tui
import server/scenarios { CommandResult, HostProcess, becomes_true, run_command, start_command }
import ./golay { Shutters }
import ./planner

// This is long enough for the keeper to finish with any signal.
const replay_time = 20s

fn screen_of(app: HostProcess) -> Text {
  var pane = tui.Pane.new(80, 24, 0)
  _ = pane.push(app.terminal_output().bytes)
  pane.frame(0).text()
}

// Types the keys, and waits for the screen to show `expected`.
fn press(app: HostProcess, keys: Str, expected: Str, time_limit: Duration = 1s) {
  app.type_text(keys)
  expect becomes_true(time_limit, () => screen_of(app).contains(expected))
}

// Presses q, and returns the score that's printed.
fn score_on_quitting(app: HostProcess) -> Int? {
  app.type_text("q")
  expect app.wait_for_exit(1s) == 0
  screen = screen_of(app)
  screen.trim().strip_prefix("The crows scored ")?.strip_suffix(".")?.to_int()
}

// What's shown once the rules are put away.
fn first_screen(arguments: Str) -> Text {
  app = start_command(arguments, has_terminal: true)
  press(app, "\r", "? help  q quit")
  screen = screen_of(app)
  app.type_text("q")
  expect app.wait_for_exit(1s) == 0
  screen
}

// Walks the cursor over the whole tower and back to the top left, and roosts on these shutters.
fn keys_to_roost(jam: Shutters) -> Text {
  var keys = ""
  for shutter in 0..24 {
    if jam & (0x80_0000 >> shutter) != 0 { keys += " " }
    keys += if shutter % 6 == 5 { "lj" } else { "l" }
  }

  keys
}

fn keys_to_forge(day: days.Day, at: Size) -> Text {
  jam = planner.jam_between(day.proclamation[at], day.forgery[at], :bare)
  keys_to_roost(jam else panic("there's no net"))
}

// Stands in for towers that keep their promise, but for one case with this many crows.
fn tally_with_a_slip(crows: survey.Crows, slips_at: survey.Crows) -> survey.Tally {
  kept = if crows <= 3 { survey.Tally { right: 9 } } else { survey.Tally { unreadable: 9 } }
  survey.Tally { ..kept, fooled: if crows == slips_at { 1 } else { 0 } }
}

test "check prints a row for each number of crows" with scenarios {
  scenarios.run(main, autostart: false, () => {
    stdout = """
      crows          cases     read right     unreadable         fooled
          0          4,096          4,096              0              0
          1         98,304         98,304              0              0
      The towers kept their promise in all 102,400 cases.

      """
    expect run_command("check --crows 1") == CommandResult { stdout }
  })
}

test "check stops at the row that breaks a promise, and exits with 1" with scenarios {
  slips_at = each(0..=4)
  scenarios.run(
    () => check(5, crows => tally_with_a_slip(crows, slips_at)),
    autostart: false,
    () => {
      ran = run_command("")
      expect ran.exit_code == 1 and ran.stderr == "crows: the decoder is faulty\n"
      rows = ran.stdout.lines()
      expect rows.size == slips_at + 2
      (right, unreadable) = if slips_at <= 3 { (9, 0) } else { (0, 9) }
      expect rows[slips_at + 1].words().list().join(" ") == "{slips_at} 10 {right} {unreadable} 1"
    },
  )
}

test "past four crows, a case neither breaks a promise nor keeps one" with scenarios {
  scenarios.run(() => check(5, crows => tally_with_a_slip(crows, 5)), autostart: false, () => {
    ran = run_command("")
    expect ran.exit_code == 0
    expect ran.stdout.lines()[7..] == [
      "The towers kept their promise in all 45 cases of up to four crows.",
      "Nothing is promised for the other 10.",
    ]
  })
}

test "a second closing line counts all the rows past four, if there are any" with scenarios {
  most_crows = each(0..=24)
  scenarios.run(
    () => check(most_crows, crows => tally_with_a_slip(crows, 24)),
    autostart: false,
    () => {
      ran = run_command("")
      closing = ran.stdout.lines()[most_crows + 2..]
      expect ran.exit_code == 0
      if most_crows <= 4 {
        expect closing == ["The towers kept their promise in all {9 * (most_crows + 1)} cases."]
      } else {
        others = 9 * (most_crows - 4) + if most_crows == 24 { 1 } else { 0 }
        expect closing == [
          "The towers kept their promise in all 45 cases of up to four crows.",
          "Nothing is promised for the other {others}.",
        ]
      }
    },
  )
}

test "a bad command line is refused" with scenarios {
  scenarios.run(main, autostart: false, () => {
    expect run_command("check --crows 25").exit_code == 2
    expect run_command("check --crows -1").exit_code == 2
    expect run_command("--day 0").exit_code == 2
    expect run_command("--day 6").exit_code == 2
    expect run_command("caw").exit_code == 2
  })
}

test "--day is refused with check" with scenarios {
  scenarios.run(main, autostart: false, () => {
    for arguments in ["--day 3 check", "--day 1 check", "check --day 3"] {
      ran = run_command(arguments)
      expect ran.exit_code == 2 and ran.stdout == ""
      expect ran.stderr.contains("--day can't be used with check")
    }
  })
}

test "a day that can't be made is refused with the reason, even with no terminal" with scenarios {
  together = "--say and --want have to be given together"
  bad_nets =
    "--nets takes three nets with commas between, each one of bare, left, middle, right, bottom"
  scenarios.run(main, autostart: false, () => {
    for (arguments, reason) in [
      ("--say HELLO", together),
      ("--want HELLO", together),
      (`--say "" --want A`, "--say is empty"),
      ("--say A --want {"B".repeat(61)}", "--want is too long: it may have 60 characters"),
      (`--say "CAFÉ" --want CAKE`, `--say has "É", which isn't in the telegraph's alphabet`),
      (
        `--say "Hi" --want "HI  "`,
        "--say and --want come out the same, so there's nothing to forge",
      ),
      ("--say A --want B --nets left,right", bad_nets),
      ("--say A --want B --nets left,top,bare", bad_nets),
      ("--nets left,left,left", "--nets needs --say and --want"),
      ("--say A --want B --day 1", "--say, --want and --nets can't be used with --day"),
      ("--say A --want B check", "--say, --want and --nets can't be used with check"),
      ("check --say A --want B", "--say, --want and --nets can't be used with check"),
      ("--nets left,left,left check", "--nets needs --say and --want"),
    ] {
      ran = run_command(arguments)
      expect ran.exit_code == 2 and ran.stdout == "" and ran.stderr.contains(reason)
    }
  })
}

test "a control character in a text is shown, and not sent to the terminal" with scenarios {
  scenarios.run(main, autostart: false, () => {
    ran = run_command("--say 'A\x1b[2J' --want B")
    expect ran.exit_code == 2 and ran.stderr.contains("1b") and not ran.stderr.contains("\x1b")
  })
}

test "the game starts on the day that's asked for, and ends at q or Ctrl-C" with scenarios {
  (key, exit_code) = each(("q", 0), ("\x03", 130))
  scenarios.run(main, autostart: false, () => {
    app = start_command("--day 3", has_terminal: true)
    press(app, "\r", "Day 3 of 5")
    app.type_text(key)
    expect app.wait_for_exit(1s) == exit_code
  })
}

test "quitting counts a day that has left Rook's Tor, and no other" with scenarios {
  (sendings, score) = each(("ss", 73), ("s", 0), ("", 0))
  shows_rules = each(false, true)
  scenarios.run(main, autostart: false, () => {
    app = start_command("", has_terminal: true)
    press(app, "\r{sendings}{keys_to_forge(days.all[0], 0)}s", "Forged!", replay_time)
    expect screen_of(app).contains("Score 0")
    if shows_rules { press(app, "?", "3 crows or fewer") }
    expect score_on_quitting(app) == score
  })
}

test "restarting counts a day that has left Rook's Tor, and no other" with scenarios {
  (sendings, score) = each(("ss", 73), ("s", 0), ("", 0))
  scenarios.run(main, autostart: false, () => {
    app = start_command("", has_terminal: true)
    press(app, "\r{sendings}{keys_to_forge(days.all[0], 0)}s", "Forged!", replay_time)
    press(app, "r", "Free crows            8")
    expect screen_of(app).contains("Day 1 of 5   Score {score}")
    expect score_on_quitting(app) == score
  })
}

test "signals that have left Rook's Tor count before the replay gets to them" with scenarios {
  day = days.all[1]
  scenarios.run(main, autostart: false, () => {
    app = start_command("--day 2", has_terminal: true)
    press(app, "\rss{keys_to_forge(day, 0)}]{keys_to_forge(day, 1)}s", "The keeper's trap")
    expect screen_of(app).contains(`Rook's Tor: "SH"`)
    expect score_on_quitting(app) == 91
  })
}

test "a day of your own starts with its texts and nets" with scenarios {
  (arguments, said, par) = each(
    (`--say "Tax the poor" --want "Tax the rich"`, "T A X   T H E   P O O R", 14),
    (
      `--say "Tax the poor" --want "Tax the rich" --nets right,right,right`,
      "T A X   T H E   P O O R",
      20,
    ),
    ("--say -A --want -B", "- A", 5),
  )
  scenarios.run(main, autostart: false, () => {
    app = start_command(arguments, has_terminal: true)
    press(app, "\r", "Your own day")
    expect screen_of(app).contains("The king said     {said}\n")
    expect screen_of(app).contains("Par is {par} crows.")
    app.type_text("q")
    expect app.wait_for_exit(1s) == 0
  })
}

test "a bad hawk is refused with the reason, terminal or no terminal" with scenarios {
  scenarios.run(main, autostart: false, () => {
    for (arguments, reason) in [
      ("--hawk 6", "0 to 5"),
      ("--hawk -1", "0 to 5"),
      ("--hawk two", "has to be an integer"),
      ("--hawk 1.5", "has to be an integer"),
      ("--hawk", "needs a value"),
      ("--hawk 1 check", "--hawk can't be used with check"),
      ("--hawk 0 check", "--hawk can't be used with check"),
      ("check --hawk 1", "--hawk can't be used with check"),
    ] {
      ran = run_command(arguments)
      message = ran.stderr.lines()[0]
      expect ran.exit_code == 2 and ran.stdout == ""
      expect message.contains("--hawk") and message.contains(reason)
      expect start_command(arguments, has_terminal: true).wait_for_exit(1s) == 2
    }
  })
}

test "--help mentions the hawk" with scenarios {
  scenarios.run(main, autostart: false, () => {
    expect run_command("--help").stdout.contains("--hawk N")
  })
}

test "the hawk comes alone, with --day, or on a day of your own" with scenarios {
  own = `--say "Tax the poor" --want "Tax the rich"`
  scenarios.run(main, autostart: false, () => {
    for (arguments, heading, free) in [
      ("{own} --hawk 2", "Your own day   Scared off 2", "15"),
      ("{own} --hawk 2 --nets right,right,right", "Your own day   Scared off 2", "21"),
      ("--hawk 3", "Day 1 of 5   Scared off 3", " 5"),
      ("--hawk 5", "Day 1 of 5   Scared off 3", " 5"),
      ("--day 2 --hawk 1", "Day 2 of 5   Scared off 1", "14"),
    ] {
      screen = first_screen(arguments)
      expect screen.contains(heading) and screen.contains("Free crows           {free}")
    }
  })
}

test "--hawk 0 is the same as no hawk" with scenarios {
  scenarios.run(main, autostart: false, () => {
    screen = first_screen("--hawk 0")
    expect screen == first_screen("") and screen.contains("Free crows            8")
  })
}

test "the game says so if there's no terminal" with scenarios {
  scenarios.run(main, autostart: false, () => {
    ran = run_command("")
    expect ran.exit_code == 1 and ran.stderr.contains("can't use the terminal")
  })
}

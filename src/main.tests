// These tests run the real main on a simulated machine.
import extra/tui
import server/scenarios { CommandResult, HostProcess, becomes_true, run_command, start_command }

test "check prints a row for each number of crows" with scenarios {
  scenarios.run(main, autostart: false, () => {
    stdout = """
      crows          cases     read right     unreadable         fooled
          0          4,096          4,096              0              0
          1         98,304         98,304              0              0
      The towers kept their promise in all 102,400 cases.

      """
    expect run_command("check --crows 1") == CommandResult { stdout }
  })
}

test "a bad command line is refused" with scenarios {
  scenarios.run(main, autostart: false, () => {
    expect run_command("check --crows 25").exit_code == 2
    expect run_command("check --crows -1").exit_code == 2
    expect run_command("--day 0").exit_code == 2
    expect run_command("--day 6").exit_code == 2
    expect run_command("caw").exit_code == 2
  })
}

fn screen_of(app: HostProcess) -> Text {
  var pane = tui.Pane.new(80, 24, 0)
  _ = pane.push(app.terminal_output().bytes)
  pane.frame(0).text()
}

test "the game starts on the day that's asked for, and ends at q or Ctrl-C" with scenarios {
  (key, exit_code) = each(("q", 0), ("\x03", 130))
  scenarios.run(main, autostart: false, () => {
    app = start_command("--day 3", has_terminal: true)
    app.type_text("\r")
    expect becomes_true(1s, () => screen_of(app).contains("Day 3 of 5"))
    app.type_text(key)
    expect app.wait_for_exit(1s) == exit_code
  })
}

test "the game says so if there's no terminal" with scenarios {
  scenarios.run(main, autostart: false, () => {
    ran = run_command("")
    expect ran.exit_code == 1 and ran.stderr.contains("can't use the terminal")
  })
}

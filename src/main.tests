// These tests run the real main on a simulated machine.
import server/scenarios { CommandResult, run_command }

test "check prints a row for each number of crows" with scenarios {
  scenarios.run(main, autostart: false, () => {
    stdout = """
      crows          cases     read right     unreadable         fooled
          0          4,096          4,096              0              0
          1         98,304         98,304              0              0
      The towers kept their promise in all 102,400 cases.

      """
    expect run_command("check --crows 1") == CommandResult { stdout }
  })
}

test "a bad command line is refused" with scenarios {
  scenarios.run(main, autostart: false, () => {
    expect run_command("check --crows 25").exit_code == 2
    expect run_command("check --crows -1").exit_code == 2
    expect run_command("caw").exit_code == 2
  })
}

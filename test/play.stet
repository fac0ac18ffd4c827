// Plays the first day and the longest on the built program, PROGRAM, on a terminal of its own.
import exec
import net
import tasks
import extra/tui

// Types the keys, and reads the game's output until the screen shows `expected`.
fn press(terminal: net.Conn, edit screen: tui.Pane, keys: Str, expected: Str) {
  terminal.add(keys.bytes)
  while not screen.frame(0).text().contains(expected) {
    output = tasks.limit_waits(20s, () => terminal.next()) catch _ { none }
    _ = screen.push(output else panic("it didn't show {expected}, but {screen.frame(0).text()}"))
  }
}

fn start(command: exec.Command) -> exec.Child {
  options = exec.Start {
    input: :terminal,
    output: :terminal,
    rows: 24,
    columns: 80,
    input_permit: exec.any_input(),
  }

  :started(child) = exec.start(command, options) else panic("it didn't start")
  child
}

// The game can't end while the terminal's buffer is full.
fn read_to_end(terminal: net.Conn, edit screen: tui.Pane) {
  while tasks.limit_waits(20s, () => terminal.next()) is some(output) { _ = screen.push(output) }
}

// Each step has the keys to type, and what the screen then has to show.
fn play(command: exec.Command, steps: [(Text, Text)]) {
  child = start(command)
  terminal = Exec.stream(child, :input) else panic("it has no terminal")
  var screen = tui.Pane.new(80, 24, 0)
  for (keys, expected) in steps { press(terminal, edit screen, keys, expected) }
  read_to_end(terminal, edit screen)
  if not exec.wait_for_end(child) is :exited(0) { panic("it didn't end cleanly") }
}

// SIGTERM brings back the shell's screen and the cursor, with no score, and then ends the game.
fn terminate_on_first_day(command: exec.Command) {
  child = start(command)
  terminal = Exec.stream(child, :input) else panic("it has no terminal")
  var screen = tui.Pane.new(80, 24, 0)
  _ = screen.push("$ crows\r\n")
  shell = screen.frame(0)
  press(terminal, edit screen, "", "3 crows or fewer")
  press(terminal, edit screen, "\r", "Day 1 of 5")
  if screen.frame(0).cursor is not none { panic("it didn't hide the cursor") }

  if Exec.signal(child, :term, false) is not :done { panic("the signal wasn't sent") }
  read_to_end(terminal, edit screen)
  after = screen.frame(0)
  if after.text() != shell.text() { panic("it left {after.text()}") }
  if after.cursor != shell.cursor { panic("it didn't bring the cursor back") }
  if exec.wait_for_end(child) is not :killed(15) { panic("it didn't end by SIGTERM") }
}

fn main() {
  program = Env.get("PROGRAM") else panic("PROGRAM isn't set")
  play("{program}", [
    ("", "3 crows or fewer"),
    ("\r", "Unlike the sketch     8"),
    // Three crows at the palace are put right, and fly home.
    ("jl l l s", "Put right: the keeper reads \"FL\""),
    ("\r", "Free crows            8"),
    // Five at the next tower forge the signal.
    (" h h lll jh ", "Unlike the sketch     3"),
    ("s", "Forged! The keeper reads \"FR\""),
    ("\rs", "Hear ye, hear ye! \"FRY THE ROYAL HAWKS\""),
    ("q", "The crows scored 73."),
  ])

  // These are the keys in README.md.
  play("{program}", [
    ("", "3 crows or fewer"),
    ("\rjl l l l jh s", "Forged! The keeper reads \"FR\""),
    ("sss", "Hear ye, hear ye! \"FRY THE ROYAL HAWKS\""),
    ("q", "The crows scored 73."),
  ])

  terminate_on_first_day("{program}")

  // The day counts even if the player quits before its last replay is over.
  play("{program}", [
    ("", "3 crows or fewer"),
    ("\rssjl l l l jh s", "Forged! The keeper reads \"FR\""),
    ("q", "The crows scored 73."),
  ])

  // The hawk leaves just the five crows that it takes, and comes again the next day.
  play("{program} --hawk 3", [
    ("", "3 crows or fewer"),
    ("\r", "Day 1 of 5   Scared off 3   Score 0"),
    ("jl l l l jh s", "Forged! The keeper reads \"FR\""),
    ("\rss\r", "Day 2 of 5   Scared off 1   Score 70"),
    ("q", "The crows scored 70."),
  ])

  // The raven has the most to work out at the Palace, where he's asked about all 30 signals.
  (said, wanted) = ("A".repeat(60), "_".repeat(60))
  started = Clock.monotonic()
  play("{program} --say {exec.any_argument(said)} --want {exec.any_argument(wanted)}", [
    ("", "3 crows or fewer"),
    ("\r", "Par is 450 crows."),
    ("{"a]".repeat(29)}a", "Signal 30 of 30"),
    ("", "That's 5 crows here, and 15 in all."),
    ("sss", "Hear ye, hear ye! \"{said}\""),
    ("q", "The crows scored 0."),
  ])

  if Clock.monotonic() - started > 10s { panic("starting and 30 questions took over 10 seconds") }

  // One blot leaves 449 crows to spare, and only 20 of them score.
  play("{program} --say {exec.any_argument(said)} --want {exec.any_argument(wanted)}", [
    ("", "3 crows or fewer"),
    ("\r l l l ss[", "No crow can mend a lost signal."),
    ("ss", "Spare crows         449"),
    ("q", "The crows scored 26."),
  ])
}

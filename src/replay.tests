// Sends jammed signals, and reads the keeper's work off the screen.
import ./alphabet
import ./golay { Shutters }
import ./player { Perches, jam_of, roost, screen_of, started }
import ./screens { Screen }

// The screen once the keeper has finished with the first day's "FL".
fn replay_of(jam: Shutters) -> Screen {
  var playing = started(0)
  roost(edit playing, jam)
  playing.act(:send)
  while playing.is_moving() { playing.tick() }
  screen_of(playing)
}

fn expect_marks_to_match(jam: Shutters) {
  var playing = started(4)
  roost(edit playing, jam)
  playing.act(:send)
  seen = golay.encode(playing.day().proclamation[playing.selected]) ^ jam

  // Nothing is corrected until the keeper is done.
  while playing.is_moving() {
    screen = screen_of(playing)
    reader = screen.right_tower()
    expect reader.shut() == seen and reader.marked("^^^") | reader.marked("^?^") == 0
    expect reader.marked("═══").count_ones() == 11
    expect reader.marked("???").count_ones() == if screen.text.contains("Stubborn") { 2 } else { 0 }
    expect screen.figure("Checks that fail") == screen.text.count("●")
    expect screen.lamps().1 == "?"
    playing.tick()
  }

  screen = screen_of(playing)
  (sender, reader) = (screen.left_tower(), screen.right_tower())
  corrected = reader.marked("^^^") | reader.marked("^?^")
  expect sender.shut() == seen and sender.crows() == jam
  expect reader.shut() == seen ^ corrected and reader.crows() == 0
  expect (screen.figure("Corrected") else 0) == corrected.count_ones()
  if jam.count_ones() <= 3 { expect corrected == jam }

  lit = screen.text.count("●")
  trial_flips = (reader.marked("???") | reader.marked("^?^")).count_ones()
  expect screen.figure("Checks that fail") == lit

  at = playing.selected
  playing.act(:confirm)
  if playing.round.slots[at].signal is some(passed_on) {
    expect reader.shut() == golay.encode(passed_on)
    expect screen.text.contains("Gallows Hill: \"{alphabet.spell(passed_on)}\"")
    expect screen.lamps().0 == (reader.marked("^^^") & ~1).count_ones()
    expect screen.lamps().1 == if corrected & 1 == 1 { "●" } else { "·" }
    expect lit + trial_flips == corrected.count_ones()
  } else {
    expect corrected == 0 and screen.text.contains("Gallows Hill: \"▒▒\"")
    expect screen.lamps().1 == "●" and lit + trial_flips == 4
  }
}

test "the replay's marks show what the tower corrects, and what it then passes on" (
  perches: Perches,
) {
  expect_marks_to_match(jam_of(perches))
}

test "the replay's marks fit the last shutter, a stubborn jam, a blot and another codeword" {
  expect_marks_to_match(each(1, 0x02_0202, 0x02_0203, golay.encode(1)))
}

test "a stubborn jam is shown with its trap, its trial flip and its corrections" {
  var playing = started(0)
  roost(edit playing, 0b100000_001000_000010_000000)
  playing.act(:send)
  playing.act(:confirm)
  screen = screen_of(playing)
  expect screen.rows(screens.said_row, screens.bottom_beam_row) == [
    " The king said     F L Y   T H E   R O Y A L   H A W K S",
    " The crows want    F R Y   T H E   R O Y A L   H A W K S",
    " Palace has        F L Y   T H E   R O Y A L   H A W K S",
    "                   3v",
    ` ▄▄▄▄▄ Palace: "FL" ▄▄▄▄▄▄  ▄▄ Gallows Hill: "FL" ▄▄▄`,
    ` ┌───┬───┬───┬───┬───┬───┐  ┌───┬───┬───┬───┬───┬───┐  The keeper's trap ═══`,
    ` │/v\│   │   │███│███│   │  │   │   │   │███│███│   │`,
    ` ├───┼───┼───┼───┼───┼───┤  ├^^^┼═══┼───┼───┼───┼───┤  Turns of the ring     2`,
    ` │   │   │\v/│███│   │   │  │   │   │███│███│   │   │  Checks that fail      2`,
    ` ├───┼───┼───┼───┼───┼───┤  ├───┼───┼^?^┼───┼───┼───┤  · · ● · · · · · · ● ·`,
    ` │   │   │███│███│/v\│   │  │   │   │███│███│   │   │  Parity check          ·`,
    ` ├───┼───┼───┼───┼───┼───┤  ├───┼───┼═══┼═══┼^^^┼═══┤`,
    ` │███│███│███│███│███│███│  │███│███│███│███│███│███│  Stubborn! Trial flip ???`,
    ` └───┴───┴───┴───┴───┴───┘  └═══┴═══┴═══┴═══┴═══┴───┘  Corrected ^^^         3`,
  ]

  expect screen.message() == ` Put right: the keeper reads "FL". Your crows fly home.`
}

test "the twelve lamps account for the corrections" {
  (jam, turns, lamps, failed, letters) = each(
    (0b000000_000000_000000_000001, 0, (0, "●"), 1, "FL"),
    (0b100000_000000_000000_000000, 1, (1, "·"), 1, "FL"),
    (0b100000_000000_000000_000001, 1, (1, "●"), 2, "FL"),
    (0b111110_000000_000000_000000, 0, (3, "·"), 3, "&L"),
  )
  screen = replay_of(u32(jam))
  expect screen.figure("Turns of the ring") == turns and screen.lamps() == lamps
  expect screen.figure("Checks that fail") == failed and screen.figure("Corrected") == failed
  expect screen.text.contains("keeper reads \"{letters}\"")
  expect screen.text.contains("Fooled!") == (letters != "FL")
}

test "four crows fail the twelfth check, and nothing is corrected" {
  jam: Shutters = 0b111100_000000_000000_000000
  expect_marks_to_match(jam)
  screen = replay_of(jam)
  expect screen.figure("Turns of the ring") == 15 and screen.text.contains("Trial flip")
  expect screen.lamps() == (2, "●") and screen.figure("Checks that fail") == 3
  expect not screen.text.contains("^")
  expect screen.message() == " Unreadable! It would take four corrections, which is one too many."
}

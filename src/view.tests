// Checks what's drawn, and where. The places come from screens.tests, and never from view.stet.
import ./days
import ./game { Action }
import ./golay { Shutters }
import ./player { Perches, jam_of, longest_day, roost, screen_of, send_to, started, started_own }
import ./round { town }
import ./screens

const lost_advice = "No crow can mend a lost signal. Choose another, or press r to start again."

test "the screen shows the jammed signal beside the sketch" (day: days.DayIndex, jam: Shutters) {
  var playing = started(day)
  roost(edit playing, jam)
  screen = screen_of(playing)
  (sender, sketch) = (screen.left_tower(), screen.right_tower())
  (today, at) = (days.all[day], playing.selected)
  crows = playing.round.slots[at].crows
  expect sender.crows() == crows and sender.netted() == today.nets[0].shutters
  expect sender.shut() == golay.encode(today.proclamation[at]) ^ crows
  expect sketch.shut() == golay.encode(today.forgery[at]) and sketch.crows() == 0
  expect screen.figure("Unlike the sketch") == (sender.shut() ^ sketch.shut()).count_ones()
  expect screen.figure("Crows on this signal") == crows.count_ones()

  free = today.flock - crows.count_ones()
  expect screen.figure("Free crows") == free
  expect screen.text.count(`\v/`) + screen.text.count(`/v\`) == today.flock
}

test "on day 2, the next signal is OO, and only it is highlighted" {
  var playing = started(1)
  playing.act(:next_signal)
  expect screen_of(playing).text.contains("Signal 2 of 7")
  expect screen_of(playing).row(screens.held_row)
    == " Palace has        S H O O   T H E   C R O W S"
  expect screen_of(playing).highlighted() == "                       O O"
}

test "the highlight follows the selected signal, and stays on it for the replay" {
  var playing = started(each(0..days.count))
  for _ in playing.day().proclamation {
    letters = alphabet.spell(playing.day().proclamation[playing.selected]).char_list()
    column = screens.letters_column + screens.columns_per_signal * playing.selected
    expected = "{" ".repeat(column)}{letters[0]} {letters[1]}"
    var watching = copy playing
    roost(edit watching, 0b111111_000000_000000_000001)
    watching.act(:send)
    expect watching.scene is :watching(_)
    expect screen_of(playing).highlighted() == expected.trim_end()
    expect screen_of(watching).highlighted() == expected.trim_end()
    playing.act(:next_signal)
  }
}

test "the signals that the crows want changed stand out, and the rest are dim" {
  (day, changed, kept) = each(
    (0, "F R", "    Y   T H E   R O Y A L   H A W K S"),
    (1, "F E E D", "          T H E   C R O W S"),
    (3, "                            W S", "B O W   T O   T H E   C R O"),
  )
  screen = screen_of(started(day))
  bright = screens.row_in_style(
    screen.frame,
    screens.wanted_row,
    style => style.color is not :usual and not style.dim,
  )
  dim = screens.row_in_style(screen.frame, screens.wanted_row, style => style.dim)
  expect bright.trim_end() == "                   {changed}"
  expect dim.trim_end() == " The crows want    {kept}"
}

test "a crow is filled in on a shutter that now looks shut, and not on one that looks open" {
  var playing = started(0)
  roost(edit playing, 0b100100_000000_000000_000000)
  expect screen_of(playing).row(screens.top_shutter_row).starts_with(` ▶/v\◀   │   │\v/│███│   │`)
  filled =
    screens.row_in_style(screen_of(playing).frame, screens.top_shutter_row, style => style.reverse)
  expect filled.trim_end() == `  /v\`
}

test "a lost signal has no shutters, and is cried in the town as a blot" {
  var playing = started(0)
  roost(edit playing, 0b1111)
  send_to(edit playing, 1)
  expect screen_of(playing).row(screens.held_row)
    == " Gallows Hill has  ▒ ▒ Y   T H E   R O Y A L   H A W K S"
  expect screen_of(playing).row(screens.lost_signal_row).starts_with("   This signal is lost.")
  expect screen_of(playing).left_tower().shut() == 0

  send_to(edit playing, town)
  expect screen_of(playing).reckoning() == [
    `Hear ye, hear ye! "▒▒Y THE ROYAL HAWKS"`,
    "The townsfolk scratch their heads.",
    "Signals forged        0",
    "Signals spoiled       1",
    "Spare crows           4",
    "Points               10",
  ]
}

test "a lost signal has its own advice, which gives way to a refusal or the raven" {
  var playing = started(0)
  roost(edit playing, 0b1111)
  send_to(edit playing, 1)
  expect screen_of(playing).message() == " {lost_advice}"
  for (action, words) in [
    (Action.confirm, "That signal is lost, so there are no shutters to jam."),
    (:next_signal, "Roost on five of the eight shutters that differ from the sketch, and send."),
    (Action.previous_signal, lost_advice),
    (:ask, "Raven: This signal is lost."),
  ] {
    playing.act(action)
    expect screen_of(playing).message() == " {words}"
  }
}

test "on any day, the day's advice is given for just the signals that aren't lost" (
  day: days.DayIndex?,
  jams: [[Perches; 3]; 2],
) {
  var playing = if day is some(index) { started(index) } else { started_own("No pie", "Pie tax") }
  for tower, perches_by_signal in jams {
    for perches in perches_by_signal {
      roost(edit playing, jam_of(perches))
      playing.act(:next_signal)
    }

    send_to(edit playing, tower + 1)
    for _ in 0..playing.round.slots.size {
      screen = screen_of(playing)
      is_lost = screen.row(screens.lost_signal_row).contains("This signal is lost.")
      expect screen.message().trim() == if is_lost { lost_advice } else { playing.day().advice }
      playing.act(:next_signal)
    }
  }
}

test "a flock of 453 stays clear of the advice and the keys" {
  playing = longest_day()
  screen = screen_of(playing)
  expect screen_of(playing).figure("Free crows") == 453
  expect screen_of(playing).text.count(`\v/`) == 24
    and screen.row(screens.last_bird_row).ends_with("  and 429 more")
  expect screen.message() == " Par is 450 crows. Press a to ask the old raven about a signal."
  expect screen.keys() == screen_of(started(0)).keys()
}

test "free crows are all drawn while they fit" {
  (free, drawn, rest) = each((0, 0, none), (30, 30, none), (31, 24, some("and 7 more")))
  var frame = Frame.new(screens.size)
  draw_free_crows(edit frame, free)
  text = frame.text()
  expect text.count(`\v/`) == drawn
  expect text.lines().first_where(line => line.contains("more"))?.trim() == rest
}

test "[ goes to the last of 30 signals, which is then in view in all three rows" {
  var playing = longest_day()
  playing.act(:previous_signal)
  expect screen_of(playing).row(screens.signal_number_row).ends_with("Signal 30 of 30")
  expect screen_of(playing).strip() == [
    " The king said     «{" A".repeat(28)}",
    " The crows want    «{" _".repeat(28)}",
    " Palace has        «{" A".repeat(28)}",
  ]

  expect screen_of(playing).highlighted() == "{" ".repeat(screens.last_sliding_signal_column)}A A"
}

test "rows of any length slide together, and show the selected signal and where there's more" {
  said =
    "ABCDEFGHIJKLMNOPQRSTUVWXYZ0123456789.,:;!?'-+*/=()[]<>&@#$%^"[..2 * each(1, 15, 16, 17, 30)]
  wanted = said.char_list().reversed().map(letter => "{letter}").join("")
  var playing = started_own(said, wanted)
  for at in 0..said.size / 2 {
    roost(edit playing, 1)
    screen = screen_of(playing)
    rows = screen.strip().map(line => line[screens.after_labels_column..].words().list().join(""))
    letters = rows[0].trim_prefix("«").trim_suffix("»")
    from = said.find_bytes(letters) else panic("those aren't the king's words")
    to = from + letters.size
    (before, after) = (if from > 0 { "«" } else { "" }, if to < said.size { "»" } else { "" })
    expect rows == [said, wanted[..], said].map(text => "{before}{text[from..to]}{after}")
    expect from <= 2 * at < to and letters.size == if said.size <= 30 { said.size } else { 28 }

    highlight = screen_of(playing).highlighted()
    expect highlight.trim() == "{Char(said[2 * at])} {Char(said[2 * at + 1])}"
    expect screen.row(screens.crow_count_row) == "{" ".repeat(highlight.size - 3)}1v"
    roost(edit playing, 1)
    playing.act(:next_signal)
  }
}

test "rows that have slid show their start at the reckoning, and the cry is whole" {
  said = "ABCDEFGHIJKLMNOPQRSTUVWXYZ012345"
  var playing = started_own(said, "ABCDEFGHIJKLMNOPQRSTUVWXYZ012346")
  expect screen_of(playing).row(screens.signal_number_row).ends_with("Signal 16 of 16")
  expect screen_of(playing).strip().all(row => row.contains("«"))

  send_to(edit playing, town)
  letters = "A B C D E F G H I J K L M N O P Q R S T U V W X Y Z 0 1 »"
  expect screen_of(playing).strip() == [
    " The king said       {letters}",
    " The crows want      {letters}",
    " Town has            {letters}",
  ]

  expect screen_of(playing).row(screens.cry_row).trim() == "Hear ye, hear ye! \"{said}\""
}

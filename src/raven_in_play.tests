// Asks the raven during a game, and reads his words and marks off the screen. raven.tests checks
// his search, and scoring.tests what he charges.
import ./alphabet
import ./days
import ./game { Action, Game }
import ./player {
  Perches, ask_about, jam_of, longest_day, marks_on, roost, roost_on_marks, screen_of, send_to,
  shutters_at, started,
}
import ./round { Sender, town }
import ./screens

// The number of crows that these words say to call back.
fn called_back(words: Str) -> Int? {
  lower = words.lower_ascii()
  (_, rest) = lower.cut_text("call back ")
  rest?.words().first()?.to_int()
}

test "the raven's marks keep the crows that they can, move none, and stay" {
  var playing = started(0)
  crows = shutters_at([(1, 1), (2, 2), (4, 3)])
  roost(edit playing, crows)
  expect ask_about(edit playing, 0)
    == "Call back 1 unmarked crow. My marks take 5 here, and 5 in all."
  marks = marks_on(playing)
  others = shutters_at([(2, 3), (2, 4), (2, 5), (3, 1), (3, 2), (3, 4)])
  expect marks.count_ones() == 5 and marks & ~others == shutters_at([(2, 2), (4, 3)])
  expect screen_of(playing).figure("Raven's marks") == 5
  expect screen_of(playing).left_tower().crows() == crows

  playing.act(:next_signal)
  expect marks_on(playing) == 0
  playing.act(:previous_signal)
  expect marks_on(playing) == marks
}

test "the raven's marks change when he's asked again, and go at a sending or a restart" {
  var playing = started(0)
  _ = ask_about(edit playing, 0)
  first_marks = marks_on(playing)
  unmarked =
    shutters_at([(2, 2), (2, 3), (2, 4), (2, 5), (3, 1), (3, 2), (3, 4), (4, 3)]) ^ first_marks
  roost(edit playing, unmarked)
  expect marks_on(playing) == first_marks
  _ = ask_about(edit playing, 0)
  expect marks_on(playing).count_ones() == 5 and marks_on(playing) & unmarked == unmarked

  playing.act(each(Action.send, :restart))
  expect not screen_of(playing).text.contains("▲")
  send_to(edit playing, 1)
  expect not screen_of(playing).text.contains("▲")
}

test "on day 3, the raven says to wait for one signal, marks the next and leaves the third" {
  var playing = started(2)
  expect ask_about(edit playing, 0) == "No cheapest way uses this tower, so wait."
  expect marks_on(playing) == 0
  _ = ask_about(edit playing, 1)
  expect marks_on(playing) == shutters_at([(1, 5), (2, 6), (3, 2), (4, 2), (4, 5)])
  expect ask_about(edit playing, 2) == "This signal already reads as the crows want."
  expect marks_on(playing) == 0
}

test "the raven says to call back a stray crow, and doing as he says forges the signal" {
  var playing = started(0)
  stray = shutters_at([(1, 1)])
  roost(edit playing, stray)
  expect ask_about(edit playing, 0)
    == "Call back 1 unmarked crow. My marks take 5 here, and 5 in all."
  roost(edit playing, stray)
  expect ask_about(edit playing, 0) == "Roost on my marks. That's 5 crows here, and 5 in all."
  roost(edit playing, marks_on(playing))
  send_to(edit playing, town)
  expect playing.points() == 63
}

test "strays that are called back first leave enough crows for the raven's marks" {
  var playing = started(0)
  roost(edit playing, shutters_at([(3, 3), (3, 5), (4, 4), (4, 5)]))
  expect ask_about(edit playing, 0)
    == "Call back 4 unmarked crows. My marks take 5 here, and 5 in all."
  expect screen_of(playing).figure("Free crows") == 4
  roost_on_marks(edit playing)
  expect screen_of(playing).left_tower().crows() == marks_on(playing)
  send_to(edit playing, 1)
  expect playing.round.text().starts_with("FRY")
}

test "crows on the raven's marks aren't to be called back" {
  var playing = started(0)
  roost(edit playing, 0b000000_111111_000000_000000)
  expect ask_about(edit playing, 0)
    == "Call back 2 unmarked crows. My marks take 5 here, and 5 in all."
  expect marks_on(playing) == 0b000000_011110_100000_000000
}

test "when the raven says to wait, all the signal's crows are to be called back" {
  (crows, ending) = each(
    (0b000000_000000_000000_000000, "so wait."),
    (0b100000_000000_000000_000000, "so call back 1 crow and wait."),
    (0b100000_100000_100000_100000, "so call back 4 crows and wait."),
  )
  var playing = started(2)
  roost(edit playing, u32(crows))
  expect ask_about(edit playing, 0) == "No cheapest way uses this tower, {ending}"
}

test "the raven counts just the crows that are off his marks, and obeying him loses no signal" (
  day: days.DayIndex,
  tower: Sender,
  tabs: u8,
  perches: Perches,
) {
  var playing = started(day)
  send_to(edit playing, tower)
  for _ in 0..tabs { playing.act(:next_target) }
  at = playing.selected
  roost(edit playing, jam_of(perches))
  words = ask_about(edit playing, at)
  if words.starts_with("It can't be forged now") { return }

  sender = screen_of(playing).left_tower()
  strays = (sender.crows() & ~sender.ravens_marks()).count_ones()
  expect called_back(words) == if strays > 0 { strays } else { none }
  expect words.ends_with(if sender.ravens_marks() == 0 { " wait." } else { " in all." })

  roost_on_marks(edit playing)
  expect screen_of(playing).left_tower().crows() == sender.ravens_marks()
  send_to(edit playing, tower + 1)
  expect playing.round.slots[at].signal is not none
}

test "at the last tower, the raven says when a net rules a signal out" {
  var playing = started(2)
  send_to(edit playing, 2)
  expect ask_about(edit playing, 11) == "It can't be forged now, because of the nets."
  expect marks_on(playing) == 0
}

test "on day 5, the raven leads IN through a garble, or takes 13 crows at the last tower" {
  var playing = started(4), late = started(4)
  expect ask_about(edit playing, 7) == "Roost on my marks. That's 5 crows here, and 10 in all."
  expect marks_on(playing).count_ones() == 5
  roost_on_marks(edit playing)
  send_to(edit playing, 1)
  expect alphabet.spell(playing.round.slots[7].signal) is not "IN" | "RO" | "▒▒"
  expect ask_about(edit playing, 7) == "Roost on my marks. That's 5 crows here, and 5 in all."
  expect marks_on(playing).count_ones() == 5

  send_to(edit late, 2)
  expect ask_about(edit late, 7) == "Roost on my marks. That's 13 crows here, and 13 in all."
  expect marks_on(late).count_ones() == 13
}

test "the raven counts crows that are roosting elsewhere, but not those that are spent" {
  var playing = started(0)
  playing.act(:next_signal)
  roost(edit playing, 0b1111)
  _ = ask_about(edit playing, 0)
  expect marks_on(playing).count_ones() == 5 and screen_of(playing).figure("Free crows") == 4

  send_to(edit playing, 1)
  expect playing.selected == 0 and marks_on(playing) == 0
  expect ask_about(edit playing, 1) == "This signal is lost."
  expect ask_about(edit playing, 0)
    == "It can't be forged now. It takes 5 crows, and the flock has 4 left."
  expect marks_on(playing) == 0
}

test "the raven can only be asked while crows can roost" {
  var playing = started(0)
  roost(edit playing, 1)
  playing.act(:send)
  send_to(edit playing, each(0, town))
  before = copy playing
  playing.act(:ask)
  expect playing == before
}

test "following the raven through the longest day scores 353, and the whole cry is shown" {
  var playing = longest_day()
  for tower, in_all in [15, 10, 5] {
    for at in 0..30 {
      expect ask_about(edit playing, at)
        == "Roost on my marks. That's 5 crows here, and {in_all} in all."
      expect marks_on(playing).count_ones() == 5
      roost_on_marks(edit playing)
    }

    send_to(edit playing, tower + 1)
  }

  expect screen_of(playing).row(screens.cry_row) == "Hear ye, hear ye! \"{"_".repeat(60)}\""
  expect screen_of(playing).figure("Crows spent") == 450 and playing.points() == 353
}

test "the rules and the line of keys mention the raven" {
  rules = screen_of(Game.new(:numbered(0))).prose()
  expect rules.contains("Press a to ask the old raven about a signal.")
  expect rules.contains("forging it scores 10. His other answers are free. enter play")
  expect screen_of(started(0)).keys()
    == " arrows  space crow  tab/[/] signal  a raven  s send  r restart  ? help  q quit"
}

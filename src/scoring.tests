// Plays whole days, and checks what they score and when they count.
import ./days
import ./game { Game }
import ./own_day
import ./planner
import ./player {
  Perches, ask_about, follow_the_raven, forge, jam_of, longest_day, marks_on, past_the_rules,
  play_plans, roost, roost_on_marks, screen_of, select, send_to, shutters_at, started,
}
import ./round { no_nets, town }

test "after up to three crows on each signal, the town hears the king's words" {
  (day, words) = each(
    (0, "FLY THE ROYAL HAWKS"),
    (1, "SHOO THE CROWS"),
    (2, "LOCK EVERY BARN AT DUSK"),
    (3, "BOW TO THE CROWN"),
    (4, "KNEEL TO THE KING"),
  )
  var playing = started(day)
  for tower in 1..=3 {
    for _ in days.all[day].proclamation {
      roost(edit playing, 0b000001_000100_010000_000000)
      playing.act(:next_signal)
    }

    send_to(edit playing, tower)
  }

  reckoning = screen_of(playing).reckoning()
  expect reckoning[0] == "Hear ye, hear ye! \"{words}\""
  expect reckoning[1] == "It arrived letter for letter. The king is pleased."
  expect screen_of(playing).figure("Spare crows") == playing.day().flock
  expect playing.points() == 0
}

test "a perfect forgery is cried in the town, and earns its bonus" {
  var playing = started(1)
  forge(edit playing)
  expect screen_of(playing).heading().ends_with("Day 2 of 5   Score 91")
  expect screen_of(playing).reckoning() == [
    `Hear ye, hear ye! "FEED THE CROWS"`,
    "The square is ankle-deep in breadcrumbs.",
    "Signals forged        2",
    "Signals spoiled       0",
    "Spare crows           1",
    "Points, with bonus   91",
  ]
}

test "the rules say which signals are worth spoiling" {
  var playing = started(0)
  playing.act(:next_signal)
  roost(edit playing, 0b1111)
  send_to(edit playing, town)
  expect playing.round.text().starts_with("FL▒▒") and playing.points() == 0

  playing.act(:help)
  rules = screen_of(playing).prose()
  expect rules.contains("Spoiling one that the crows want changed scores 6")
  expect rules.contains("spoiling any other scores nothing")
}

test "spare crows add 20 points at most, though the reckoning counts them all" {
  for (start, spare) in [(longest_day(), 449), (started(2), 20)] {
    var playing = copy start
    play_plans(edit playing, [[0b100000_100000_100000_100000, 0, 0]])
    expect screen_of(playing).figure("Spare crows") == spare
    expect screen_of(playing).figure("Points") == 26 and playing.points() == 26
  }

  expect screen_of(Game.new(:numbered(0))).text.contains("spare crow adds 1, up to 20 in all,")
}

test "all through the last replay, the day counts as at its reckoning, but the heading waits" (
  perches: [Perches; 2],
  is_helped: Bool,
) {
  var playing = started(0)
  play_plans(edit playing, [[0b1111, 0, 0]])
  playing.act(:confirm)
  send_to(edit playing, 2)
  if is_helped {
    _ = ask_about(edit playing, 0)
    roost_on_marks(edit playing)
  } else {
    roost(edit playing, jam_of(perches[0]))
  }

  playing.act(:next_signal)
  roost(edit playing, jam_of(perches[1]))
  playing.act(:send)
  var skipped = copy playing
  skipped.act(:send)
  total = 10 + (screen_of(skipped).figure("Points") else panic("there's no reckoning"))
  while playing.scene is :watching(_) {
    expect screen_of(playing).heading().ends_with("Score 10") and playing.points() == total
    var restarted = copy playing
    restarted.act(:restart)
    expect screen_of(restarted).heading().ends_with("Score {total}")
    playing.act(:confirm)
  }

  expect screen_of(playing).heading().ends_with("Score {total}")
    and screen_of(playing).text == screen_of(skipped).text
}

test "every rank can be earned" {
  (forged_days, points, title) = each(
    (0, 0, "the King's Canary"),
    (1, 73, "Fledgling"),
    (2, 164, "Jackdaw"),
    (4, 364, "Master Rook"),
    (5, 474, "Raven of the Realm"),
  )
  var playing = started(0)
  for index, day in days.all {
    play_plans(edit playing, if index < forged_days { planner.forgery_plans(day) } else { [] })
    playing.act(:confirm)
  }

  finale = screen_of(playing).text
  expect finale.contains("You scored {points}.") and finale.contains("The flock names you {title}.")
}

test "a signal that the raven has marked scores 10, however often he's asked, until a restart" {
  var playing = started(0)
  roost(edit playing, shutters_at([(1, 1), (2, 2), (4, 3)]))
  for _ in 0..each(1, 3) { _ = ask_about(edit playing, 0) }
  marks = marks_on(playing)
  roost_on_marks(edit playing)
  send_to(edit playing, town)
  expect playing.points() == 63 and screen_of(playing).figure("Points") == 63

  playing.act(:restart)
  roost(edit playing, marks)
  send_to(edit playing, town)
  expect playing.points() == 73 and screen_of(playing).figure("Points") == 73
}

test "the raven's charge follows a signal to a later tower, but not into the next day" {
  var playing = started(0)
  _ = ask_about(edit playing, 0)
  play_plans(edit playing, [[0, 0, marks_on(playing)]])
  expect playing.points() == 63

  playing.act(:confirm)
  forge(edit playing)
  expect playing.points() == 63 + 91
}

test "a signal that the raven has marked still scores 6 if it's only spoiled" {
  var playing = started(0)
  _ = ask_about(edit playing, 0)
  play_plans(edit playing, [[0b1111, 0, 0]])
  expect playing.points() == 6 + 4
}

test "the raven's answers are free unless he marks the signal" {
  var playing = started(2)
  for at in 0..3 { _ = ask_about(edit playing, at) }
  forge(edit playing)
  expect playing.points() == 120
}

test "following the raven on day 5 is charged once for each signal, though one takes two towers" {
  var playing = started(4)
  follow_the_raven(edit playing)
  expect playing.points() == 80
}

test "mending a signal that the crows agree with earns nothing, but saves the bonus" {
  own = own_day.make("Tax the poor", "Tax the rich", no_nets)
  var playing = past_the_rules(Game.new(:own(days.Day { ..own, flock: 24 })))
  select(edit playing, 0)
  roost(edit playing, 0b11111)
  send_to(edit playing, 1)
  follow_the_raven(edit playing)
  expect screen_of(playing).figure("Crows spent") == 24 and playing.points() == 2 * 10 + 50
}

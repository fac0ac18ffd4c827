// Plays with the king's hawk, who scares crows off each day's flock but always leaves par.
import ./game { Game }
import ./player {
  ask_about, follow_the_raven, forge, longest_day, marks_on, roost, screen_of, select, send_to,
  started, started_own,
}
import ./round { town }

// The free crows, and the number that the heading says were scared off, if it says any.
fn free_and_scared(playing: Game) -> (Int?, Int?) {
  heading = screen_of(playing).heading()
  (_, rest) = heading.cut_text("Scared off ")
  (screen_of(playing).figure("Free crows"), rest?.words().first()?.to_int())
}

test "a hawk of 3 leaves day 1 just the five crows that forge it" {
  var playing = started(0, hawk: 3)
  expect free_and_scared(playing) == (5, 3)
  forge(edit playing)
  expect screen_of(playing).figure("Spare crows") == 0
  expect screen_of(playing).heading()
    == " CROWS ON THE SHUTTER TELEGRAPH            Day 1 of 5   Scared off 3   Score 70"
}

test "a crow that's scared off can't roost, and a restart scares off no more" {
  var playing = started(0, hawk: 2)
  expect free_and_scared(playing) == (6, 2)
  roost(edit playing, 0b111111)
  playing.act(:confirm)
  expect screen_of(playing).message().contains("All your crows are taken.")
  expect screen_of(playing).left_tower().crows() == 0b111111
  for _ in 0..2 {
    playing.act(:restart)
    expect free_and_scared(playing) == (6, 2)
  }
}

test "the hawk starts afresh on the next day's flock" {
  var playing = started(0, hawk: 1)
  forge(edit playing)
  expect screen_of(playing).figure("Spare crows") == 2 and playing.points() == 72

  playing.act(:confirm)
  expect free_and_scared(playing) == (14, 1)
  forge(edit playing)
  expect screen_of(playing).figure("Points") == 90 and playing.points() == 162
}

test "on a day of your own, the hawk leaves par alone, and his crows aren't spent or spare" {
  (nets, par) = each(("bare,bare,bare", 14), ("right,right,right", 20))
  var playing = started_own("Tax the poor", "Tax the rich", nets, hawk: 2)
  expect screen_of(playing).message().starts_with(" Par is {par} crows.")
  expect free_and_scared(playing) == (par + 1, 2)
  forge(edit playing)
  expect screen_of(playing).reckoning()[4..] == [
    "Par                  {par}",
    "Crows spent          {par}",
    "Spare crows           1",
    "Points, with bonus   91",
  ]
}

test "the raven doesn't count on crows that were scared off" {
  (hawk, words, marks) = each(
    (1, "It can't be forged now. It takes 9 crows, and the flock has 8 left.", 0),
    (0, "Roost on my marks. That's 9 crows here, and 9 in all.", 9),
  )
  var playing = started(1, hawk)
  select(edit playing, 2)
  roost(edit playing, 0b111111_000000_000000_000000)
  send_to(edit playing, 1)
  expect ask_about(edit playing, 0) == words and marks_on(playing).count_ones() == marks
}

test "the hawk stops at par, so following the raven still forges all five days" {
  hawk = each(0..=5)
  var playing = started(0, hawk)
  for (usual, over_par) in [(8, 3), (15, 1), (24, 0), (10, 0), (20, 0)] {
    scared = min(hawk, over_par)
    expect free_and_scared(playing) == (usual - scared, if scared > 0 { scared } else { none })
    follow_the_raven(edit playing)
    expect playing.score().is_perfect
    expect screen_of(playing).figure("Spare crows") == over_par - scared
    playing.act(:confirm)
  }
}

test "the hawk stops at par on the longest day, whose heading still fits" {
  var playing = longest_day(hawk: 5)
  expect free_and_scared(playing) == (450, 3)
  follow_the_raven(edit playing)
  expect playing.score().is_perfect and screen_of(playing).figure("Crows spent") == 450
  expect screen_of(playing).heading()
    == " CROWS ON THE SHUTTER TELEGRAPH         Your own day   Scared off 3   Score 350"
}

test "the heading says nothing of a hawk who has scared none off" {
  (day, hawk) = each((0, 0), (2, 5))
  expect screen_of(started(day, hawk)).heading()
    == " CROWS ON THE SHUTTER TELEGRAPH{" ".repeat(28)}Day {day + 1} of 5   Score 0"
}

test "the hawk scares off no more when a day of your own is restarted" {
  var playing = started_own("Tax the poor", "Tax the rich", hawk: 2)
  expect free_and_scared(playing) == (15, 2)
  for tower in [0, 0, town] {
    send_to(edit playing, tower)
    playing.act(:restart)
    expect free_and_scared(playing) == (15, 2)
  }
}

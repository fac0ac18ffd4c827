import ./player { forge, roost, screen_of, send_to, started }

fn Game.act_all(edit self, actions: [Action]) {
  for action in actions { @act(action) }
}

test "the key that closes the help does nothing else" {
  playing = started(0)
  expect not playing.shows_help and playing.round.free_crows() == 8
}

test "the cursor wraps around" {
  var playing = started(0)
  playing.act_all([:up, :left])
  expect playing.cursor == 23
  playing.act_all([:right, :down, :down, :right])
  expect playing.cursor == 7
}

test "the player can step through every signal, or just those to be forged" {
  var playing = started(2)
  for expected in [1, 10, 11, 0] {
    playing.act(:next_target)
    expect playing.selected == expected
  }

  playing.act_all([:previous_signal, :next_signal, :next_signal])
  expect playing.selected == 1
}

test "a refusal is explained until the next action" {
  var playing = started(3)
  playing.act(:confirm)
  expect playing.notice.contains("net")
  playing.act(:right)
  expect playing.notice == ""
}

test "a player whose crows are all spent isn't told to call one back" {
  var playing = started(0)
  for _ in 0..2 {
    for _ in 0..4 { playing.act_all([:confirm, :right]) }
    playing.act(:next_signal)
  }

  playing.act_all([:send, :send, :previous_signal, :previous_signal, :confirm])
  expect playing.round.flock == 0 and playing.round.slots[playing.selected].signal is not none
  expect playing.notice == "All your crows are spent for the day."
}

test "a day that's played again keeps its best score" {
  var playing = started(0)
  for _ in 0..2 {
    for _ in 0..4 { playing.act_all([:confirm, :right]) }
    send_to(edit playing, round.town)
    expect playing.points() == 10
    playing.act(:restart)
    expect playing.round.free_crows() == 8 and playing.round.tower == 0
  }

  send_to(edit playing, round.town)
  expect playing.points() == 10
}

test "the days follow one another to the finale" {
  var playing = started(0)
  for index in 0..days.count {
    expect playing.today == :numbered(index)
    send_to(edit playing, round.town)
    playing.act(:confirm)
  }

  expect playing.scene is :finale
}

test "each signal with crows on it is watched in turn, before the proclamation moves on" {
  var playing = started(1)
  playing.act_all([:confirm, :next_signal, :next_signal, :confirm, :send])
  for expected in [0, 2] {
    expect playing.selected == expected and playing.is_moving() and playing.round.tower == 0
    playing.act(:confirm)
    expect playing.scene is :watching(_) and not playing.is_moving()
    playing.act(:confirm)
  }

  expect playing.scene is :roosting and playing.round.tower == 1
}

test "the finale leads only to the last day again, which keeps the score" {
  var playing = started(0)
  forge(edit playing)
  for _ in 0..days.count {
    send_to(edit playing, round.town)
    playing.act(:confirm)
  }

  finale = screen_of(playing).text
  expect finale.contains("You scored 73.")
  for action in [Action.confirm, :next_target, :ask, :send] {
    playing.act(action)
    expect screen_of(playing).text == finale
  }

  playing.act(:restart)
  expect screen_of(playing).heading().ends_with("Day 5 of 5   Score 73")
  expect screen_of(playing).figure("Free crows") == 20
  playing.act_all([:send, :send, :send, :confirm])
  expect screen_of(playing).text == finale
}

test "Tab passes over a lost signal" {
  var playing = started(2)
  roost(edit playing, 0b100000_100000_100000_100000)
  send_to(edit playing, 1)
  for number in [2, 11, 12, 2] {
    expect screen_of(playing).text.contains("Signal {number} of 12")
    playing.act(:next_target)
  }
}

test "Tab stays where it is when nothing is left to forge" {
  var playing = started(0)
  roost(edit playing, 0b000000_011110_000100_000000)
  send_to(edit playing, 1)
  expect playing.round.text().starts_with("FRY")
  for action in [Action.next_signal, :next_target] {
    playing.act(action)
    expect screen_of(playing).text.contains("Signal 2 of 10")
  }
}

fn Game.act_all(edit self, actions: [Action]) {
  for action in actions { @act(action) }
}

fn after_help(day_index: DayIndex) -> Game {
  var game = Game.new(day_index)
  game.act(:confirm)
  game
}

fn Game.finish_day(edit self) {
  while @scene is not :reckoning { @act(:send) }
}

test "the key that closes the help does nothing else" {
  game = after_help(0)
  expect not game.shows_help and game.round.free_crows() == 8
}

test "the cursor wraps around" {
  var game = after_help(0)
  game.act_all([:up, :left])
  expect game.cursor == 23
  game.act_all([:right, :down, :down, :right])
  expect game.cursor == 7
}

test "the player can step through every signal, or just those to be forged" {
  var game = after_help(2)
  for expected in [1, 10, 11, 0] {
    game.act(:next_target)
    expect game.selected == expected
  }

  game.act_all([:previous_signal, :next_signal, :next_signal])
  expect game.selected == 1
}

test "a refusal is explained until the next action" {
  var game = after_help(3)
  game.act(:confirm)
  expect game.notice.contains("net")
  game.act(:right)
  expect game.notice == ""
}

test "a player whose crows are all spent isn't told to call one back" {
  var game = after_help(0)
  for _ in 0..2 {
    for _ in 0..4 { game.act_all([:confirm, :right]) }
    game.act(:next_signal)
  }

  game.act_all([:send, :send, :previous_signal, :previous_signal, :confirm])
  expect game.round.flock == 0 and game.round.slots[game.selected].signal is not none
  expect game.notice == "All your crows are spent for the day."
}

test "a day that's played again keeps its best score" {
  var game = after_help(0)
  for _ in 0..2 {
    for _ in 0..4 { game.act_all([:confirm, :right]) }
    game.finish_day()
    expect game.points() == 10
    game.act(:restart)
    expect game.round.free_crows() == 8 and game.round.tower == 0
  }

  game.finish_day()
  expect game.points() == 10
}

test "the days follow one another to the finale" {
  var game = after_help(0)
  for index in 0..days.count {
    expect game.day_index == index
    game.finish_day()
    game.act(:confirm)
  }

  expect game.scene is :finale
}

test "each signal with crows on it is watched in turn, before the proclamation moves on" {
  var game = after_help(1)
  game.act_all([:confirm, :next_signal, :next_signal, :confirm, :send])
  for expected in [0, 2] {
    expect game.selected == expected and game.is_moving() and game.round.tower == 0
    game.act(:confirm)
    expect game.scene is :watching(_) and not game.is_moving()
    game.act(:confirm)
  }

  expect game.scene is :roosting and game.round.tower == 1
}

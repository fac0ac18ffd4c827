// The state of a game, and what each of the player's actions does to it. It knows nothing about
// keys or the screen.
import ./days { Day, DayIndex }
import ./golay
import ./round { Round, Shutter }

pub const columns = 6
pub const rows = golay.shutter_count / columns

pub type Scene = roosting | reckoning | finale

pub type Action =
  | up
  | down
  | left
  | right
  | previous_signal
  | next_signal
  | next_target
  | confirm
  | send
  | restart
  | help

pub type Game {
  pub readonly day_index: DayIndex,
  pub readonly round: Round,
  pub readonly scene: Scene = :roosting,
  pub readonly selected: Size = 0,
  pub readonly cursor: Shutter = 0,
  pub readonly notice: Text = "",
  pub readonly shows_help: Bool = true,
  best_points: [Int; days.count] = [0; days.count],
}

pub fn Game.new(day_index: DayIndex) -> Game {
  var game = Game { day_index, round: days.all[day_index].start() }
  game.start_day(day_index)
  game
}

pub fn Game.day(self) -> read Day { days.all[@day_index] }

// A day that's played again counts once, at its best.
pub fn Game.points(self) -> Int { @best_points.sum() }

pub fn Game.act(edit self, action: Action) {
  if @shows_help {
    @shows_help = false
    return
  }

  match (@scene, action) {
    (_, :help) => @shows_help = true
    (_, :restart) => @start_day(@day_index)
    (:roosting, _) => @roost(action)
    (:reckoning, :confirm) => {
      if DayIndex.of(@day_index + 1) is some(next) { @start_day(next) } else { @scene = :finale }
    }
    (:reckoning | :finale, _) => {}
  }
}

fn Game.start_day(edit self, day_index: DayIndex) {
  @day_index = day_index
  @round = @day().start()
  @scene = :roosting
  @cursor = 0
  @notice = ""
  @select_target(0)
}

fn Game.roost(edit self, action: Action) {
  @notice = ""
  match action {
    :up => @move_cursor(-1, 0)
    :down => @move_cursor(1, 0)
    :left => @move_cursor(0, -1)
    :right => @move_cursor(0, 1)
    :previous_signal => @selected = (@selected - 1).floor_mod(@round.slots.size)
    :next_signal => @selected = (@selected + 1) % @round.slots.size
    :next_target => @select_target(@selected + 1)
    :confirm => @round.toggle_crow(@selected, @cursor) catch refusal { @notice = refusal.message }
    :send => @send()
    :restart | :help => {}
  }
}

// The cursor wraps around at the edges.
fn Game.move_cursor(edit self, down: Int, across: Int) {
  row = (@cursor / columns + down).floor_mod(rows)
  @cursor = row * columns + (@cursor + across).floor_mod(columns)
}

// Selects the next signal that's still to be forged, if there is one.
fn Game.select_target(edit self, first: Size) {
  for offset in 0..@round.slots.size {
    at = (first + offset) % @round.slots.size
    if @round.slots[at].signal is some(signal) and signal != @day().forgery[at] {
      @selected = at
      return
    }
  }
}

fn Game.send(edit self) {
  @round.send()
  @select_target(0)
  if @round.has_arrived() {
    @best_points[@day_index] = max(@best_points[@day_index], @day().score(@round).points())
    @scene = :reckoning
  }
}

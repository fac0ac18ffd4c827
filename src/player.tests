// Plays a game for the tests, by the player's own actions.
import extra/tui { Frame }
import ./days { DayIndex, Hawk }
import ./game { Game }
import ./golay { Shutters }
import ./own_day
import ./planner { Plan }
import ./round { Shutter, Tower, town }
import ./screens { Screen }
import ./view

pub fn past_the_rules(take playing: Game) -> Game {
  playing.act(:confirm)
  playing
}

pub fn started(day: DayIndex, hawk: Hawk = 0) -> Game {
  past_the_rules(Game.new(:numbered(day), hawk))
}

pub fn started_own(say: Str, want: Str, nets: Str = "bare,bare,bare", hawk: Hawk = 0) -> Game {
  past_the_rules(Game.new(:own(own_day.make(say, want, own_day.parse_nets(nets))), hawk))
}

pub fn longest_day(hawk: Hawk = 0) -> Game {
  started_own("A".repeat(60), "_".repeat(60), hawk: hawk)
}

pub fn screen_of(playing: Game) -> Screen {
  var frame = Frame.new(screens.size)
  view.draw(edit frame, playing)
  Screen(frame)
}

// The last day has no nets, and enough crows for any of these.
pub type Perches = List<Shutter> where 1 <= it.size <= 12

pub fn jam_of(perches: Perches) -> Shutters {
  var jam: Shutters = 0
  for shutter in perches { jam |= 0x80_0000 >> shutter }
  jam
}

// Shutters are given by row and column, from 1 at the top left.
pub fn shutters_at(places: [(Int, Int)]) -> Shutters {
  var shutters: Shutters = 0
  for (row, column) in places { shutters |= 0x80_0000 >> (6 * (row - 1) + column - 1) }
  shutters
}

pub fn select(edit playing: Game, at: Size) {
  while playing.selected != at { playing.act(:next_signal) }
}

// Walks the cursor over the whole tower, and roosts on these shutters or calls their crows back.
pub fn roost(edit playing: Game, jam: Shutters) {
  for _ in 0..4 {
    for _ in 0..6 {
      if jam & (0x80_0000 >> playing.cursor) != 0 { playing.act(:confirm) }
      playing.act(:right)
    }

    playing.act(:down)
  }
}

// Sends until this tower has the proclamation, and skips the replays on the way.
pub fn send_to(edit playing: Game, tower: Tower) {
  while playing.round.tower < tower { playing.act(:send) }
}

// Plays the day to its reckoning, with a plan for each of its first signals.
pub fn play_plans(edit playing: Game, plans: [Plan]) {
  for tower in 0..town {
    for at, plan in plans {
      select(edit playing, at)
      roost(edit playing, plan[tower])
    }

    send_to(edit playing, tower + 1)
  }
}

// Plays the day to its reckoning, and makes the perfect forgery without the raven.
pub fn forge(edit playing: Game) {
  play_plans(edit playing, planner.forgery_plans(playing.day()))
}

// Asks about a signal, and returns what the raven says.
pub fn ask_about(edit playing: Game, at: Size) -> Text {
  select(edit playing, at)
  playing.act(:ask)
  screen_of(playing).message().trim_prefix(" Raven: ")
}

pub fn marks_on(playing: Game) -> Shutters { screen_of(playing).left_tower().ravens_marks() }

// Calls back the signal's crows that are off the raven's marks, and then roosts on the marks. In
// the other order, the free crows could run out.
pub fn roost_on_marks(edit playing: Game) {
  sender = screen_of(playing).left_tower()
  (marks, crows) = (sender.ravens_marks(), sender.crows())
  roost(edit playing, crows & ~marks)
  roost(edit playing, marks & ~crows)
}

// Asks the raven about every signal at every tower that's left, and roosts on his marks.
pub fn follow_the_raven(edit playing: Game) {
  for tower in playing.round.tower + 1..=town {
    for at in 0..playing.round.slots.size {
      _ = ask_about(edit playing, at)
      roost_on_marks(edit playing)
    }

    send_to(edit playing, tower)
  }
}

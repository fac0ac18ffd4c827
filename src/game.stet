// The state of a game, and what each of the player's actions does to it. It knows nothing about
// keys or the screen.
import ./calendar { Today }
import ./days { Day, Hawk }
import ./golay { Shutters, Signal }
import ./keeper { Keeper }
import ./raven
import ./round { Round, Shutter, Slot }

pub const columns = 6
pub const rows = golay.shutter_count / columns

// While the player watches, the keeper of the next tower works on the selected signal.
pub type Scene = roosting | watching(Keeper) | reckoning | finale

pub type Action =
  | up
  | down
  | left
  | right
  | previous_signal
  | next_signal
  | next_target
  | confirm
  | ask
  | send
  | restart
  | help

pub type Game {
  pub readonly today: Today,
  pub readonly hawk: Hawk,
  pub readonly round: Round,
  pub readonly scene: Scene = :roosting,
  pub readonly selected: Size = 0,
  pub readonly cursor: Shutter = 0,
  pub readonly notice: Text = "",
  pub readonly shows_help: Bool = true,

  // The points of each day that the player has gone on from.
  earlier_points: List<Int> = [],

  // A day that's played again counts once, at its best.
  best_today: Int = 0,

  // A day counts as soon as it leaves the last tower, so `best_today` could give away how a replay
  // will end. This is what it was before the sending, for the heading to show until then.
  best_before_replay: Int = 0,

  // The shutters that the raven has marked at this tower, for each signal that has any.
  marks: Map<Size, Shutters> = Map(),

  // The signals that he has marked at any tower since the day started.
  ever_marked: Set<Size> = Set(),
}
  claim @selected < @round.slots.size and @round.slots.size == @today.day().forgery.size
  claim @round.has_arrived() == (@scene is :reckoning | :finale)

  // No finale follows a day of the player's own.
  claim if @today is :own(_) { @scene is not :finale }

  // Whatever was played before, the crows that start a day and those that were scared off add up to
  // its usual flock.
  claim if @round.tower == 0 {
    @round.flock + @today.day().scared_off(@hawk) == @today.day().flock
  }

  // No day starts with too few crows for its forgery.
  claim if @round.tower == 0 { @round.flock >= @today.day().par }

  // From the moment that it leaves the last tower, a day counts for no less than its reckoning.
  claim if @scene is :watching(_) and @round.is_at_last_tower() { @has_counted(@round.sent()) }
  claim if @round.has_arrived() { @has_counted(@round) }

  // The keeper on screen sees the shutters that are being sent, and reads what will be passed on.
  claim if @scene is :watching(working) {
    @round.slots[@selected].shown() == working.seen
      and working.reading()?.signal == @round.slots[@selected].relayed()
  }

pub fn Game.new(take today: Today, hawk: Hawk = 0) -> Game {
  claim result.today == today and result.hawk == hawk and result.is_faithful()

  var game = Game { round: today.day().start(hawk), today, hawk }
  game.select_target(0)
  game
}

pub fn Game.day(self) -> read Day { @today.day() }

pub fn Game.scared_off(self) -> Size {
  claim if @round.tower == 0 { @round.flock + result == @day().flock }
  claim result <= @hawk

  @day().scared_off(@hawk)
}

pub fn Game.crows_spent(self) -> Int { @day().flock - @scared_off() - @round.flock }

pub fn Game.points(self) -> Int { @earlier_points.sum() + @best_today }

pub fn Game.shown_points(self) -> Int {
  if @scene is :watching(_) { @earlier_points.sum() + @best_before_replay } else { @points() }
}

pub fn Game.score(self) -> days.Score { @day().score(@round, @ever_marked) }

pub fn Game.selected_slot(self) -> Slot { @round.slots[@selected] }

// What the crows want the selected signal to be.
pub fn Game.wanted_signal(self) -> Signal { @day().forgery[@selected] }

// The raven's marks on the selected signal.
pub fn Game.selected_marks(self) -> Shutters { @marks.get(@selected) else 0 }

pub fn Game.act(edit self, action: Action) {
  // No action changes the king's words unless a signal has more than three crows on it.
  claim if (old self).is_faithful() and (old self).has_few_crows() { @is_faithful() }

  // No action loses points, or earns any for another day.
  claim @keeps_points(old self)
  claim @points() >= old @points()

  // A replay only shows what was sent, so the score is the same however it's watched or left.
  claim if old @scene is :watching(_) { @has_same_points(old self) }

  // The raven moves no crow.
  claim if action is :ask { @round == old @round }

  // The five days come in order, so none is counted twice.
  claim if old @today is :numbered(was) { @today is :numbered(now) and was <= now <= was + 1 }

  // A day of the player's own stays as it was made, and no other day follows it.
  claim if old @today is :own(_) { @today == old @today }

  claim @hawk == old @hawk
  claim never panics

  if @shows_help {
    @shows_help = false
    return
  }

  match (@scene, action) {
    (_, :help) => @shows_help = true
    (_, :restart) => @start_day(@today)
    (:roosting, _) => @act_at_tower(action)
    (:watching(_), :confirm) => @hurry_keeper()
    (:watching(_), :send) => @pass_on()
    (:reckoning, :confirm) => @go_on()
    (:watching(_) | :reckoning | :finale, _) => {}
  }
}

// Returns true if the screen changes with time, so that `tick` should be called.
pub fn Game.is_moving(self) -> Bool {
  not @shows_help and @scene is :watching(working) and not working.is_done
}

pub fn Game.tick(edit self) {
  claim identical(self, Game { ..old self, scene: @scene })
  claim never panics

  if edit @scene is :watching(working) { working.advance() }
}

fn Game.go_on(edit self) {
  proved require @scene is :reckoning

  match @today.sequel() {
    :next_day(next) => {
      @start_day(next)
      @earlier_points.push(@best_today)
      @best_today = 0
    }
    :finale => @scene = :finale
    :nothing => {}
  }
}

// A day starts as a new game does, but keeps the points and doesn't show the rules again.
fn Game.start_day(edit self, take today: Today) {
  claim @is_faithful()

  self = Game {
    ..Game.new(today, @hawk),
    shows_help: false,
    earlier_points: @earlier_points,
    best_today: @best_today,
  }
}

// Passes each of the player's actions at a tower to the method that carries it out.
fn Game.act_at_tower(edit self, action: Action) {
  proved require @scene is :roosting
  claim if action is :ask { @round == old @round }
  claim if (old self).is_faithful() and (old self).has_few_crows() { @is_faithful() }
  claim @keeps_points(old self)

  @notice = ""
  match action {
    :up => @move_cursor(-1, 0)
    :down => @move_cursor(1, 0)
    :left => @move_cursor(0, -1)
    :right => @move_cursor(0, 1)
    :previous_signal => @move_selection(-1)
    :next_signal => @move_selection(1)
    :next_target => @select_target(@selected + 1)
    :confirm => @toggle_crow()
    :ask => @ask_raven()
    :send => @send()
    :restart | :help => {}
  }
}

fn Game.toggle_crow(edit self) {
  proved require @scene is :roosting

  @round.toggle_crow(@selected, @cursor) catch refusal { @notice = refusal.message }
}

fn Game.ask_raven(edit self) {
  proved require @scene is :roosting

  answer = raven.ask(@round, @selected, @wanted_signal())
  @notice = "Raven: {answer.words()}"
  if answer is :roost(marks, _, _) {
    @marks[@selected] = marks
    @ever_marked.add(@selected)
  }
}

// The cursor wraps around at the edges.
fn Game.move_cursor(edit self, down: Int, across: Int) {
  require -1 <= down <= 1, -1 <= across <= 1

  row = (@cursor / columns + down).floor_mod(rows)
  @cursor = row * columns + (@cursor + across).floor_mod(columns)
}

// The selection wraps around at the ends of the proclamation.
fn Game.move_selection(edit self, step: Int) {
  require -1 <= step <= 1
  proved require @scene is :roosting

  @selected = (@selected + step).floor_mod(@round.slots.size)
}

// Selects the next signal that's still to be forged, if there is one.
fn Game.select_target(edit self, first: Size) {
  proved require @scene is not :watching(_)
  claim identical(self, Game { ..old self, selected: @selected })

  for offset in 0..@round.slots.size {
    at = (first + offset) % @round.slots.size
    if @round.slots[at].signal is some(signal) and signal != @day().forgery[at] {
      @selected = at
      return
    }
  }
}

// The day is counted as it leaves the last tower, since the player may not stay for the replay.
fn Game.send(edit self) {
  proved require @scene is :roosting
  claim if (old self).is_faithful() and (old self).has_few_crows() { @is_faithful() }
  claim @keeps_points(old self)

  @marks.clear()
  @best_before_replay = @best_today
  if @round.is_at_last_tower() {
    earned = @day().score(@round.sent(), @ever_marked).points()
    @best_today = max(@best_today, earned)
  }

  @watch_from(0)
}

// Watches the next signal that has crows on it. After the last, the proclamation moves on.
fn Game.watch_from(edit self, first: Size) {
  proved require not @round.has_arrived()
  proved require if @round.is_at_last_tower() { @has_counted(@round.sent()) }

  for at in first..@round.slots.size {
    if @round.slots[at].crows != 0 and @round.slots[at].shown() is some(seen) {
      @selected = at
      @scene = :watching(Keeper.new(seen))
      return
    }
  }

  @pass_on()
}

fn Game.hurry_keeper(edit self) {
  proved require @scene is :watching(_)
  claim if (old self).is_faithful() and (old self).has_few_crows() { @is_faithful() }
  claim @has_same_points(old self)

  if edit @scene is :watching(working) and not working.is_done {
    working.finish()
  } else {
    @watch_from(@selected + 1)
  }
}

fn Game.pass_on(edit self) {
  proved require not @round.has_arrived()
  proved require if @round.is_at_last_tower() { @has_counted(@round.sent()) }
  claim if (old self).is_faithful() and (old self).has_few_crows() { @is_faithful() }
  claim @has_same_points(old self)

  @round.send()
  @scene = if @round.has_arrived() { :reckoning } else { :roosting }
  @select_target(0)
}

// The tower that holds the proclamation has just what the king said.
spec fn Game.is_faithful(self) -> Bool { @round.holds(@day().proclamation) }

spec fn Game.has_few_crows(self) -> Bool {
  every slot in @round.slots { slot.crows.count_ones() <= 3 }
}

spec fn Game.has_counted(self, arrived: Round) -> Bool {
  @best_today >= @today.day().score(arrived, @ever_marked).points()
}

// Only the day that's being played can gain points. Going on keeps them, and starts from none.
spec fn Game.keeps_points(self, before: Game) -> Bool {
  if @today == before.today {
    @earlier_points == before.earlier_points and @best_today >= before.best_today
  } else {
    @earlier_points == before.earlier_points + [before.best_today] and @best_today == 0
  }
}

spec fn Game.has_same_points(self, before: Game) -> Bool {
  @earlier_points == before.earlier_points and @best_today == before.best_today
}

// These tests type at the game, and read its screen.
import ./days
import ./player { marks_on, screen_of }

fn Game.screen_after(edit self, keys: Str, size: (Int, Int) = (80, 24)) -> Text {
  var session = ui.Session.new(size)
  session.send_keys(keys)
  @screen_in(edit session)
}

fn Game.screen_in(edit self, edit session: ui.Session) -> Text {
  session.render((edit provider) => with ui.View = edit provider { show(edit self) }).text()
}

// Draws the screen at each of the keeper's turns, as the running program would.
fn Game.screen_after_waiting(edit self, edit session: ui.Session, time: Duration) -> Text {
  for _ in 0..time.ms().ceil_div(turn_time.ms()) {
    _ = @screen_in(edit session)
    session.advance(turn_time)
  }

  @screen_in(edit session)
}

test "the game opens with its rules, and ? brings them back" {
  var playing = Game.new(:numbered(0))
  expect playing.screen_after("").contains("3 crows or fewer")
  expect playing.screen_after("\r").contains("Palace has        F L Y   T H E")
  expect playing.screen_after("?").contains("3 crows or fewer")
}

test "a crow jams its shutter the wrong way" {
  var playing = Game.new(:numbered(0))
  expect playing.screen_after("\r").contains("▶   ◀   │   │███│███│   │")
  screen = playing.screen_after(" lll l")
  expect screen.contains(`│/v\│   │   │\v/▶███◀   │`) and screen.contains("Free crows            6")
}

test "each key in the README's table does what it says" {
  (keys, action) = each(
    ("\x1b[A", Action.up),
    ("\x1b[B", :down),
    ("\x1b[D", :left),
    ("\x1b[C", :right),
    ("k", :up),
    ("j", :down),
    ("h", :left),
    ("l", :right),
    (" ", :confirm),
    ("\r", :confirm),
    ("\t", :next_target),
    ("[", :previous_signal),
    ("]", :next_signal),
    ("a", :ask),
    ("s", :send),
    ("r", :restart),
    ("?", :help),
  )

  // From here, no two actions have the same effect, and each has some.
  var typed = Game.new(:numbered(2))
  _ = typed.screen_after("\r\t ")
  var acted = copy typed
  before = copy typed
  acted.act(action)
  _ = typed.screen_after(keys)
  expect typed == acted and typed != before
}

test "a window that's too small is asked to grow" {
  var playing = Game.new(:numbered(0))
  expect playing.screen_after("", each((79, 24), (80, 23))).contains("The crows need 80 by 24.")
}

test "Enter at the request for a larger window doesn't go on from a day" {
  var playing = Game.new(:numbered(0))
  expect playing.screen_after("\rsss").contains("r play this day again")
  expect playing.screen_after("\r", (79, 24)).contains("Enlarge the window")
  expect playing.today == :numbered(0) and playing.scene is :reckoning
}

type FewColumns = Int where 1 <= it < 80
type FewRows = Int where 1 <= it < 24

test "the game waits while it's hidden, and then goes on from where it was" (
  day: days.DayIndex,
  actions: List<Action>,
  columns: FewColumns,
  rows: FewRows,
) {
  // Hundreds of the actions may be questions to the raven, which take 20 ms each at the Palace.
  set_time_limit(5m)
  var playing = Game.new(:numbered(day)), session = ui.Session.new((80, 24))
  for action in actions { playing.act(action) }
  _ = playing.screen_in(edit session)
  var unhidden = copy playing

  // The first key arrives before the smaller window is drawn. Time passes only after that, since a
  // turn that's already due is taken before term_ui tells the view its new size.
  session.resize(each((columns, 24), (80, rows)))
  for key in [" ", "\r", "\t", "j", "l", "]", "a", "s", "r", "?"] {
    session.send_keys(key)
    _ = playing.screen_in(edit session)
    session.advance(turn_time)
    _ = playing.screen_in(edit session)
    expect playing == unhidden
  }

  session.resize((80, 24))
  session.send_keys("\r")
  expect playing.screen_in(edit session) == unhidden.screen_after("\r")
}

test "the keeper stops while the game is hidden, and q still quits" {
  var playing = Game.new(:numbered(0)), session = ui.Session.new((80, 24))
  _ = playing.screen_after("\r l l l s")
  for (size, is_shown) in [
    ((80, 24), true),
    ((79, 24), false),
    ((80, 24), true),
    ((80, 23), false),
  ] {
    session.resize(size)
    _ = playing.screen_in(edit session)
    before = copy playing
    session.advance(turn_time)
    _ = playing.screen_in(edit session)
    expect (playing != before) == is_shown
  }

  session.send_keys("q")
  _ = playing.screen_in(edit session)
  expect session.has_quit()
}

test "whatever the player does, there's a screen to show" (
  day: days.DayIndex,
  actions: List<Action>,
) {
  set_time_limit(5m)  // As above, for the raven.
  var playing = Game.new(:numbered(day))
  for action in actions {
    playing.act(action)
    expect screen_of(playing).text.contains("q quit")
  }
}

test "the keeper works a turn at a time, and then says what became of the signal" {
  (keys, steps, outcome) = each(
    (" l l ", 3, "Put right: the keeper reads \"FL\""),
    (" l l l ", 23 + 15, "Unreadable!"),
    (" l l l l ", 0, "Fooled!"),
  )
  var playing = Game.new(:numbered(0)), session = ui.Session.new((80, 24)), screens = List<Text>()
  session.send_keys("\r{keys}s")
  for _ in 0..50 {
    screens.push(playing.screen_in(edit session))
    session.advance(turn_time)
  }

  for step in 0..=steps {
    expect screens[step].contains("Turns of the ring{"{step % 23}".pad_start(6)}")
    expect not screens[step].contains(outcome)
  }

  expect screens[steps + 1].contains(outcome)
}

test "the keeper waits while the rules are shown, and then works on" {
  var playing = Game.new(:numbered(0)), session = ui.Session.new((80, 24))
  session.send_keys("\r l l l s")
  before = playing.screen_in(edit session)
  expect before.contains("Turns of the ring     0") and not before.contains("Trial flip")

  session.send_keys("?")
  expect playing.screen_after_waiting(edit session, 6s).contains("3 crows or fewer")
  session.send_keys("\r")
  expect playing.screen_in(edit session) == before
  expect playing.screen_after_waiting(edit session, 6s).contains("Unreadable!")
}

test "the raven's words outlast an unused key and the rules, and his marks outlast a move" {
  var playing = Game.new(:numbered(0))
  asked = playing.screen_after("\ra")
  marks = marks_on(playing)
  expect asked.contains("Raven: Roost on my marks.") and marks.count_ones() == 5
  expect playing.screen_after("x") == asked
  expect playing.screen_after("?\r") == asked

  moved = playing.screen_after("l")
  expect moved.contains("Roost on five of the eight shutters") and not moved.contains("Raven: ")
  expect marks_on(playing) == marks
}

test "a larger window has the same picture in its middle, with nothing around it" {
  var playing = Game.new(:numbered(0))
  picture = playing.screen_after("\r")
  indented = picture.lines().map(line => Text("{" ".repeat(10)}{line}".trim_end()))
  expect playing.screen_after("", (100, 30)).trim_end() == "\n\n\n{indented.join("\n")}"
}

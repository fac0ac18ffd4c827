// Lays out each scene of the game on a screen of 80 by 24.
import extra/tui { Frame, Style }
import ./alphabet
import ./art { Face, put_centered }
import ./days
import ./game { Game }
import ./golay { Signal }
import ./keeper { Keeper, Parity }
import ./round { Slot }

const width = 80
const height = 24
const strip_top = 6
const tower_top = 10
const first_tower = 1
const second_tower = 28
const panel_left = 55

// How many signals fit in a row of letters. A row that slides gives one up to its arrows.
const strip_room = 15

// The free crows are drawn between the panel and the advice.
const birds_in_a_row = 6
const bird_rows = 5

const help = """
  The king's words go from tower to tower, two letters at a time, on
  twenty-four shutters. Your crows jam the shutters that they roost on
  the wrong way, and the next tower has to work out what was meant.

    3 crows or fewer   The tower puts it right. Your crows fly home.
    4 crows            The tower notices, and the signal is lost.
    5 crows or more    The tower may be fooled...

  The crows have sketched the signals that they would rather send. Get
  a signal within three shutters of its sketch, and the next tower
  will kindly "correct" the rest.

  A forged signal scores {days.forged_points}. Spoiling one that the crows want changed
  scores {days.spoiled_points}, and spoiling any other scores nothing. If you score, each
  spare crow adds 1, up to {days.most_spare_points} in all, and a perfect forgery adds {days.perfect_bonus}.

  Press a to ask the old raven about a signal. Once he has marked its
  shutters, forging it scores {days.helped_points}. His other answers are free.
  """

const lost_signal_advice =
  "No crow can mend a lost signal. Choose another, or press r to start again."

pub fn fits(columns: Size, rows: Size) -> Bool { columns >= width and rows >= height }

// Draws the game in the middle of the screen.
pub fn draw(edit screen: Frame, playing: Game) {
  if not fits(screen.columns, screen.rows) {
    screen.put(0, 0, "The crows need {width} by {height}.", art.plain)
    screen.put(0, 1, "Enlarge the window, or press q.", art.plain)
    return
  }

  var frame = Frame.new((width, height))
  if playing.shows_help { draw_help(edit frame) } else { draw_scene(edit frame, playing) }
  screen.put_frame((screen.columns - width) / 2, (screen.rows - height) / 2, frame)
}

fn draw_scene(edit frame: Frame, playing: Game) {
  match playing.scene {
    :roosting => draw_roosting(edit frame, playing)
    :watching(working) => draw_watching(edit frame, playing, working)
    :reckoning => draw_reckoning(edit frame, playing)
    :finale => draw_finale(edit frame, playing)
  }
}

fn draw_help(edit frame: Frame) {
  put_centered(edit frame, width / 2, 0, `\v/        \v/    /v\            \v/`, art.crow)
  put_centered(edit frame, width / 2, 2, "CROWS ON THE SHUTTER TELEGRAPH", art.bold)
  for row, line in help.lines() { frame.put(6, 4 + row, line, art.plain) }
  draw_keys(edit frame, "enter play  q quit")
}

fn draw_roosting(edit frame: Frame, playing: Game) {
  draw_country(edit frame, playing, playing.selected)
  slot = playing.round.slots[playing.selected]
  wanted = playing.day().forgery[playing.selected]
  sketch = Face {
    title: "The sketch: {quoted(wanted)}",
    shut: golay.encode(wanted),
    paint: art.sketch,
  }

  var lines: List<Text> = ["Signal {playing.selected + 1} of {playing.round.slots.size}", ""]
  if slot.shown() is some(shut) {
    draw_sender(edit frame, playing, shut)
    marks = playing.selected_marks()
    netted = playing.round.net_on(playing.round.tower).shutters
    art.draw_marks(edit frame, first_tower, tower_top, marks, netted)
    art.draw_cursor(edit frame, first_tower, tower_top, playing.cursor)
    lines.push(figure("Unlike the sketch", (shut ^ sketch.shut).count_ones()))
    lines.push(figure("Crows on this signal", slot.crows.count_ones()))
    if marks != 0 { lines.push(figure("Raven's marks ▲", marks.count_ones())) }
  } else {
    frame.put(first_tower + 2, tower_top + 5, "This signal is lost.", art.alarm)
  }

  art.draw_tower(edit frame, second_tower, tower_top, sketch)
  lines.push(figure("Free crows", playing.round.free_crows()))
  draw_panel(edit frame, lines)
  draw_free_crows(edit frame, playing.round.free_crows())

  if playing.notice.is_empty() {
    advice = if slot.signal is none { lost_signal_advice } else { playing.day().advice }
    frame.put(1, height - 2, advice, art.sketch)
  } else {
    frame.put(1, height - 2, playing.notice, art.alarm)
  }

  draw_keys(
    edit frame,
    "arrows  space crow  tab/[/] signal  a raven  s send  r restart  ? help  q quit",
  )
}

// If they don't all fit, the last row counts the rest.
fn draw_free_crows(edit frame: Frame, free: Size) {
  top = tower_top + 7
  drawn = if free <= bird_rows * birds_in_a_row { free } else { (bird_rows - 1) * birds_in_a_row }
  for bird in 0..drawn {
    frame.put(
      panel_left + 4 * (bird % birds_in_a_row),
      top + bird / birds_in_a_row,
      `\v/`,
      art.crow,
    )
  }

  if drawn < free {
    frame.put(panel_left, top + bird_rows - 1, "and {free - drawn} more", art.crow)
  }
}

fn draw_sender(edit frame: Frame, playing: Game, shut: golay.Shutters) {
  slot = playing.round.slots[playing.selected]
  face = Face {
    title: "{art.tower_names[playing.round.tower]}: {quoted(slot.signal)}",
    shut,
    crows: slot.crows,
    netted: playing.round.net_on(playing.round.tower).shutters,
  }

  art.draw_tower(edit frame, first_tower, tower_top, face)
}

// The second tower shows what its keeper sees, and at the end what the keeper makes of it.
fn draw_watching(edit frame: Frame, playing: Game, working: Keeper) {
  draw_country(edit frame, playing, playing.selected)
  draw_sender(edit frame, playing, working.seen)
  reading = if working.is_done { working.reading() } else { none }
  mended = reading?.mended else 0
  letters = if working.is_done { quoted(reading?.signal) } else { "?" }
  title = "{art.tower_names[playing.round.tower + 1]}: {letters}"
  art.draw_tower(edit frame, second_tower, tower_top, Face { title, shut: working.seen ^ mended })

  look = working.look()
  art.underline(edit frame, second_tower, tower_top, look.trapped, "═══", art.sketch)
  art.underline(edit frame, second_tower, tower_top, look.flipped, "???", art.crow)
  art.underline(edit frame, second_tower, tower_top, mended, "^^^", art.alarm)
  art.underline(edit frame, second_tower, tower_top, mended & look.flipped, "^?^", art.alarm)
  lamps = look.syndrome.to_radix(2, golay.check_size).replace("0", "· ").replace("1", "● ")
  draw_panel(edit frame, [
    "The keeper's trap ═══",
    "",
    figure("Turns of the ring", look.turns),
    figure("Checks that fail", look.failed_checks()),
    lamps,
    panel_line("Parity check", parity_lamp(look.parity)),
    "",
    if look.flipped == 0 { "" } else { "Stubborn! Trial flip ???" },
    if mended == 0 { "" } else { figure("Corrected ^^^", mended.count_ones()) },
  ])

  if working.is_done {
    slot = playing.round.slots[playing.selected]
    frame.put(1, height - 2, outcome(slot, playing.day().forgery[playing.selected]), art.bold)
  } else {
    frame.put(
      1,
      height - 2,
      "The keeper turns the ring until the trap holds the jammed shutters...",
      art.sketch,
    )
  }

  draw_keys(edit frame, "enter go on  s skip to the next tower  q quit")
}

table parity_lamp(parity: Parity) -> Str {
  :unchecked => "?"
  :even      => "·"
  :odd       => "●"
}

fn outcome(slot: Slot, wanted: Signal) -> Text {
  relayed = slot.relayed()
  if relayed is none {
    return "Unreadable! It would take four corrections, which is one too many."
  }

  if relayed == slot.signal {
    return "Put right: the keeper reads {quoted(relayed)}. Your crows fly home."
  }

  if relayed == wanted {
    return "Forged! The keeper reads {quoted(relayed)}, just as the crows wanted."
  }

  "Fooled! The keeper reads {quoted(relayed)} for {quoted(slot.signal)}, though the crows wanted {quoted(wanted)}."
}

fn quoted(signal: Signal?) -> Text { "\"{alphabet.spell(signal)}\"" }

fn draw_reckoning(edit frame: Frame, playing: Game) {
  draw_country(edit frame, playing, none)
  score = playing.score()
  cry = playing.round.text()
  put_centered(edit frame, width / 2, 11, "Hear ye, hear ye! \"{cry.trim_end()}\"", art.bold)
  verdict = if score.is_perfect {
    playing.day().triumph[..]
  } else if cry == playing.day().start().text() {
    "It arrived letter for letter. The king is pleased."
  } else {
    "The townsfolk scratch their heads."
  }

  put_centered(edit frame, width / 2, 13, verdict, art.sketch)
  var lines: List<Text> = [
    figure("Signals forged", score.forged),
    figure("Signals spoiled", score.spoiled),
  ]

  if playing.today.shows_par() {
    lines.push(figure("Par", playing.day().par))
    lines.push(figure("Crows spent", playing.crows_spent()))
  }

  lines += [
    figure("Spare crows", score.spare_crows),
    "",
    figure(if score.is_perfect { "Points, with bonus" } else { "Points" }, score.points()),
  ]

  for row, line in lines {
    put_centered(edit frame, width / 2, 15 + row, line, art.plain)
  }

  going_on = if playing.today.sequel() is :nothing { "" } else { "enter go on  " }
  draw_keys(edit frame, "{going_on}r play this day again  q quit")
}

fn draw_finale(edit frame: Frame, playing: Game) {
  for row, line in [`\v/          /v\    \v/`, `/v\    \v/             \v/    /v\`, `\v/`] {
    put_centered(edit frame, width / 2, 5 + row, line, art.crow)
  }

  put_centered(edit frame, width / 2, 10, "The king gives up, and sends a horseman.", art.plain)
  put_centered(edit frame, width / 2, 12, "You scored {playing.points()}.", art.bold)
  put_centered(
    edit frame,
    width / 2,
    14,
    "The flock names you {rank(playing.points())}.",
    art.sketch,
  )
  draw_keys(edit frame, "r play the last day again  q quit")
}

table rank(points: Int) -> Str {
  0         => "the King's Canary"
  1..=149   => "Fledgling"
  150..=299 => "Jackdaw"
  300..=449 => "Master Rook"
  else      => "Raven of the Realm"
}

// Draws the title, the hills, and the proclamation as it stands, with one signal picked out.
fn draw_country(edit frame: Frame, playing: Game, selected: Size?) {
  frame.put(1, 0, "CROWS ON THE SHUTTER TELEGRAPH", art.bold)
  scared = if playing.scared_off() > 0 { "   Scared off {playing.scared_off()}" } else { "" }
  status = "{playing.today.title()}{scared}   Score {playing.shown_points()}"
  frame.put(width - 1 - status.size, 0, status, art.plain)
  art.draw_hills(edit frame, 2, playing.round)
  draw_strip(edit frame, playing, selected)
}

// Rows that are too long slide together, to keep the selected signal near their middle.
fn draw_strip(edit frame: Frame, playing: Game, selected: Size?) {
  frame.put(1, strip_top, "The king said", art.faint)
  frame.put(1, strip_top + 1, "The crows want", art.faint)
  frame.put(1, strip_top + 2, "{art.tower_names[playing.round.tower]} has", art.faint)
  day = playing.day()
  count = playing.round.slots.size
  (shown, margin) = if count <= strip_room { (count, 19) } else { (strip_room - 1, 21) }
  first = ((selected else 0) - shown / 2).clamp(0, count - shown)
  for row in strip_top..strip_top + 3 {
    if first > 0 { frame.put(margin - 2, row, "«", art.bold) }
    if first + shown < count { frame.put(margin + 4 * shown, row, "»", art.bold) }
  }

  for at in first..first + shown {
    slot = playing.round.slots[at]
    left = margin + 4 * (at - first)
    wish = if day.is_target(at) { art.sketch } else { art.faint }
    put_letters(edit frame, left, strip_top, day.proclamation[at], art.royal)
    put_letters(edit frame, left, strip_top + 1, day.forgery[at], wish)
    put_letters(edit frame, left, strip_top + 2, slot.signal, Style { reverse: selected == at })
    if slot.crows != 0 {
      frame.put(left, strip_top + 3, "{slot.crows.count_ones()}v", art.crow)
    }
  }
}

fn put_letters(edit frame: Frame, left: Int, row: Int, signal: Signal?, style: Style) {
  letters = alphabet.spell(signal).char_list()
  frame.put(left, row, "{letters[0]} {letters[1]}", style)
}

fn figure(name: Str, number: Int) -> Text { panel_line(name, "{number}") }

fn panel_line(name: Str, value: Str) -> Text { "{name.pad_end(20)}{value.pad_start(3)}" }

fn draw_panel(edit frame: Frame, lines: [Text]) {
  for row, line in lines { frame.put(panel_left, tower_top + 1 + row, line, art.plain) }
}

fn draw_keys(edit frame: Frame, keys: Str) { frame.put(1, height - 1, keys, art.faint) }

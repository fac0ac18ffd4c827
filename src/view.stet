// Lays out each scene of the game on a screen of 80 by 24.
import extra/tui { Frame, Style }
import ./alphabet
import ./art { Face, put_centered }
import ./game { Game }
import ./golay { Shutters, Signal }
import ./keeper { Keeper, Look }
import ./wording

const width = 80
const height = 24
const strip_top = 6
const tower_top = 10
const first_tower = 1
const second_tower = 28
const panel_left = 55

// The strip's letters start two spaces after its longest label, "Gallows Hill has".
const strip_left = 19

// A signal is two letters, and each letter or arrow has a space after it.
const signal_width = 4
const arrow_width = 2

// How many signals fit in a row of letters. A row that slides gives one up to its two arrows.
const strip_room = (width - strip_left) / signal_width

// The free crows are drawn between the panel and the advice.
const birds_in_a_row = 6
const bird_rows = 5

pub fn fits(columns: Size, rows: Size) -> Bool { columns >= width and rows >= height }

// Draws the game in the middle of the screen.
pub fn draw(edit screen: Frame, playing: Game) {
  if not fits(screen.columns, screen.rows) {
    screen.put(0, 0, "The crows need {width} by {height}.", art.plain)
    screen.put(0, 1, "Enlarge the window, or press q.", art.plain)
    return
  }

  var frame = Frame.new((width, height))
  if playing.shows_help { draw_help(edit frame) } else { draw_scene(edit frame, playing) }
  screen.put_frame((screen.columns - width) / 2, (screen.rows - height) / 2, frame)
}

fn draw_scene(edit frame: Frame, playing: Game) {
  match playing.scene {
    :roosting => draw_roosting(edit frame, playing)
    :watching(working) => draw_watching(edit frame, playing, working)
    :reckoning => draw_reckoning(edit frame, playing)
    :finale => draw_finale(edit frame, playing)
  }

  draw_keys(edit frame, wording.keys(playing))
}

fn draw_help(edit frame: Frame) {
  put_centered(edit frame, width / 2, 0, `\v/        \v/    /v\            \v/`, art.crow)
  put_centered(edit frame, width / 2, 2, wording.title, art.bold)
  for row, line in wording.rules.lines() { frame.put(6, 4 + row, line, art.plain) }
  draw_keys(edit frame, wording.rules_keys)
}

fn draw_roosting(edit frame: Frame, playing: Game) {
  draw_country(edit frame, playing, playing.selected)
  draw_perches(edit frame, playing)
  draw_sketch(edit frame, playing)
  draw_panel(edit frame, wording.roosting_panel(playing))
  draw_free_crows(edit frame, playing.round.free_crows())
  draw_message(edit frame, wording.roosting_message(playing))
}

// Draws the sending tower with the raven's marks and the cursor, unless its signal is lost.
fn draw_perches(edit frame: Frame, playing: Game) {
  shut = playing.selected_slot().shown() else {
    frame.put(first_tower + 2, tower_top + 5, "This signal is lost.", art.alarm)
    return
  }

  draw_sender(edit frame, playing, shut)
  netted = playing.round.net_on(playing.round.tower).shutters
  art.draw_marks(edit frame, first_tower, tower_top, playing.selected_marks(), netted)
  art.draw_cursor(edit frame, first_tower, tower_top, playing.cursor)
}

fn draw_sender(edit frame: Frame, playing: Game, shut: Shutters) {
  face = Face {
    title: wording.sender_title(playing),
    shut,
    crows: playing.selected_slot().crows,
    netted: playing.round.net_on(playing.round.tower).shutters,
  }

  art.draw_tower(edit frame, first_tower, tower_top, face)
}

fn draw_sketch(edit frame: Frame, playing: Game) {
  face = Face {
    title: wording.sketch_title(playing),
    shut: golay.encode(playing.wanted_signal()),
    paint: art.sketch,
  }

  art.draw_tower(edit frame, second_tower, tower_top, face)
}

// If they don't all fit, the last row counts the rest.
fn draw_free_crows(edit frame: Frame, free: Size) {
  top = tower_top + 7
  drawn = if free <= bird_rows * birds_in_a_row { free } else { (bird_rows - 1) * birds_in_a_row }
  for bird in 0..drawn {
    frame.put(
      panel_left + 4 * (bird % birds_in_a_row),
      top + bird / birds_in_a_row,
      `\v/`,
      art.crow,
    )
  }

  if drawn < free {
    frame.put(panel_left, top + bird_rows - 1, "and {free - drawn} more", art.crow)
  }
}

fn draw_watching(edit frame: Frame, playing: Game, working: Keeper) {
  (look, corrected) = (working.look(), working.corrected())
  draw_country(edit frame, playing, playing.selected)
  draw_sender(edit frame, playing, working.seen)
  draw_reader(edit frame, wording.reader_title(playing, working), working.seen ^ corrected)
  draw_keepers_marks(edit frame, look, corrected)
  draw_panel(edit frame, wording.keeper_panel(look, corrected))
  draw_message(edit frame, wording.keeper_message(playing, working))
}

// The second tower shows what its keeper sees, and at the end what the keeper makes of it.
fn draw_reader(edit frame: Frame, take title: Text, shut: Shutters) {
  art.draw_tower(edit frame, second_tower, tower_top, Face { title, shut })
}

// Where a shutter has several marks, the last one covers the others.
fn draw_keepers_marks(edit frame: Frame, look: Look, corrected: Shutters) {
  art.underline(edit frame, second_tower, tower_top, look.trapped, "═══", art.sketch)
  art.underline(edit frame, second_tower, tower_top, look.flipped, "???", art.crow)
  art.underline(edit frame, second_tower, tower_top, corrected, "^^^", art.alarm)
  art.underline(edit frame, second_tower, tower_top, corrected & look.flipped, "^?^", art.alarm)
}

fn draw_reckoning(edit frame: Frame, playing: Game) {
  draw_country(edit frame, playing, none)
  score = playing.score()
  put_centered(edit frame, width / 2, 11, wording.cry(playing), art.bold)
  put_centered(edit frame, width / 2, 13, wording.verdict(playing, score), art.sketch)
  for row, line in wording.reckoning_figures(playing, score) {
    put_centered(edit frame, width / 2, 15 + row, line, art.plain)
  }
}

fn draw_finale(edit frame: Frame, playing: Game) {
  for row, line in [`\v/          /v\    \v/`, `/v\    \v/             \v/    /v\`, `\v/`] {
    put_centered(edit frame, width / 2, 5 + row, line, art.crow)
  }

  put_centered(edit frame, width / 2, 10, wording.ending, art.plain)
  put_centered(edit frame, width / 2, 12, wording.final_score(playing.points()), art.bold)
  put_centered(edit frame, width / 2, 14, wording.final_rank(playing.points()), art.sketch)
}

// Draws the title, the hills, and the proclamation as it stands, with one signal picked out.
fn draw_country(edit frame: Frame, playing: Game, selected: Size?) {
  frame.put(1, 0, wording.title, art.bold)
  status = wording.status(playing)
  frame.put(width - 1 - status.size, 0, status, art.plain)
  art.draw_hills(edit frame, 2, playing.round)
  draw_strip(edit frame, playing, selected)
}

// Rows that are too long slide together, to keep the selected signal near their middle.
fn draw_strip(edit frame: Frame, playing: Game, selected: Size?) {
  frame.put(1, strip_top, "The king said", art.faint)
  frame.put(1, strip_top + 1, "The crows want", art.faint)
  frame.put(1, strip_top + 2, "{art.tower_names[playing.round.tower]} has", art.faint)
  day = playing.day()
  count = playing.round.slots.size
  (shown, margin) = if count <= strip_room {
    (count, strip_left)
  } else {
    (strip_room - 1, strip_left + arrow_width)
  }

  first = ((selected else 0) - shown / 2).clamp(0, count - shown)
  for row in strip_top..strip_top + 3 {
    if first > 0 { frame.put(margin - arrow_width, row, "«", art.bold) }
    if first + shown < count { frame.put(margin + signal_width * shown, row, "»", art.bold) }
  }

  for at in first..first + shown {
    slot = playing.round.slots[at]
    left = margin + signal_width * (at - first)
    wish = if day.is_target(at) { art.sketch } else { art.faint }
    put_letters(edit frame, left, strip_top, day.proclamation[at], art.royal)
    put_letters(edit frame, left, strip_top + 1, day.forgery[at], wish)
    put_letters(edit frame, left, strip_top + 2, slot.signal, Style { reverse: selected == at })
    if slot.crows != 0 {
      frame.put(left, strip_top + 3, "{slot.crows.count_ones()}v", art.crow)
    }
  }
}

fn put_letters(edit frame: Frame, left: Int, row: Int, signal: Signal?, style: Style) {
  letters = alphabet.spell(signal).char_list()
  frame.put(left, row, "{letters[0]} {letters[1]}", style)
}

fn draw_panel(edit frame: Frame, lines: [Text]) {
  for row, line in lines { frame.put(panel_left, tower_top + 1 + row, line, art.plain) }
}

fn draw_message(edit frame: Frame, message: wording.Message) {
  frame.put(1, height - 2, message.text, style_of(message.kind))
}

table style_of(kind: wording.MessageKind) -> Style {
  :advice  => art.sketch
  :notice  => art.alarm
  :outcome => art.bold
}

fn draw_keys(edit frame: Frame, keys: Str) { frame.put(1, height - 1, keys, art.faint) }

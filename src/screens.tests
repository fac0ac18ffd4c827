// Reads the screen as a player would. The places are written out here, and not taken from the
// drawing code, so that a test fails if something moves.
import extra/tui { Frame, Style }
import ./golay { Shutters }

pub const size = (80, 24)

// Rows, from the top.
const heading_row = 0
pub const said_row = 6
pub const wanted_row = 7
pub const held_row = 8
pub const crow_count_row = 9
const roof_row = 10
pub const signal_number_row = 11
pub const cry_row = 11
pub const top_shutter_row = 12
pub const lost_signal_row = 15
const lamp_row = 15
pub const bottom_beam_row = 19
pub const last_bird_row = 21
const message_row = 22
const keys_row = 23

// Columns, from the left.
const left_tower_column = 1
pub const after_labels_column = 18
pub const letters_column = 19
const right_tower_column = 28
const panel_column = 55
pub const last_sliding_signal_column = 73

pub const columns_per_signal = 4

pub data Screen { frame: Frame, text: Text }

pub fn Screen.new(take frame: Frame) -> Screen { Screen { text: frame.text(), frame } }

pub fn Screen.row(self, row: Int) -> Text { @text.lines()[row] }

pub fn Screen.rows(self, first: Int, last: Int) -> List<Text> {
  @text.lines()[first..last + 1].map(line => Text(line))
}

// All the words, wherever the lines break.
pub fn Screen.prose(self) -> Text { @text.words().list().join(" ") }

pub fn Screen.heading(self) -> Text { @row(heading_row) }

pub fn Screen.message(self) -> Text { @row(message_row) }

pub fn Screen.keys(self) -> Text { @row(keys_row) }

// What the king said, what the crows want and what the tower has.
pub fn Screen.strip(self) -> List<Text> { @rows(said_row, held_row) }

pub fn Screen.highlighted(self) -> Text {
  row_in_style(@frame, held_row, style => style.reverse).trim_end()
}

// The tower that sends.
pub fn Screen.left_tower(self) -> Tower { tower_at(@frame, left_tower_column, roof_row) }

// The sketch, or in a replay the tower that reads.
pub fn Screen.right_tower(self) -> Tower { tower_at(@frame, right_tower_column, roof_row) }

// The number at the end of the line that has this name in it.
pub fn Screen.figure(self, name: Str) -> Int? {
  line = try @text.lines().first_where(line => line.contains(name))
  (try line.words().last()).to_int()
}

// How many of the ring's eleven lamps are lit, and what the twelfth shows.
pub fn Screen.lamps(self) -> (Int, Text) {
  (ring, parity) = (@panel_row(lamp_row), @panel_row(lamp_row + 1))
  expect ring.count("●") + ring.count("·") == 11 and parity.starts_with("Parity check")
  (ring.count("●"), parity.trim_prefix("Parity check").trim())
}

fn Screen.panel_row(self, row: Int) -> Text {
  @row(row).char_list()[panel_column..].map(letter => "{letter}").join("")
}

// The lines that take the towers' place at the end of a day, without the blank ones.
pub fn Screen.reckoning(self) -> List<Text> {
  @rows(roof_row, message_row).filter(line => not line.is_empty()).map(line => Text(line.trim()))
}

pub type Tower { rows: List<List<Char>>, left: Int, top: Int }

pub fn tower_at(frame: Frame, left: Int, top: Int) -> Tower {
  Tower { rows: frame.text().lines().map(line => line.char_list()), left, top }
}

// One row of the screen, with all that's in another style blanked out.
pub fn row_in_style(frame: Frame, row: Int, is_wanted: fn(Style) -> Bool) -> Text {
  runs = frame.runs()
  runs[row]
    .map(run => if is_wanted(run.style) { run.text } else { " ".repeat(run.text.char_count()) })
    .join("")
}

// The shutters that have this picture at the given offset from their own top left.
fn Tower.showing(self, picture: Str, across: Int, down: Int) -> Shutters {
  var shutters: Shutters = 0
  for row in 0..4 {
    for column in 0..6 {
      line = @rows[@top + 2 + 2 * row + down]
      from = @left + 1 + 4 * column + across
      shutters <<= 1
      if line[from..from + picture.char_count()] == picture.char_list() { shutters |= 1 }
    }
  }

  shutters
}

pub fn Tower.shut(self) -> Shutters { @showing("███", 0, 0) | @showing(`/v\`, 0, 0) }

pub fn Tower.open(self) -> Shutters { @showing("   ", 0, 0) | @showing(`\v/`, 0, 0) }

pub fn Tower.crows(self) -> Shutters { @showing(`/v\`, 0, 0) | @showing(`\v/`, 0, 0) }

pub fn Tower.marked(self, mark: Str) -> Shutters { @showing(mark, 0, 1) }

pub fn Tower.ravens_marks(self) -> Shutters { @showing("▲", 1, 1) }

pub fn Tower.netted(self) -> Shutters {
  (@showing("xxx", 0, -1) | @showing("x▲x", 0, -1)) & @showing("xxx", 0, 1)
}

pub fn Tower.cursor(self) -> Shutters { @showing("▶", -1, 0) & @showing("◀", 3, 0) }

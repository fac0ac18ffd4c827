// Reads towers and colors back off the screen, as a player would, without the code that drew them.
import extra/tui { Frame, Style }
import ./golay { Shutters }

pub type Tower { rows: List<List<Char>>, left: Int, top: Int }

pub fn tower_at(frame: Frame, left: Int, top: Int) -> Tower {
  Tower { rows: frame.text().lines().map(line => line.char_list()), left, top }
}

// One row of the screen, with all that's in another style blanked out.
pub fn row_in_style(frame: Frame, row: Int, is_wanted: fn(Style) -> Bool) -> Text {
  runs = frame.runs()
  runs[row]
    .map(run => if is_wanted(run.style) { run.text } else { " ".repeat(run.text.char_count()) })
    .join("")
}

// The shutters that have this picture at the given offset from their own top left.
fn Tower.showing(self, picture: Str, across: Int, down: Int) -> Shutters {
  var shutters: Shutters = 0
  for row in 0..4 {
    for column in 0..6 {
      line = @rows[@top + 2 + 2 * row + down]
      from = @left + 1 + 4 * column + across
      shutters <<= 1
      if line[from..from + picture.char_count()] == picture.char_list() { shutters |= 1 }
    }
  }

  shutters
}

pub fn Tower.shut(self) -> Shutters { @showing("███", 0, 0) | @showing(`/v\`, 0, 0) }

pub fn Tower.open(self) -> Shutters { @showing("   ", 0, 0) | @showing(`\v/`, 0, 0) }

pub fn Tower.crows(self) -> Shutters { @showing(`/v\`, 0, 0) | @showing(`\v/`, 0, 0) }

pub fn Tower.marked(self, mark: Str) -> Shutters { @showing(mark, 0, 1) }

pub fn Tower.ravens_marks(self) -> Shutters { @showing("▲", 1, 1) }

pub fn Tower.netted(self) -> Shutters {
  (@showing("xxx", 0, -1) | @showing("x▲x", 0, -1)) & @showing("xxx", 0, 1)
}

pub fn Tower.cursor(self) -> Shutters { @showing("▶", -1, 0) & @showing("◀", 3, 0) }

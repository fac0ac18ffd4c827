// Draws towers, birds and hills. Colors only add to what the characters already show.
import extra/tui { Frame, Style }
import ./game { columns, rows }
import ./golay { Shutters }
import ./round { Round, Shutter, bit_of, town }

pub const plain = Style {}
pub const faint = Style { dim: true }
pub const bold = Style { bold: true }
pub const royal = Style { color: :yellow }
pub const crow = Style { color: :magenta, bold: true }
pub const sketch = Style { color: :cyan }
pub const green = Style { color: :green }
pub const alarm = Style { color: :red, bold: true }

pub const tower_names: [Text; town + 1] = ["Palace", "Gallows Hill", "Rook's Tor", "Town"]

const cell_width = 4
pub const tower_width = columns * cell_width + 1

// A tower's face. The shutters in `shut` are those that look shut, with the crows' work included.
pub data Face {
  title: Text,
  shut: Shutters,
  crows: Shutters = 0,
  netted: Shutters = 0,
  paint: Style = royal,
}

// Takes up twelve rows, from the roof to the hilltop.
pub fn draw_tower(edit frame: Frame, left: Int, top: Int, face: Face) {
  frame.put(left, top, "▄".repeat(tower_width), faint)
  put_centered(edit frame, left + tower_width / 2, top, " {face.title} ", bold)
  for row in 0..=rows {
    joints = if row == 0 {
      ["┌", "┬", "┐"]
    } else if row == rows {
      ["└", "┴", "┘"]
    } else {
      ["├", "┼", "┤"]
    }

    beam = "{joints[0]}{"───{joints[1]}".repeat(columns - 1)}───{joints[2]}"
    frame.put(left, top + 1 + 2 * row, beam, faint)
    if row < rows {
      frame.put(left, top + 2 + 2 * row, "{"│   ".repeat(columns)}│", faint)
    }
  }

  frame.put(left, top + 10, `    ║\/\/\/\ /\/\/\/║`, faint)
  frame.put(left, top + 11, `_.-"""""""""""""""""""-._`, green)
  for shutter in 0..golay.shutter_count { draw_shutter(edit frame, left, top, face, shutter) }
}

fn draw_shutter(edit frame: Frame, left: Int, top: Int, face: Face, shutter: Shutter) {
  (x, y) = place_of(left, top, shutter)
  bit = bit_of(shutter)
  match (face.shut & bit != 0, face.crows & bit != 0) {
    (true, true) => frame.put(x, y, `/v\`, Style { ..crow, reverse: true })
    (false, true) => frame.put(x, y, `\v/`, crow)
    (true, false) => frame.put(x, y, "███", face.paint)
    (false, false) => {}
  }

  if face.netted & bit != 0 {
    frame.put(x, y - 1, "xxx", green)
    frame.put(x, y + 1, "xxx", green)
  }
}

// Writes a mark of three characters on the beam below each of these shutters.
pub fn underline(
  edit frame: Frame,
  left: Int,
  top: Int,
  shutters: Shutters,
  mark: Str,
  style: Style,
) {
  for shutter in 0..golay.shutter_count {
    (x, y) = place_of(left, top, shutter)
    if shutters & bit_of(shutter) != 0 { frame.put(x, y + 1, mark, style) }
  }
}

// Points up at each shutter that the raven has marked. The upper edge of a net still shows.
pub fn draw_marks(edit frame: Frame, left: Int, top: Int, marks: Shutters, netted: Shutters) {
  underline(edit frame, left, top, marks, "▲▲▲", alarm)
  underline(edit frame, left, top, marks & (netted << columns), "x▲x", alarm)
}

// Brackets one shutter of a tower that has been drawn.
pub fn draw_cursor(edit frame: Frame, left: Int, top: Int, shutter: Shutter) {
  (x, y) = place_of(left, top, shutter)
  frame.put(x - 1, y, "▶", alarm)
  frame.put(x + 3, y, "◀", alarm)
}

fn place_of(left: Int, top: Int, shutter: Shutter) -> (Int, Int) {
  (left + 1 + cell_width * (shutter % columns), top + 2 + 2 * (shutter / columns))
}

// Draws the whole chain in four rows, with a light on the tower that holds the proclamation.
pub fn draw_hills(edit frame: Frame, top: Int, round: Round) {
  for tower in 0..=town {
    middle = 10 + 20 * tower
    paint = if tower == round.tower { Style { ..royal, bold: true } } else { faint }
    put_centered(edit frame, middle, top, if tower == town { `/\ ┼ /\` } else { "▞▚▞" }, paint)
    put_centered(edit frame, middle, top + 1, "__..--'       '--.._", green)
    put_centered(
      edit frame,
      middle,
      top + 1,
      if tower == town { "▙▟▐█▌▙▟" } else { `_/X\_` },
      paint,
    )
    put_centered(edit frame, middle, top + 2, tower_names[tower], paint)
    net = round.net_on(tower)
    if net is not :bare { put_centered(edit frame, middle, top + 3, net.title, green) }
    if tower == round.tower and not round.has_arrived() {
      frame.put(middle + 4, top, "· · · · · · >", royal)
    }
  }
}

pub fn put_centered(edit frame: Frame, middle: Int, row: Int, text: Str, style: Style) {
  frame.put(middle - tui.display_width(text) / 2, row, text, style)
}

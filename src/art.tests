import ./round { Net }
import ./screens

test "a tower shows its shutters, crows, net and cursor without color" {
  var frame = Frame.new((tower_width, 12))
  face = Face {
    title: "Palace",
    shut: bit_of(0) | bit_of(8) | bit_of(23),
    crows: bit_of(8) | bit_of(9),
    netted: Net.bottom.shutters,
  }

  draw_tower(edit frame, 0, 0, face)
  draw_cursor(edit frame, 0, 0, 13)
  expect frame.text().lines()[..10] == [
    "▄▄▄▄▄▄▄▄ Palace ▄▄▄▄▄▄▄▄▄",
    "┌───┬───┬───┬───┬───┬───┐",
    "│███│   │   │   │   │   │",
    "├───┼───┼───┼───┼───┼───┤",
    `│   │   │/v\│\v/│   │   │`,
    "├───┼───┼───┼───┼───┼───┤",
    "│   ▶   ◀   │   │   │   │",
    "├xxx┼xxx┼xxx┼xxx┼xxx┼xxx┤",
    "│   │   │   │   │   │███│",
    "└xxx┴xxx┴xxx┴xxx┴xxx┴xxx┘",
  ]
}

test "any tower can be read back from its picture" (
  shut: Shutters,
  crows: Shutters,
  net: Net,
  cursor: Shutter,
) {
  var frame = Frame.new((40, 20))
  draw_tower(edit frame, 7, 3, Face { title: "Palace", shut, crows, netted: net.shutters })
  draw_cursor(edit frame, 7, 3, cursor)
  tower = screens.tower_at(frame, 7, 3)
  expect tower.shut() == shut and tower.open() == shut ^ 0xff_ffff and tower.crows() == crows
  expect tower.netted() == net.shutters and tower.cursor() == 0x80_0000 >> cursor
}

test "just the crows on shutters that look shut are filled in" (shut: Shutters, crows: Shutters) {
  var frame = Frame.new((tower_width, 12))
  draw_tower(edit frame, 0, 0, Face { title: "Palace", shut, crows })
  for row in 0..4 {
    var expected = ""
    for column in 0..6 {
      is_filled = shut & crows & (0x80_0000 >> (6 * row + column)) != 0
      expected.add(if is_filled { ` /v\` } else { "    " })
    }

    filled = screens.row_in_style(frame, 2 + 2 * row, style => style.reverse)
    expect filled.trim_end() == expected.trim_end()
  }
}

test "marks go under their own shutters, and hide none" (shut: Shutters, marked: Shutters) {
  var frame = Frame.new((40, 20))
  draw_tower(edit frame, 7, 3, Face { title: "Palace", shut })
  underline(edit frame, 7, 3, marked, "^^^", alarm)
  tower = screens.tower_at(frame, 7, 3)
  expect tower.marked("^^^") == marked and tower.marked("───") == marked ^ 0xff_ffff
  expect tower.shut() == shut
}

test "the raven's marks hide no shutter, crow, net or cursor" (
  shut: Shutters,
  crows: Shutters,
  net: Net,
  cursor: Shutter,
  marked: Shutters,
) {
  var frame = Frame.new((40, 20))
  marks = marked & ~net.shutters
  draw_tower(edit frame, 7, 3, Face { title: "Palace", shut, crows, netted: net.shutters })
  draw_marks(edit frame, 7, 3, marks, net.shutters)
  draw_cursor(edit frame, 7, 3, cursor)
  tower = screens.tower_at(frame, 7, 3)
  expect tower.ravens_marks() == marks and tower.cursor() == 0x80_0000 >> cursor
  expect tower.shut() == shut and tower.open() == shut ^ 0xff_ffff and tower.crows() == crows
  expect tower.netted() == net.shutters
}

test "the hills show where the proclamation is, and which towers have nets" {
  var frame = Frame.new((80, 4)), round = Round.new([], 0, [:bare, :right, :bare])
  round.send()
  draw_hills(edit frame, 0, round)
  text = frame.text()
  expect text.lines()[0].starts_with("         ▞▚▞                 ▞▚▞  · · · · · · >  ▞▚▞")
  expect text.lines()[3].trim_end() == "{" ".repeat(24)}right netted"
}

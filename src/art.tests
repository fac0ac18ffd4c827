test "a tower shows its shutters, crows, net and cursor without color" {
  var frame = Frame.new((tower_width, 12))
  face = Face {
    title: "Palace",
    shut: bit_of(0) | bit_of(8) | bit_of(23),
    crows: bit_of(8) | bit_of(9),
    netted: round.Net.bottom.shutters,
  }

  draw_tower(edit frame, 0, 0, face)
  draw_cursor(edit frame, 0, 0, 13)
  expect frame.text().lines()[..10] == [
    "▄▄▄▄▄▄▄▄ Palace ▄▄▄▄▄▄▄▄▄",
    "┌───┬───┬───┬───┬───┬───┐",
    "│███│   │   │   │   │   │",
    "├───┼───┼───┼───┼───┼───┤",
    `│   │   │/v\│\v/│   │   │`,
    "├───┼───┼───┼───┼───┼───┤",
    "│   ▶   ◀   │   │   │   │",
    "├xxx┼xxx┼xxx┼xxx┼xxx┼xxx┤",
    "│   │   │   │   │   │███│",
    "└xxx┴xxx┴xxx┴xxx┴xxx┴xxx┘",
  ]
}

test "the hills show where the proclamation is, and which towers have nets" {
  var frame = Frame.new((80, 4)), playing = Round.new([], 0, [:bare, :right, :bare])
  playing.send()
  draw_hills(edit frame, 0, playing)
  text = frame.text()
  expect text.lines()[0].starts_with("         ▞▚▞                 ▞▚▞  · · · · · · >  ▞▚▞")
  expect text.lines()[3].trim_end() == "{" ".repeat(24)}right netted"
}

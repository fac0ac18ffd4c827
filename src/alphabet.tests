test "every signal spells two letters of its own" {
  for n in 0..golay.signal_count { expect to_signals(spell(u32(n))) == [u32(n)] }
}

test "a text is sent two letters at a time, and padded with a space" {
  expect to_signals("ABC") == [0b000001_000010, 0b000011_000000]
  expect to_signals("").is_empty()
}

test "what isn't in the alphabet is refused" {
  expect to_signals("CAw") fails NotInAlphabet { byte: 'w' }
  expect to_signals(spell(none)) fails NotInAlphabet { .. }
}

test "the keeper stops where the trap and the trial flip cover the errors" {
  for syndrome in 0..2048 {
    seen = u32(syndrome) << 1
    errors = golay.trap(golay.syndrome_of(seen)).errors << 1
    var keeper = Keeper.new(seen)
    while not keeper.is_done { keeper.advance() }
    look = keeper.look()
    expect errors & ~look.trapped == look.flipped
    expect golay.turn_back(look.syndrome, look.turns) << 1 == errors & look.trapped
  }
}

test "for each of the 4,096 syndromes, the twelfth check comes last and makes the count add up" {
  shown = golay.encode(each(0, 0xabc))
  for errors in 0..4096 {
    var keeper = Keeper.new(shown ^ u32(errors))
    while not keeper.is_done {
      expect keeper.look().parity is :unchecked
      keeper.advance()
    }

    look = keeper.look()
    corrections = keeper.reading()?.mended.count_ones() else 4
    expect look.parity is :even | :odd
    expect look.failed_checks() + look.flipped.count_ones() == corrections
  }
}

test "trial flips begin only after a whole lap" {
  var keeper = Keeper.new(0b1_0000_0001_0000_0001_0)
  for turns in 0..ring_size {
    look = keeper.look()
    expect look.turns == turns and look.flipped == 0 and look.syndrome.count_ones() > 3
    keeper.advance()
  }

  expect keeper.look().flipped == 0b11 << 17
  keeper.advance()
  expect keeper.is_done and keeper.look().flipped == 1 << 17
}

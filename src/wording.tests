test "the keeper says whether it was fooled as the crows wanted" {
  // Five of the shutters of " A" are enough to turn two spaces into it.
  fooled = Slot { signal: 0, crows: 0b000000_000001_100011_100000 }
  expect outcome(fooled, 1) == `Forged! The keeper reads " A", just as the crows wanted.`
  expect outcome(fooled, 2)
    == `Fooled! The keeper reads " A" for "  ", though the crows wanted " B".`
}

test rank {
  0   => "the King's Canary"
  1   => "Fledgling"
  149 => "Fledgling"
  150 => "Jackdaw"
  299 => "Jackdaw"
  300 => "Master Rook"
  449 => "Master Rook"
  450 => "Raven of the Realm"
}

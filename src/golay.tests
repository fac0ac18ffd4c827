// The plain version of `encode`, which does long division a bit at a time.
fn plain_encode(signal: Signal) -> u32 {
  var rest = signal << 11
  for top in reverse 11..23 {
    if (rest >> top) & 1 == 1 {
      for power in [11, 10, 6, 5, 4, 2, 0] { rest ^= u32(1) << (top - 11 + power) }
    }
  }

  word = (signal << 12) | (rest << 1)
  if word.count_ones() % 2 == 0 { word } else { word | 1 }
}

test "every signal is encoded as long division would" {
  for signal in 0..4096 { expect encode(u32(signal)) == plain_encode(u32(signal)) }
}

test "the codewords have the weights of the extended Golay code" {
  var counts = Map<Int, Int>()
  for signal in 0..4096 { counts.increment(encode(u32(signal)).count_ones()) }
  expect counts == Map.of_pairs([(0, 1), (8, 759), (12, 2576), (16, 759), (24, 1)])
}

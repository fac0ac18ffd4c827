// The plain version of `encode`, which does long division a bit at a time.
fn plain_encode(signal: Signal) -> u32 {
  var rest = signal << 11
  for top in reverse 11..23 {
    if (rest >> top) & 1 == 1 {
      for power in [11, 10, 6, 5, 4, 2, 0] { rest ^= u32(1) << (top - 11 + power) }
    }
  }

  word = (signal << 12) | (rest << 1)
  if word.count_ones() % 2 == 0 { word } else { word | 1 }
}

test "every signal is encoded as long division would" {
  for signal in 0..4096 { expect encode(u32(signal)) == plain_encode(u32(signal)) }
}

test "the codewords have the weights of the extended Golay code" {
  var counts = Map<Int, Int>()
  for signal in 0..4096 { counts.increment(encode(u32(signal)).count_ones()) }
  expect counts == Map.of_pairs([(0, 1), (8, 759), (12, 2576), (16, 759), (24, 1)])
}

// The plain version of `decode`, which compares the shutters with every codeword.
fn plain_decode(seen: Shutters) -> Reading? {
  for n in 0..4096 {
    mended = plain_encode(u32(n)) ^ seen
    if mended.count_ones() <= 3 { return Reading { signal: u32(n), mended } }
  }

  none
}

test "any shutters are read as a search of all the codewords would read them" (seen: Shutters) {
  expect decode(seen) == plain_decode(seen)
}

test "every syndrome is decoded as the ring would decode it" {
  signal: Signal = each(0, 0xabc, 0xfff)
  for errors in 0..4096 {
    seen = encode(signal) ^ u32(errors)
    expect decode(seen) == decode_by_ring(seen)
  }
}

fn expect_each_read_alone(words: [Shutters]) {
  readings = decode_each(Words<64> {
    signals: Halves.filled_by(lane => signal_half(words[lane])),
    checks: Halves.filled_by(lane => check_half(words[lane])),
  })

  for lane, seen in words {
    is_lost = halves.has_lane(readings.unreadable, lane)
    signal: Signal? = if is_lost { none } else { readings.signals.at(lane).bits() }
    expect signal == decode_by_ring(seen)?.signal
  }
}

test "words with different errors are read side by side as they would be alone" {
  for batch in 0..64 {
    expect_each_read_alone(List.filled_by(64, lane => {
      encode(u32(lane * 64 + batch)) ^ u32(batch * 64 + lane)
    }))
  }
}

test "any words are read side by side as they would be alone" (words: [Shutters; 64]) {
  expect_each_read_alone(words)
}

test "one word that needs a later step gets it, and leaves the others alone" {
  // These end at each step in turn: in the checks, after a flip, in the signal, lost and stubborn.
  jams: [Shutters; 5] = [0x000_111, 0x100_011, 0x111_000, 0x011_011, 0x011_100]
  (usual, odd_one, at) = (jams[each(0..5)], jams[each(0..5)], each(0, 37, 63))
  expect_each_read_alone(List.filled_by(64, lane => {
    encode(u32(lane * 65)) ^ if lane == at { odd_one } else { usual }
  }))
}

test "each half of a codeword gives the other" {
  for signal in 0..4096 {
    shown = plain_encode(u32(signal))
    expect check_trap.given_by(signal_half(shown)) == check_half(shown)
    expect signal_trap.given_by(check_half(shown)) == signal_half(shown)
  }
}

test "every syndrome is trapped" {
  for n in 0..2048 {
    errors = trap(u32(n)).errors
    expect errors.count_ones() <= 3 and remainder(errors) == u32(n)
  }
}

test "only a pattern that's too wide for the check bits takes a trial flip" {
  expect trap(remainder(0b100_0010_0001)) == Catch { turns: 0, trial: 0, errors: 0b100_0010_0001 }
  expect trap(remainder(1 << 22)) == Catch { turns: 1, trial: 0, errors: 1 << 22 }

  stubborn: Ring = (1 << 16) | (1 << 8) | 1
  expect trap(remainder(stubborn)) == Catch { turns: 0, trial: 1 << 16, errors: stubborn }
}

test "three crows are put right, four are noticed and five fool the tower" {
  shown = encode(0xabc)
  expect decode(shown ^ 0x80_1001) == Reading { signal: 0xabc, mended: 0x80_1001 }
  expect decode(shown ^ 0x80_1003) is none
  expect decode(shown ^ 0x80_1007) is some(reading) and reading.signal != 0xabc
}

// Lists the jams as the survey comes to them, a run at a time.
fn jams_of(crows: Crows) -> List<Shutters> {
  var jams = List<Shutters>()
  for rank in 0..ways_to_seat(crows, golay.shutter_count) {
    jams.push(if rank % run_size == 0 { nth_jam(crows, rank) } else { next_jam(jams[rank - 1]) })
  }

  jams
}

test "each jam is listed once" {
  (crows, expected) = each((0, 1), (1, 24), (2, 276), (3, 2024), (4, 10_626), (23, 24), (24, 1))
  jams = jams_of(crows)
  expect jams.size == expected and Set.of(jams).size == expected
  expect jams.all(jam => jam.count_ones() == crows)
}

// Up to five crows, every jam has the same tally, so the counts can't show which ones were tried.
// These sums would change if one were left out, or tried in place of another.
fn fingerprint(jam: Shutters) -> Tally {
  mixed = (jam ^ (jam >> 11)) *% 0x9e37_79b1
  Tally { right: 1, unreadable: jam, fooled: mixed ^ (mixed >> 15) }
}

test "the cores between them try each of the 16,777,216 jams once" {
  set_time_limit(120s)
  var expected = [Tally {}; 25]
  for jam in 0..1 << 24 {
    own = fingerprint(u32(jam))
    edit sum = expected[jam.count_ones()]
    sum.right += own.right
    sum.unreadable += own.unreadable
    sum.fooled += own.fooled
  }

  for crows in 0..=24 {
    expect add_up_jams(crows, jam => fingerprint(jam)) == expected[crows]
  }
}

test "the jams of any size are numbered in rising order" (crows: Crows, choice: u32) {
  count = ways_to_seat(crows, golay.shutter_count)
  expect nth_jam(crows, 0) == (u32(1) << crows) - 1
  expect nth_jam(crows, count - 1) == nth_jam(crows, 0) << (golay.shutter_count - crows)
  if count > 1 {
    rank = Int(choice) % (count - 1)
    expect nth_jam(crows, rank + 1) == next_jam(nth_jam(crows, rank))
  }
}

test "the survey tells a right reading from a wrong one" {
  expect try_every_jam(1) == Tally { right: 24 * 4096 }
  expect try_every_jam(24) == Tally { fooled: 4096 }
}

// The plain version of `try_jam`, which asks a tower about one word at a time.
fn plain_try_jam(jam: Shutters) -> Tally {
  var tally = Tally {}
  for signal in 0..golay.signal_count {
    match golay.decode(golay.encode(u32(signal)) ^ jam) {
      some(reading) if reading.signal == signal => tally.right += 1
      some(_) => tally.fooled += 1
      none => tally.unreadable += 1
    }
  }

  tally
}

test "a jam is tallied as it would be a word at a time" (jam: Shutters) {
  expect try_jam(jam) == plain_try_jam(jam)
}

test "the batches hold each codeword once" {
  for signal in 0..golay.signal_count {
    (batch, lane) = (codewords[signal / batch_size], signal % batch_size)
    shown = (batch.signals.at(lane).bits() << 12) | batch.checks.at(lane).bits()
    expect shown == golay.encode(u32(signal))
  }
}

test "one bad case breaks the promise" {
  expect Tally { right: 9 }.keeps_promise(3) and Tally { unreadable: 9 }.keeps_promise(4)
  expect not Tally { right: 9, unreadable: 1 }.keeps_promise(3)
  expect not Tally { right: 9, fooled: 1 }.keeps_promise(3)
  expect not Tally { unreadable: 9, fooled: 1 }.keeps_promise(4)
  expect not Tally { unreadable: 9, right: 1 }.keeps_promise(4)
}

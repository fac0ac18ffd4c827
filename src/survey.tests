test "each jam is listed once" {
  (crows, expected) = each((0, 1), (1, 24), (2, 276), (3, 2024), (4, 10_626), (23, 24), (24, 1))
  jams = jams_of(crows)
  expect jams.size == expected and Set.of(jams).size == expected
  expect jams.all(jam => jam.count_ones() == crows)
}

test "the survey tells a right reading from a wrong one" {
  expect try_every_jam(1) == Tally { right: 24 * 4096 }
  expect try_every_jam(24) == Tally { fooled: 4096 }
}

test "one bad case breaks the promise" {
  expect Tally { right: 9 }.keeps_promise(3) and Tally { unreadable: 9 }.keeps_promise(4)
  expect not Tally { right: 9, unreadable: 1 }.keeps_promise(3)
  expect not Tally { right: 9, fooled: 1 }.keeps_promise(3)
  expect not Tally { unreadable: 9, fooled: 1 }.keeps_promise(4)
  expect not Tally { unreadable: 9, right: 1 }.keeps_promise(4)
}

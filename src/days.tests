import ./golay { Shutters }

// The crows to roost on one signal at each tower.
type Plan = [Shutters; round.town]

fn cost(plan: Plan) -> Int { plan.sum(jam => jam.count_ones()) }

// Returns the fewest crows that make the next tower read `to` for `from`, if the net allows it.
fn jam_between(from: Signal, to: Signal, net: Net) -> Shutters? {
  differing = golay.encode(from) ^ golay.encode(to)
  if (differing & net.shutters).count_ones() > 3 { return none }

  var jam = differing & ~net.shutters
  while jam != 0 and (differing ^ jam).count_ones() < 3 { jam &= jam - 1 }
  jam
}

// Searches the ways to forge a signal at one tower, or at two by way of any other signal.
fn cheapest_plan(from: Signal, to: Signal, nets: [Net; round.town]) -> Plan {
  var plans = List<Plan>()
  for n in 0..golay.signal_count {
    for (first, second) in [(0, 1), (0, 2), (1, 2)] {
      var plan: Plan = [0, 0, 0]
      plan[first] = jam_between(from, u32(n), nets[first]) else continue
      plan[second] = jam_between(u32(n), to, nets[second]) else continue
      plans.push(plan)
    }
  }

  plans.min_by(plan => cost(plan)) else panic("that signal can't be forged")
}

fn play(day: Day, plans: [Plan]) -> Score {
  var playing = day.start()
  for tower in 0..round.town {
    for at, plan in plans {
      for shutter in 0..golay.shutter_count {
        if plan[tower] & round.bit_of(shutter) != 0 { playing.toggle_crow(at, shutter) }
      }
    }

    playing.send()
  }

  day.score(playing)
}

test "every day's forgery can be made with its flock" {
  (index, expected) = each((0, 73), (1, 91), (2, 130), (3, 70), (4, 110))
  day = all[index]
  plans = List.filled_by(day.forgery.size, at => {
    cheapest_plan(day.proclamation[at], day.forgery[at], day.nets)
  })

  score = play(day, plans)
  expect score.is_perfect and score.points() == expected
}

test "it doesn't pay to stay at home, or to spoil a signal that the crows agree with" {
  expect play(all[0], []).points() == 0
  expect play(all[0], [[0, 0, 0], [0b1111, 0, 0]]).points() == 0
}

test "a blot or a garble earns a little" {
  expect play(all[0], [[0b1111, 0, 0]]).points() == 6 + 4
  expect play(all[0], [[0, 0, 0b11111]]).points() == 6 + 3
}

test "a forgery isn't perfect if the rest of the message is damaged" {
  day = Day { ..all[0], flock: 9 }
  plan = cheapest_plan(day.proclamation[0], day.forgery[0], day.nets)
  expect play(day, [plan, [0b1111, 0, 0]]).points() == 20
}

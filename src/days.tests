import ./planner { Plan, cheapest_plan }
import ./round { bit_of, town }
import ./ways

fn play(day: Day, plans: [Plan]) -> Score {
  var round = day.start()
  for tower in 0..town {
    for at, plan in plans {
      for shutter in 0..golay.shutter_count {
        if plan[tower] & bit_of(shutter) != 0 { round.toggle_crow(at, shutter) }
      }
    }

    round.send()
  }

  day.score(round)
}

test "every day's forgery can be made with its flock" {
  best_points: [Int; count] = [73, 91, 130, 70, 110]
  index = each(0..count)
  score = play(all[index], planner.forgery_plans(all[index]))
  expect score.is_perfect and score.points() == best_points[index]
}

test "each day's par is the fewest crows that make its forgery" {
  day = all[each(0..count)]
  expect day.par == ways.par(day.proclamation, day.forgery, day.nets)
  expect day.par == planner.forgery_plans(day).sum(plan => planner.cost(plan))
}

// The fewest crows that make the forgery if no signal fools more than one tower.
fn cost_with_one_tower_each(day: Day) -> Int? {
  var total = 0
  for at, from in day.proclamation {
    jams = day.nets.filter_map(net => planner.jam_between(from, day.forgery[at], net))
    total += try jams.map(jam => jam.count_ones()).min()
  }

  total
}

test "only the last two days need a signal to fool two towers in turn" {
  for index, day in all {
    is_enough = cost_with_one_tower_each(day) is some(crows) and crows <= day.flock
    expect is_enough == (index < count - 2)
  }
}

test "it doesn't pay to stay at home, or to spoil a signal that the crows agree with" {
  expect play(all[0], []).points() == 0
  expect play(all[0], [[0, 0, 0], [0b1111, 0, 0]]).points() == 0
}

test "a blot or a garble earns a little" {
  expect play(all[0], [[0b1111, 0, 0]]).points() == 6 + 4
  expect play(all[0], [[0, 0, 0b11111]]).points() == 6 + 3
}

test "a forgery isn't perfect if the rest of the message is damaged" {
  day = Day { ..all[0], flock: 9 }
  plan = cheapest_plan(day.proclamation[0], day.forgery[0], day.nets)
  expect play(day, [plan, [0b1111, 0, 0]]).points() == 20
}

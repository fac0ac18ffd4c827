// Why the costs are those of the cheapest ways.
part of ways

// The fewest crows that make a change, with this tower and those after it.
pub spec fn fewest(nets: [Net; town], tower: Tower, change: Change) -> Int {
  decreases (town - tower, signal_count + 1)
  claim 0 <= result <= out_of_reach

  if tower == town {
    return if change == 0 { 0 } else { out_of_reach }
  }

  fewest_by_first(nets, tower, change, signal_count)
}

// The same, if this tower may take only one of the first `count` steps.
spec fn fewest_by_first(nets: [Net; town], tower: Tower, change: Change, count: Int) -> Int {
  decreases (town - tower, count)
  claim 0 <= result <= out_of_reach

  if tower == town or count <= 0 or count > signal_count { return out_of_reach }
  step = u32(count - 1)
  min(
    fewest_by_first(nets, tower, change, count - 1),
    step_cost(step, nets[tower]) + fewest(nets, tower + 1, change ^ step),
  )
}

spec fn least_sum(change: Change, here: Costs, later: Costs, count: Int) -> Int {
  if count <= 0 or count > signal_count { return out_of_reach }
  min(
    least_sum(change, here, later, count - 1),
    Int(here[count - 1]) + later[change ^ u32(count - 1)],
  )
}

pub spec fn total_for(
  nets: [Net; town],
  proclamation: [Signal],
  forgery: [Signal],
  count: Int,
) -> Int {
  if count <= 0 or count > proclamation.size or count > forgery.size { return 0 }
  total_for(nets, proclamation, forgery, count - 1)
    + fewest(nets, 0, proclamation[count - 1] ^ forgery[count - 1])
}

pub spec fn cost_by(nets: [Net; town], tower: Tower, change: Change, step: Change) -> Int {
  if tower == town { return out_of_reach }
  step_cost(step, nets[tower]) + fewest(nets, tower + 1, change ^ step)
}

pub proof fn no_step_is_cheaper(nets: [Net; town], tower: Tower, change: Change, step: Change) {
  require tower < town
  claim fewest(nets, tower, change) <= cost_by(nets, tower, change, step)

  first_steps_are_tried(nets, tower, change, step, signal_count)
}

proof fn first_steps_are_tried(
  nets: [Net; town],
  tower: Tower,
  change: Change,
  step: Change,
  count: Int,
) {
  require tower < town, step < count <= signal_count
  claim fewest_by_first(nets, tower, change, count) <= cost_by(nets, tower, change, step)

  if step < count - 1 { first_steps_are_tried(nets, tower, change, step, count - 1) }
}

// The first step of a cheapest way, among the first `count`.
pub spec fn best_step(nets: [Net; town], tower: Tower, change: Change, count: Int) -> Change {
  claim fewest_by_first(nets, tower, change, count) == out_of_reach
    or fewest_by_first(nets, tower, change, count) == cost_by(nets, tower, change, result)

  if count <= 0 or count > signal_count { return 0 }
  step = u32(count - 1)
  if cost_by(nets, tower, change, step) == fewest_by_first(nets, tower, change, count) {
    return step
  }

  best_step(nets, tower, change, count - 1)
}

proof fn the_last_tower_does_it_all(nets: [Net; town], change: Change) {
  claim fewest(nets, town - 1, change) == step_cost(change, nets[town - 1])

  no_step_is_cheaper(nets, town - 1, change, change)
  step = best_step(nets, town - 1, change, signal_count)
  prove (change ^ step == 0) == (change == step) by bits
}

pub proof fn cheapest_is_fewest(nets: [Net; town], tower: Tower, here: Costs, later: Costs) {
  require tower < town
  require every step: Change { here[step] == step_cost(step, nets[tower]) }
  require every rest: Change { later[rest] == fewest(nets, tower + 1, rest) }
  claim every change: Change {
    least_sum(change, here, later, signal_count) == fewest(nets, tower, change)
  } by {
    sums_agree(nets, tower, here, later, change, signal_count)
  }
}

proof fn sums_agree(
  nets: [Net; town],
  tower: Tower,
  here: Costs,
  later: Costs,
  change: Change,
  count: Int,
) {
  require tower < town, 0 <= count <= signal_count
  require every step: Change { here[step] == step_cost(step, nets[tower]) }
  require every rest: Change { later[rest] == fewest(nets, tower + 1, rest) }
  claim least_sum(change, here, later, count) == fewest_by_first(nets, tower, change, count)

  if count > 0 { sums_agree(nets, tower, here, later, change, count - 1) }
}

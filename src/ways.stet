// The cheapest ways to forge a signal, at one tower or by fooling several in turn.
//
// Codewords add up, so what a change costs depends only on which of the signal's bits it flips.
part ways_proofs, par_proofs

import ./golay { Shutters, Signal, signal_count }
import ./round { Move, Net, Round, Slot, Tower, town }

// The bits in which two signals differ.
pub type Change = Signal

// A tower corrects this many shutters, so the crows can leave them to it.
pub const corrected = 3

// The cost of a change that the nets rule out. It's more than any way over three towers can take.
pub const out_of_reach = town * (golay.shutter_count - corrected) + 1

pub type Cost = u8 where it <= out_of_reach

// The fewest crows for each change.
pub type Costs = List<Cost> where it.size == signal_count

// The fewest crows that make one tower with this net change a signal.
pub fn step_cost(change: Change, net: Net) -> Cost {
  differing = golay.encode(change)
  if (differing & net.shutters).count_ones() > corrected { return out_of_reach }
  u8(max(differing.count_ones() - corrected, 0))
}

pub fn step_costs(net: Net) -> Costs {
  claim every change: Change { result[change] == step_cost(change, net) }

  List.filled_by(signal_count, change => step_cost(u32(change), net))
}

// What each change costs if it's left to the towers after this one.
pub fn costs_after(nets: [Net; town], tower: Tower) -> Costs {
  require tower < town
  claim every change: Change { result[change] == fewest(nets, tower + 1, change) }

  if tower == town - 1 {
    return List.filled_by(signal_count, change => if change == 0 { 0 } else { out_of_reach })
  }

  last = step_costs(nets[town - 1])
  prove every change: Change { last[change] == fewest(nets, town - 1, change) } by {
    the_last_tower_does_it_all(nets, change)
  }

  if tower == town - 2 { return last }
  middle = step_costs(nets[town - 2])
  proof cheapest_is_fewest(nets, town - 2, middle, last)
  List.filled_by(signal_count, change => cheapest(u32(change), middle, last))
}

// Tries every way to share a change between one tower and those after it.
pub fn cheapest(change: Change, here: Costs, later: Costs) -> Cost {
  claim result == least_sum(change, here, later, signal_count)
  claim never panics

  var least: Cost = out_of_reach
  for step in 0..signal_count { least = min(least, here[step] + later[change ^ u32(step)]) }

  least
}

// The fewest crows that make the whole forgery, or none if the nets rule it out.
pub fn par(proclamation: [Signal], forgery: [Signal], nets: [Net; town]) -> Size? {
  require proclamation.size == forgery.size
  claim (result is none)
    == any at, said in proclamation { fewest(nets, 0, said ^ forgery[at]) == out_of_reach }
  claim if result is some(crows) {
    crows == total_for(nets, proclamation, forgery, forgery.size)
  }

  (here, later) = (step_costs(nets[0]), costs_after(nets, 0))
  proof cheapest_is_fewest(nets, 0, here, later)
  var total = 0
  for at, said in proclamation {
    invariant total == total_for(nets, proclamation, forgery, at)
    invariant every done in 0..at {
      fewest(nets, 0, proclamation[done] ^ forgery[done]) < out_of_reach
    }

    cost = cheapest(said ^ forgery[at], here, later)
    if cost == out_of_reach { return none }
    total += cost
  }

  total
}

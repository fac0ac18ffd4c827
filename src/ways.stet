// The cheapest ways to forge a signal, at one tower or by fooling several in turn.
//
// Codewords add up, so what a change costs depends only on which of the signal's bits it flips.
import ./golay { Shutters, Signal, signal_count }
import ./round { Net, Tower, town }

// The bits in which two signals differ.
pub type Change = Signal

// A tower corrects this many shutters, so the crows can leave them to it.
pub const corrected = 3

// The cost of a change that the nets rule out. It's more than any way over three towers can take.
pub const out_of_reach = town * (golay.shutter_count - corrected) + 1

pub type Cost = u8 where it <= out_of_reach

// The fewest crows for each change.
pub type Costs = List<Cost> where it.size == signal_count

// The fewest crows that make one tower with this net change a signal.
pub fn step_cost(change: Change, net: Net) -> Cost {
  differing = golay.encode(change)
  if (differing & net.shutters).count_ones() > corrected { return out_of_reach }
  u8(max(differing.count_ones() - corrected, 0))
}

pub fn step_costs(net: Net) -> Costs {
  List.filled_by(signal_count, change => step_cost(u32(change), net))
}

// What each change costs if it's left to the towers after this one.
pub fn costs_after(nets: [Net; town], tower: Tower) -> Costs {
  require tower < town

  if tower == town - 1 {
    return List.filled_by(signal_count, change => if change == 0 { 0 } else { out_of_reach })
  }

  last = step_costs(nets[town - 1])
  if tower == town - 2 { return last }
  middle = step_costs(nets[town - 2])
  List.filled_by(signal_count, change => cheapest(u32(change), middle, last))
}

// Tries every way to share a change between one tower and those after it.
pub fn cheapest(change: Change, here: Costs, later: Costs) -> Cost {
  var fewest: Cost = out_of_reach
  for step in 0..signal_count { fewest = min(fewest, here[step] + later[change ^ u32(step)]) }
  fewest
}

// The fewest crows that make the whole forgery, or none if the nets rule it out.
pub fn par(proclamation: [Signal], forgery: [Signal], nets: [Net; town]) -> Size? {
  require proclamation.size == forgery.size

  (here, later) = (step_costs(nets[0]), costs_after(nets, 0))
  var total = 0
  for at, said in proclamation {
    cost = cheapest(said ^ forgery[at], here, later)
    if cost == out_of_reach { return none }
    total += cost
  }

  total
}

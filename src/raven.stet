// What the old raven says when he's asked about a signal.
part raven_proofs, following_proofs

import ./golay { Shutters, Signal }
import ./round { Net, Round, Shutter, Slot, Tower, bit_of, town }
import ./ways { Change }

// He gives the first of these that applies. Strays are the signal's crows that are off his marks.
pub type Answer =
  | lost
  | as_wanted
  | netted
  | too_few_crows(needed: Size, left: Size)
  | wait(strays: Size)
  | roost(marks: Shutters, in_all: Size, strays: Size)

pub fn Answer.words(self) -> Text {
  match self {
    :lost => "This signal is lost."
    :as_wanted => "This signal already reads as the crows want."
    :netted => "It can't be forged now, because of the nets."
    :too_few_crows(needed, left) =>
      "It can't be forged now. It takes {needed} crows, and the flock has {left} left."
    :wait(0) => "No cheapest way uses this tower, so wait."
    :wait(strays) =>
      "No cheapest way uses this tower, so call back {strays.with_noun("crow")} and wait."
    :roost(marks, in_all, 0) =>
      "Roost on my marks. That's {marks.count_ones()} crows here, and {in_all} in all."
    :roost(marks, in_all, strays) => "Call back {strays.with_noun("unmarked crow")}. "
      + "My marks take {marks.count_ones()} here, and {in_all} in all."
  }
}

pub fn ask(round: Round, at: Size, wanted: Signal) -> Answer {
  require at < round.slots.size, not round.has_arrived()
  claim match round.slots[at].signal {
    none => result is :lost
    some(signal) => is_right(result, round, signal, round.slots[at].crows, wanted)
  }

  slot = round.slots[at]
  signal = slot.signal else return :lost
  if signal == wanted { return :as_wanted }

  net = round.net_on(round.tower)
  (here, later) = (ways.step_costs(net), ways.costs_after(round.nets, round.tower))
  proof ways.cheapest_is_fewest(round.nets, round.tower, here, later)
  change = signal ^ wanted
  in_all = ways.cheapest(change, here, later)
  if in_all == ways.out_of_reach { return :netted }
  if in_all > round.flock { return :too_few_crows(in_all, round.flock) }

  var best: Shutters? = none
  spec var best_step: Change = 0
  for step in 1..golay.signal_count {
    invariant if best is some(chosen) {
      is_cheapest_step(round.nets, round.tower, change, best_step)
        and chosen == jam_for(best_step, net, slot.crows)
    }

    invariant every tried: Change {
      if tried < step and is_cheapest_step(round.nets, round.tower, change, tried) {
        best is some(chosen)
          and most_to_keep(tried, slot.crows) <= (chosen & slot.crows).count_ones()
      }
    }

    if here[step] + later[change ^ u32(step)] != in_all { continue }
    jam = jam_for(u32(step), net, slot.crows)
    if best is not some(other) or is_better(jam, other, slot.crows) {
      best = jam
      spec best_step = u32(step)
    }
  }

  proof every_way_starts_with_a_step(round.nets, round.tower, signal, wanted, slot.crows)
  proof if best is some(chosen) {
    a_step_starts_a_way(round.nets, round.tower, signal, wanted, best_step, chosen)
  }

  marks = best else return :wait(slot.crows.count_ones())
  :roost(marks, in_all, (slot.crows & ~marks).count_ones())
}

// A tie goes to the jam with fewer crows, so that marks which have been filled are given again.
fn is_better(jam: Shutters, other: Shutters, crows: Shutters) -> Bool {
  (kept, kept_by_other) = ((jam & crows).count_ones(), (other & crows).count_ones())
  kept > kept_by_other or (kept == kept_by_other and jam.count_ones() < other.count_ones())
}

// Jams all but three of the shutters that a step changes. The three that are left for the next
// tower to correct are the netted ones first, and then those that have no crow.
fn jam_for(step: Change, net: Net, crows: Shutters) -> Shutters {
  claim if step != 0 and ways.step_cost(step, net) < ways.out_of_reach {
    makes_step(result, step, net)
      and if crows & net.shutters == 0 {
        (result & crows).count_ones() == most_to_keep(step, crows)
      }
  }

  differing = golay.encode(step)
  var jam = differing & ~net.shutters
  proof golay.codewords_are_heavy(step)
  proof a_net_splits_the_shutters(differing, net.shutters, crows)
  for left_out in (differing & net.shutters).count_ones()..ways.corrected {
    invariant jam & ~(differing & ~net.shutters) == 0
    invariant step == 0 or jam.count_ones() + left_out == differing.count_ones()
    invariant if crows & net.shutters == 0 {
      (jam & crows).count_ones() == min(jam.count_ones(), (differing & crows).count_ones())
    }

    jam = less_one(jam, crows)
  }

  proof the_rest_is_corrected(differing, net.shutters, jam)
  jam
}

// Leaves out one shutter, which has no crow unless they all do.
fn less_one(jam: Shutters, crows: Shutters) -> Shutters {
  claim result & ~jam == 0 by bits
  claim result.count_ones() == max(jam.count_ones() - 1, 0) by bits
  claim (result & crows).count_ones()
    == min(result.count_ones(), (jam & crows).count_ones()) by bits

  choices = if jam & ~crows != 0 { jam & ~crows } else { jam }
  jam ^ (choices & ~(choices -% 1))
}

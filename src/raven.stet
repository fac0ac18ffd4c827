// What the old raven says when he's asked about a signal.
import ./golay { Shutters, Signal }
import ./round { Net, Round }
import ./ways { Change }

// He gives the first of these that applies.
pub type Answer =
  | lost
  | as_wanted
  | netted
  | too_few_crows(needed: Size, left: Size)
  | wait
  | roost(marks: Shutters, in_all: Size)

pub fn Answer.words(self) -> Text {
  match self {
    :lost => "This signal is lost."
    :as_wanted => "This signal already reads as the crows want."
    :netted => "It can't be forged now, because of the nets."
    :too_few_crows(needed, left) =>
      "It can't be forged now. It takes {needed} crows, and the flock has {left} left."
    :wait => "No cheapest way uses this tower, so wait."
    :roost(marks, in_all) =>
      "Roost on my marks. That's {marks.count_ones()} crows here, and {in_all} in all."
  }
}

pub fn ask(playing: Round, at: Size, wanted: Signal) -> Answer {
  require at < playing.slots.size, not playing.has_arrived()

  slot = playing.slots[at]
  signal = slot.signal else return :lost
  if signal == wanted { return :as_wanted }

  net = playing.net_on(playing.tower)
  (here, later) = (ways.step_costs(net), ways.costs_after(playing.nets, playing.tower))
  change = signal ^ wanted
  in_all = ways.cheapest(change, here, later)
  if in_all == ways.out_of_reach { return :netted }
  if in_all > playing.flock { return :too_few_crows(in_all, playing.flock) }

  var best: Shutters? = none
  for step in 1..golay.signal_count {
    if here[step] + later[change ^ u32(step)] != in_all { continue }
    jam = jam_for(u32(step), net, slot.crows)
    if best is not some(other) or is_better(jam, other, slot.crows) { best = jam }
  }

  marks = best else return :wait
  :roost(marks, in_all)
}

// A tie goes to the jam with fewer crows, so that marks which have been filled are given again.
fn is_better(jam: Shutters, other: Shutters, crows: Shutters) -> Bool {
  (kept, kept_by_other) = ((jam & crows).count_ones(), (other & crows).count_ones())
  kept > kept_by_other or (kept == kept_by_other and jam.count_ones() < other.count_ones())
}

// Jams all but three of the shutters that a step changes. The three that are left for the next
// tower to correct are the netted ones first, and then those that have no crow.
fn jam_for(step: Change, net: Net, crows: Shutters) -> Shutters {
  differing = golay.encode(step)
  var jam = differing & ~net.shutters
  for _ in (differing & net.shutters).count_ones()..ways.corrected {
    jam ^= lowest_of(if jam & ~crows != 0 { jam & ~crows } else { jam })
  }

  jam
}

fn lowest_of(shutters: Shutters) -> Shutters { shutters & ~(shutters -% 1) }

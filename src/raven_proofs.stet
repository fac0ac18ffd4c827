// Why the raven's answers are right.
part of raven

// The rules for his answer about a signal that isn't lost.
spec fn is_right(
  answer: Answer,
  round: Round,
  signal: Signal,
  crows: Shutters,
  wanted: Signal,
) -> Bool {
  (nets, tower) = (round.nets, round.tower)
  fewest = ways.fewest(nets, tower, signal ^ wanted)
  if signal == wanted { return answer is :as_wanted }
  if fewest == ways.out_of_reach { return answer is :netted }
  if fewest > round.flock {
    return answer is :too_few_crows(needed, left) and needed == fewest and left == round.flock
  }

  match answer {
    :wait(strays) => strays == crows.count_ones()
      and fewest == waiting_cost(nets, tower, signal ^ wanted)
      and every jam: Shutters { not starts_a_way(jam, nets, tower, signal, wanted) }
    :roost(marks, in_all, strays) => in_all == fewest
      and strays == (crows & ~marks).count_ones()
      and starts_a_way(marks, nets, tower, signal, wanted)
      and every jam: Shutters {
        if starts_a_way(jam, nets, tower, signal, wanted) {
          (jam & crows).count_ones() <= (marks & crows).count_ones()
        }
      }
    else => false
  }
}

spec fn waiting_cost(nets: [Net; town], tower: Tower, change: Change) -> Int {
  if tower == town { ways.out_of_reach } else { ways.fewest(nets, tower + 1, change) }
}

// A cheapest way has these crows at this tower, which fool the next one.
spec fn starts_a_way(
  jam: Shutters,
  nets: [Net; town],
  tower: Tower,
  signal: Signal,
  wanted: Signal,
) -> Bool {
  opaque
  tower < town
    and jam.count_ones() > 3
    and jam & nets[tower].shutters == 0
    and Slot { signal, crows: jam }.relayed() is some(next)
    and jam.count_ones() + ways.fewest(nets, tower + 1, next ^ wanted)
      == ways.fewest(nets, tower, signal ^ wanted)
}

spec fn is_cheapest_step(nets: [Net; town], tower: Tower, change: Change, step: Change) -> Bool {
  step != 0 and ways.cost_by(nets, tower, change, step) == ways.fewest(nets, tower, change)
}

spec fn makes_step(jam: Shutters, step: Change, net: Net) -> Bool {
  jam & net.shutters == 0
    and (golay.encode(step) ^ jam).count_ones() <= 3
    and jam.count_ones() == ways.step_cost(step, net)
}

spec fn most_to_keep(step: Change, crows: Shutters) -> Int {
  min(golay.encode(step).count_ones() - 3, (golay.encode(step) & crows).count_ones())
}

proof fn a_step_starts_a_way(
  nets: [Net; town],
  tower: Tower,
  signal: Signal,
  wanted: Signal,
  step: Change,
  jam: Shutters,
) {
  require tower < town,
    is_cheapest_step(nets, tower, signal ^ wanted, step),
    makes_step(jam, step, nets[tower])
  claim starts_a_way(jam, nets, tower, signal, wanted)

  prove signal ^ (signal ^ step) == step
    and (signal ^ wanted) ^ step == (signal ^ step) ^ wanted by bits

  ways.a_jam_is_near_its_step(signal, jam, signal ^ step)
}

proof fn every_way_starts_with_a_step(
  nets: [Net; town],
  tower: Tower,
  signal: Signal,
  wanted: Signal,
  crows: Shutters,
) {
  require tower < town
  claim every jam: Shutters {
    if starts_a_way(jam, nets, tower, signal, wanted) {
      is_cheapest_step(nets, tower, signal ^ wanted, step_of(signal, jam))
        and (jam & crows).count_ones() <= most_to_keep(step_of(signal, jam), crows)
    }
  } by {
    if starts_a_way(jam, nets, tower, signal, wanted) {
      a_way_starts_with_a_step(nets, tower, signal, wanted, crows, jam)
    }
  }

  claim ways.fewest(nets, tower, signal ^ wanted) == ways.out_of_reach
    or ways.fewest(nets, tower, signal ^ wanted) == waiting_cost(nets, tower, signal ^ wanted)
    or is_cheapest_step(
      nets,
      tower,
      signal ^ wanted,
      ways.best_step(nets, tower, signal ^ wanted, golay.signal_count),
    )
}

spec fn step_of(signal: Signal, jam: Shutters) -> Change {
  opaque
  signal ^ (Slot { signal, crows: jam }.relayed() else signal)
}

proof fn a_way_starts_with_a_step(
  nets: [Net; town],
  tower: Tower,
  signal: Signal,
  wanted: Signal,
  crows: Shutters,
  jam: Shutters,
) {
  require starts_a_way(jam, nets, tower, signal, wanted)
  claim is_cheapest_step(nets, tower, signal ^ wanted, step_of(signal, jam))
  claim (jam & crows).count_ones() <= most_to_keep(step_of(signal, jam), crows)

  if Slot { signal, crows: jam }.relayed() is some(next) {
    prove step_of(signal, jam) == signal ^ next
    ways.no_jam_is_cheaper(nets, tower, signal, jam, next, wanted)
    ways.a_jam_is_near_its_step(signal, jam, next)
    prove (signal ^ wanted) ^ (signal ^ next) == next ^ wanted
      and (signal ^ next == 0) == (signal == next) by bits
    a_light_jam_wastes_no_crow(golay.encode(signal ^ next), jam, crows)
  }
}

proof fn a_light_jam_wastes_no_crow(differing: Shutters, jam: Shutters, crows: Shutters) {
  require (differing ^ jam).count_ones() <= 3, jam.count_ones() + 3 == differing.count_ones()
  claim (jam & crows).count_ones() <= (differing & crows).count_ones() by bits
  claim (jam & crows).count_ones() <= jam.count_ones() by bits
}

proof fn a_net_splits_the_shutters(differing: Shutters, netted: Shutters, crows: Shutters) {
  spec open = differing & ~netted
  claim open.count_ones() + (differing & netted).count_ones() == differing.count_ones() by bits
  claim if crows & netted == 0 { open & crows == differing & crows } by bits
  claim (open & crows).count_ones() <= open.count_ones() by bits
}

proof fn the_rest_is_corrected(differing: Shutters, netted: Shutters, jam: Shutters) {
  require jam & ~(differing & ~netted) == 0
  claim jam & netted == 0 by bits
  claim (differing ^ jam).count_ones() + jam.count_ones() == differing.count_ones() by bits
}

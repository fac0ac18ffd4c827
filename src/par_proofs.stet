// Why no play beats par. The game doesn't run this. It makes the same calls as a day's play does,
// so that one claim can reach from the palace to the town.
part of ways

// Makes any moves at each tower in turn.
pub fn play_any_way(
  proclamation: [Signal],
  forgery: [Signal],
  flock: Size,
  nets: [Net; town],
  moves: [List<Move>; town],
) -> Round {
  require proclamation.size == forgery.size
  claim if result.holds(forgery) and par(proclamation, forgery, nets) is some(crows) {
    flock - result.flock >= crows
  }

  var round = Round.new(proclamation, flock, nets)
  spec at_first = total_for(nets, proclamation, forgery, forgery.size)
  proof the_palace_needs_par(round, proclamation, forgery, forgery.size)
  for tower in 0..town {
    invariant flock - round.flock + still_needed(round, forgery, forgery.size) >= at_first

    spec before = round
    make_moves(edit round, moves[tower])
    spec roosted = round
    round.send()
    proof roosting_changes_no_need(before, roosted, forgery, forgery.size)
    proof a_sending_pays_its_way(roosted, round, forgery, forgery.size)
  }

  proof if round.holds(forgery) { a_forgery_needs_nothing(round, forgery, forgery.size) }
  round
}

fn make_moves(edit round: Round, moves: [Move]) {
  claim has_same_signals(round, old round) and round.flock == old round.flock

  for move in moves {
    if move.at < round.slots.size {
      round.toggle_crow(move.at, move.shutter) catch _ {}
    }
  }
}

pub spec fn has_same_signals(a: Round, b: Round) -> Bool {
  a.nets == b.nets
    and a.tower == b.tower
    and a.slots.size == b.slots.size
    and every at, slot in a.slots { slot.signal == b.slots[at].signal }
}

// The fewest crows that would still forge one signal.
pub spec fn needed_for(round: Round, forgery: [Signal], at: Int) -> Int {
  claim 0 <= result <= out_of_reach

  if at < 0 or at >= round.slots.size or at >= forgery.size { return 0 }
  signal = round.slots[at].signal else return out_of_reach
  fewest(round.nets, round.tower, signal ^ forgery[at])
}

// The same for the first `count` signals.
pub spec fn still_needed(round: Round, forgery: [Signal], count: Int) -> Int {
  claim result >= 0

  if count <= 0 { return 0 }
  still_needed(round, forgery, count - 1) + needed_for(round, forgery, count - 1)
}

pub proof fn the_palace_needs_par(
  round: Round,
  proclamation: [Signal],
  forgery: [Signal],
  count: Int,
) {
  require round.tower == 0, round.holds(proclamation)
  require 0 <= count <= forgery.size, forgery.size == proclamation.size
  claim still_needed(round, forgery, count) == total_for(round.nets, proclamation, forgery, count)

  if count > 0 {
    the_palace_needs_par(round, proclamation, forgery, count - 1)
  }
}

pub proof fn roosting_changes_no_need(a: Round, b: Round, forgery: [Signal], count: Int) {
  require has_same_signals(b, a)
  claim still_needed(a, forgery, count) == still_needed(b, forgery, count)

  if count > 0 { roosting_changes_no_need(a, b, forgery, count - 1) }
}

proof fn a_forgery_needs_nothing(arrived: Round, forgery: [Signal], count: Int) {
  require arrived.tower == town, arrived.holds(forgery)
  claim still_needed(arrived, forgery, count) == 0

  if count > 0 { a_forgery_needs_nothing(arrived, forgery, count - 1) }
}

pub spec fn is_sent_on(before: Round, after: Round) -> Bool {
  after.nets == before.nets
    and after.tower == before.tower + 1
    and after.slots.size == before.slots.size
    and every at, slot in before.slots { after.slots[at].signal == slot.relayed() }
}

proof fn a_sending_pays_its_way(before: Round, after: Round, forgery: [Signal], count: Int) {
  require is_sent_on(before, after), 0 <= count <= forgery.size, forgery.size == before.slots.size
  claim still_needed(before, forgery, count)
    <= before.slots[..count].sum(slot => slot.harmful_crows()) + still_needed(after, forgery, count)

  if count > 0 {
    a_sending_pays_its_way(before, after, forgery, count - 1)
    slot = before.slots[count - 1]
    if slot.signal is some(sent) and slot.relayed() is some(next) {
      no_jam_is_cheaper(before.nets, before.tower, sent, slot.crows, next, forgery[count - 1])
    }

    // A signal gets no nearer to its forgery than the crows that are spent on it.
    prove needed_for(before, forgery, count - 1)
      <= slot.harmful_crows() + needed_for(after, forgery, count - 1)
  }
}

pub proof fn no_jam_is_cheaper(
  nets: [Net; town],
  tower: Tower,
  sent: Signal,
  jam: Shutters,
  next: Signal,
  wanted: Signal,
) {
  require tower < town, jam & nets[tower].shutters == 0
  require Slot { signal: sent, crows: jam }.relayed() == next
  claim step_cost(sent ^ next, nets[tower]) <= Slot { signal: sent, crows: jam }.harmful_crows()
  claim fewest(nets, tower, sent ^ wanted)
    <= step_cost(sent ^ next, nets[tower]) + fewest(nets, tower + 1, next ^ wanted)

  a_jam_is_near_its_step(sent, jam, next)
  near_jams_are_heavy(golay.encode(sent ^ next), jam, nets[tower].shutters)
  no_step_is_cheaper(nets, tower, sent ^ wanted, sent ^ next)
  prove (sent ^ wanted) ^ (sent ^ next) == next ^ wanted by bits
}

pub proof fn a_jam_is_near_its_step(sent: Signal, jam: Shutters, next: Signal) {
  claim (Slot { signal: sent, crows: jam }.relayed() == next)
    == ((golay.encode(sent ^ next) ^ jam).count_ones() <= 3)

  golay.codewords_add(sent, next)
  prove golay.encode(next) ^ (golay.encode(sent) ^ jam) == golay.encode(sent ^ next) ^ jam
}

proof fn near_jams_are_heavy(differing: Shutters, jam: Shutters, netted: Shutters) {
  require (differing ^ jam).count_ones() <= 3, jam & netted == 0
  claim (differing & netted).count_ones() <= 3 by bits
  claim differing.count_ones() <= jam.count_ones() + 3 by bits
}

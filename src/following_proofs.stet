// Why following the raven makes the forgery for par. The game doesn't run this. It makes the same
// calls as a day's play does, so that one claim can reach from the palace to the town.
part of raven

// Asks about every signal at every tower, and roosts on the shutters that he marks.
pub fn play_as_told(
  proclamation: [Signal],
  forgery: [Signal],
  flock: Size,
  nets: [Net; town],
) -> Round {
  require proclamation.size == forgery.size
  claim if ways.par(proclamation, forgery, nets) is some(par) and par <= flock {
    succeeds and result.has_arrived() and result.holds(forgery) and flock - result.flock == par
  }

  var round = Round.new(proclamation, flock, nets)
  spec at_first = ways.total_for(nets, proclamation, forgery, forgery.size)
  spec is_fair = ways.par(proclamation, forgery, nets) is some(par) and par <= flock
  proof ways.the_palace_needs_par(round, proclamation, forgery, forgery.size)
  for tower in 0..town {
    invariant round.tower == tower and round.slots.size == forgery.size
    invariant if is_fair {
      can_forge(round, forgery)
        and flock - round.flock + ways.still_needed(round, forgery, forgery.size) == at_first
    }

    spec before = round
    roost_as_told(edit round, forgery)
    spec roosted = round
    round.send()
    proof ways.roosting_changes_no_need(before, roosted, forgery, forgery.size)
    proof if is_fair {
      his_sending_wastes_no_crow(roosted, round, forgery, forgery.size)
    }
  }

  proof if is_fair { the_town_has_the_forgery(round, forgery) }
  round
}

// No crow is roosting yet, and the flock can still make the whole forgery.
spec fn can_forge(round: Round, forgery: [Signal]) -> Bool {
  round.free_crows() == round.flock
    and ways.still_needed(round, forgery, forgery.size) <= round.flock
    and every at, slot in round.slots {
      slot.crows == 0 and ways.needed_for(round, forgery, at) < ways.out_of_reach
    }
}

// Sending this signal with these crows loses nothing against a cheapest way.
spec fn is_on_course(slot: Slot, nets: [Net; town], tower: Tower, wanted: Signal) -> Bool {
  opaque
  tower < town
    and slot.signal is some(signal)
    and slot.relayed() is some(next)
    and ways.fewest(nets, tower, signal ^ wanted) < ways.out_of_reach
    and slot.harmful_crows() + ways.fewest(nets, tower + 1, next ^ wanted)
      == ways.fewest(nets, tower, signal ^ wanted)
}

fn roost_as_told(edit round: Round, forgery: [Signal]) {
  require round.slots.size == forgery.size, not round.has_arrived()
  spec start = old round
  claim ways.has_same_signals(round, start) and round.flock == start.flock
  claim if can_forge(start, forgery) {
    succeeds
      and every at, slot in round.slots { is_on_course(slot, start.nets, start.tower, forgery[at]) }
  }

  for at, wanted in forgery {
    invariant ways.has_same_signals(round, start) and round.flock == start.flock
    invariant if can_forge(start, forgery) {
      round.flock - round.free_crows() <= ways.still_needed(start, forgery, at)
        and every other, slot in round.slots {
          if other < at {
            is_on_course(slot, start.nets, start.tower, forgery[other])
          } else {
            slot.crows == 0
          }
        }
    }

    proof needs_add_up(start, forgery, at + 1, forgery.size)
    roost_on_one(edit round, at, wanted)
  }
}

fn roost_on_one(edit round: Round, at: Size, wanted: Signal) {
  require at < round.slots.size, not round.has_arrived()
  spec start = old round
  claim changes_only_crows_on(start, round, at)
  claim if start.slots[at] is Slot { signal: some(signal), crows: 0 } {
    needed = ways.fewest(start.nets, start.tower, signal ^ wanted)
    if needed < ways.out_of_reach and needed <= start.free_crows() {
      succeeds
        and is_on_course(round.slots[at], start.nets, start.tower, wanted)
        and start.free_crows() - round.free_crows() <= needed
    }
  }

  proof nothing_to_change_costs_nothing(round.nets, round.tower)
  proof nothing_to_change_costs_nothing(round.nets, round.tower + 1)
  if ask(round, at, wanted) is :roost(marks, _, _) { roost_on(edit round, at, marks) }
}

fn roost_on(edit round: Round, at: Size, marks: Shutters) {
  require at < round.slots.size, not round.has_arrived()
  spec start = old round
  spec has_room = start.slots[at].crows == 0
    and start.slots[at].signal is not none
    and marks & start.nets[start.tower].shutters == 0
    and marks.count_ones() <= start.free_crows()
  claim changes_only_crows_on(start, round, at)
  claim if has_room {
    succeeds
      and round.slots[at].crows == marks
      and start.free_crows() - round.free_crows() == marks.count_ones()
  }

  for shutter in 0..golay.shutter_count {
    invariant if has_room {
      round.slots[at].crows == marks_before(marks, shutter)
        and start.free_crows() - round.free_crows() == marks_before(marks, shutter).count_ones()
    }

    proof one_more_mark(marks, shutter, start.nets[start.tower].shutters)
    if marks & bit_of(shutter) != 0 { round.toggle_crow(at, shutter) }
  }
}

spec fn changes_only_crows_on(before: Round, after: Round, at: Size) -> Bool {
  ways.has_same_signals(after, before)
    and after.flock == before.flock
    and every other, slot in after.slots { other == at or slot == before.slots[other] }
}

spec fn marks_before(marks: Shutters, count: Int) -> Shutters {
  if count <= 0 { 0 } else if count >= 24 { marks } else { marks & ~(u32(0xff_ffff) >> count) }
}

proof fn one_more_mark(marks: Shutters, shutter: Shutter, netted: Shutters) {
  spec bit = bit_of(shutter)
  spec before = marks_before(marks, shutter)
  spec after = marks_before(marks, shutter + 1)
  claim before & bit == 0 and after == if marks & bit != 0 { before ^ bit } else { before } by bits
  claim if marks & bit != 0 { before.count_ones() < marks.count_ones() } by bits
  claim if marks & bit != 0 { after.count_ones() == before.count_ones() + 1 } by bits
  claim if marks & bit != 0 and marks & netted == 0 { netted & bit == 0 } by bits
}

proof fn nothing_to_change_costs_nothing(nets: [Net; town], tower: Tower) {
  decreases town - tower
  claim ways.fewest(nets, tower, 0) == 0

  if tower < town {
    nothing_to_change_costs_nothing(nets, tower + 1)
    ways.no_step_is_cheaper(nets, tower, 0, 0)
  }
}

proof fn needs_add_up(round: Round, forgery: [Signal], some_of_them: Int, count: Int) {
  require 0 <= some_of_them <= count
  claim ways.still_needed(round, forgery, some_of_them) <= ways.still_needed(round, forgery, count)

  if some_of_them < count { needs_add_up(round, forgery, some_of_them, count - 1) }
}

proof fn his_sending_wastes_no_crow(before: Round, after: Round, forgery: [Signal], count: Int) {
  require ways.is_sent_on(before, after),
    0 <= count <= forgery.size,
    forgery.size == before.slots.size
  require every at, slot in before.slots {
    is_on_course(slot, before.nets, before.tower, forgery[at])
  }

  claim ways.still_needed(before, forgery, count)
    == before.slots[..count].sum(slot => slot.harmful_crows())
      + ways.still_needed(after, forgery, count)
  claim every at in 0..count { ways.needed_for(after, forgery, at) < ways.out_of_reach }

  if count > 0 {
    his_sending_wastes_no_crow(before, after, forgery, count - 1)
    prove is_on_course(before.slots[count - 1], before.nets, before.tower, forgery[count - 1])
  }
}

proof fn the_town_has_the_forgery(arrived: Round, forgery: [Signal]) {
  require arrived.tower == town, arrived.slots.size == forgery.size, can_forge(arrived, forgery)
  claim arrived.holds(forgery) and ways.still_needed(arrived, forgery, forgery.size) == 0

  prove every at, slot in arrived.slots { slot.signal == forgery[at] }
}

// Why trapping in halves reads every word as the ring does.
part of golay

pub spec fn Readings.at<n>(self, lane: Int) -> Half? {
  if has_lane(@unreadable, lane) { none } else { @signals.at(lane) }
}

// What `decode_each` does in one lane.
pub spec fn trap_in_halves(signal: Half, checks: Half) -> Half? {
  signal.xor(try signal_errors(checks.xor(check_trap.given_by(signal))))
}

// The errors in the signal half of a word with this syndrome, or none if it's unreadable.
spec fn signal_errors(check_syndrome: Half) -> Half? {
  signal_syndrome = signal_trap.given_by(check_syndrome)
  flip = check_trap.try_flips(check_syndrome, signal_syndrome)
  if not is_heavy(check_syndrome) or not flip.is_clear() { return flip }
  if not is_heavy(signal_syndrome) { return signal_syndrome }
  if signal_syndrome.weight() & 1 == 0 { return none }
  signal_syndrome.xor(signal_trap.given_by(signal_trap.try_flips(signal_syndrome, check_syndrome)))
}

proof fn checks_are_given(signal: Signal) {
  claim check_trap.given_by(Half.of(signal)) == checks_of(signal) by bits
}

// The halves agree with the ring on all 4,096 words whose signal half is clear.
proof fn syndromes_agree(syndrome: Half) {
  claim signal_errors(syndrome)?.bits() == decode_by_ring(syndrome.bits())?.signal

  found_errors_are_light(syndrome)
  if signal_errors(syndrome) is some(errors) {
    errors_add_up(syndrome, errors)
  } else if decode_by_ring(syndrome.bits()) is some(reading) {
    prove Half.of(reading.signal).bits() == reading.signal by bits
    errors_add_up(syndrome, Half.of(reading.signal))
    missed_errors_are_heavy(syndrome, Half.of(reading.signal))
  }
}

// How many errors a word with this syndrome has, if those in its signal half are these.
spec fn error_count(syndrome: Half, errors: Half) -> Int {
  errors.weight() + syndrome.xor(check_trap.given_by(errors)).weight()
}

proof fn errors_add_up(syndrome: Half, errors: Half) {
  claim (encode(errors.bits()) ^ syndrome.bits()).count_ones() == error_count(syndrome, errors)

  checks_are_given(errors.bits())
  weights_add_by_halves(encode(errors.bits()), syndrome)
}

proof fn weights_add_by_halves(shown: Shutters, syndrome: Half) {
  claim (shown ^ syndrome.bits()).count_ones()
    == signal_half(shown).weight() + syndrome.xor(check_half(shown)).weight() by bits
}

proof fn found_errors_are_light(syndrome: Half) {
  claim if signal_errors(syndrome) is some(errors) { error_count(syndrome, errors) <= 3 } by bits
}

// A word is only given up on if it has an even number of errors, and two would have been trapped.
proof fn missed_errors_are_heavy(syndrome: Half, errors: Half) {
  require signal_errors(syndrome) is none
  claim error_count(syndrome, errors) > 3

  check_errors = syndrome.xor(check_trap.given_by(errors))
  prove check_errors.xor(check_trap.given_by(errors)) == syndrome by bits
  giving_keeps_parity(errors)
  giving_keeps_parity(syndrome)
  weights_add_in_parity(syndrome, check_trap.given_by(errors))
  prove error_count(syndrome, errors) % 2 == 0
  if errors.weight() + check_errors.weight() <= 2 { two_errors_are_found(errors, check_errors) }
}

proof fn two_errors_are_found(errors: Half, check_errors: Half) {
  require errors.weight() + check_errors.weight() <= 2
  claim signal_errors(check_errors.xor(check_trap.given_by(errors))) is not none

  syndrome = check_errors.xor(check_trap.given_by(errors))
  if errors.weight() == 0 {
    prove not is_heavy(syndrome) by bits
  } else if check_errors.weight() == 0 {
    prove syndrome == check_trap.given_by(errors) by bits
    prove signal_trap.given_by(check_trap.given_by(errors)) == errors by bits
  } else {
    at = errors.bits().trailing_zeros()
    prove at < 12 and Half.of(u32(1) << at) == errors by bits
    prove syndrome.xor(check_trap.given_by(errors)) == check_errors by bits
    a_lone_error_is_flipped(syndrome, at)
  }
}

proof fn a_lone_error_is_flipped(syndrome: Half, at: Int) {
  require 0 <= at < 12
  claim if syndrome.xor(check_trap.given_by(Half.of(u32(1) << at))).weight() == 1 {
    not check_trap.try_flips(syndrome, signal_trap.given_by(syndrome)).is_clear()
  } by {
    cases at
  }
}

proof fn giving_keeps_parity(half: Half) {
  claim check_trap.given_by(half).weight() % 2 == half.weight() % 2 by bits
  claim signal_trap.given_by(half).weight() % 2 == half.weight() % 2 by bits
}

proof fn weights_add_in_parity(a: Half, b: Half) {
  claim a.xor(b).weight() % 2 == (a.weight() + b.weight()) % 2 by bits
}

// A word that the first trap has caught isn't harmed by going through the second.
proof fn traps_agree(check_syndrome: Half) {
  claim if not is_heavy(signal_trap.given_by(check_syndrome)) {
    signal_errors(check_syndrome) == signal_trap.given_by(check_syndrome)
  } by bits
}

// Every other word is one of those plus a codeword.
proof fn halves_agree_with_the_ring(seen: Shutters) {
  claim trap_in_halves(signal_half(seen), check_half(seen))?.bits() == decode_by_ring(seen)?.signal

  signal: Signal = seen >> half_size
  checks_are_given(signal)
  syndrome: Bits = seen ^ encode(signal)
  prove check_half(seen).xor(checks_of(signal)) == Half.of(syndrome) by bits
  prove syndrome ^ encode(signal) == seen by bits
  prove Half.of(syndrome).bits() == syndrome by bits
  syndromes_agree(Half.of(syndrome))
  codewords_pass_through(syndrome, signal)
  if signal_errors(Half.of(syndrome)) is some(errors) {
    prove Half.of(signal).xor(errors).bits() == errors.bits() ^ signal by bits
  }
}

pub proof fn halves_agree_with_the_tower(seen: Shutters) {
  claim trap_in_halves(signal_half(seen), check_half(seen))?.bits() == decode(seen)?.signal

  halves_agree_with_the_ring(seen)
}

proof fn codewords_pass_through(seen: Shutters, added: Signal) {
  claim if decode_by_ring(seen) is some(reading) {
    decode_by_ring(seen ^ encode(added))?.signal == reading.signal ^ added
  }

  if decode_by_ring(seen) is some(reading) { codewords_add(reading.signal, added) }
}

proof fn lanes_combine(a: Lanes, b: Lanes, c: Lanes) {
  claim every lane in 0..64 {
    has_lane(a & b & c, lane) == (has_lane(a, lane) and has_lane(b, lane) and has_lane(c, lane))
  } by bits

  claim every lane in 0..64 {
    has_lane(a & b & ~c, lane)
      == (has_lane(a, lane) and has_lane(b, lane) and not has_lane(c, lane))
  } by bits
}

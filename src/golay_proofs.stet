// Why the decoder is right for every signal and every jam.
part of golay

pub proof fn three_crows_are_put_right(signal: Signal, jam: Shutters) {
  require jam.count_ones() <= 3
  claim decode(encode(signal) ^ jam) == Reading { signal, mended: jam }
}

pub proof fn four_crows_are_noticed(signal: Signal, jam: Shutters) {
  require jam.count_ones() == 4
  claim decode(encode(signal) ^ jam) is none

  if decode(encode(signal) ^ jam) is some(reading) {
    codewords_are_eight_apart(signal, reading.signal)

    // Four crows and three corrections can't bridge eight shutters.
    weights_add_at_most(jam, reading.mended)
  }
}

pub proof fn codewords_are_eight_apart(a: Signal, b: Signal) {
  require a != b
  claim (encode(a) ^ encode(b)).count_ones() >= 8

  codewords_add(a, b)
  codewords_are_heavy(a ^ b)
}

pub proof fn the_ring_catches_what_is_mended(seen: Shutters) {
  spec found = trap(syndrome_of(seen)).errors << 1
  claim match decode(seen) {
    some(reading) => found == reading.mended & ~1
    none => found.count_ones() == 3 and (seen ^ found).count_ones() % 2 == 1
  }

  claim found.count_ones() + (seen ^ found).count_ones() % 2
    == (decode(seen)?.mended.count_ones() else 4)

  prove decode(seen) == decode_by_ring(seen)
  only_the_last_shutter_is_added(seen, trap(syndrome_of(seen)).errors)
}

proof fn only_the_last_shutter_is_added(seen: Shutters, errors: Ring) {
  spec last = parity(seen ^ (errors << 1))
  claim ((errors << 1) | last).count_ones() == errors.count_ones() + last by bits
  claim (errors << 1).count_ones() == errors.count_ones() by bits
  claim last == (seen ^ (errors << 1)).count_ones() % 2 by bits
}

proof fn mending_finds_any_jam(seen: Shutters, errors: Ring) {
  require errors.count_ones() <= 3, remainder(errors) == syndrome_of(seen)
  claim every signal: Signal {
    if (encode(signal) ^ seen).count_ones() <= 3 {
      (errors << 1) | parity(seen ^ (errors << 1)) == encode(signal) ^ seen
    }
  } by {
    if (encode(signal) ^ seen).count_ones() <= 3 { mending_finds_the_jam(signal, seen, errors) }
  }
}

proof fn mending_finds_the_jam(signal: Signal, seen: Shutters, errors: Ring) {
  require (encode(signal) ^ seen).count_ones() <= 3
  require errors.count_ones() <= 3, remainder(errors) == syndrome_of(seen)
  claim (errors << 1) | parity(seen ^ (errors << 1)) == encode(signal) ^ seen

  jam = encode(signal) ^ seen
  prove encode(signal) ^ jam == seen by bits
  prove (jam >> 1).count_ones() <= 3 by bits
  syndrome_shows_only_the_jam(signal, jam)
  light_errors_are_unique(errors, jam >> 1)
  parity_shows_the_last_shutter(signal, jam)
}

pub proof fn codewords_add(a: Signal, b: Signal) {
  claim encode(a) ^ encode(b) == encode(a ^ b) by bits
}

pub proof fn codewords_are_heavy(signal: Signal) {
  claim signal == 0 or encode(signal).count_ones() >= 8 by bits
}

proof fn weights_add_at_most(a: Shutters, b: Shutters) {
  claim (a ^ b).count_ones() <= a.count_ones() + b.count_ones() by bits
}

proof fn remainders_add(a: Ring, b: Ring) {
  claim remainder(a ^ b) == remainder(a) ^ remainder(b) by bits
}

proof fn syndrome_shows_only_the_jam(signal: Signal, jam: Shutters) {
  claim syndrome_of(encode(signal) ^ jam) == remainder(jam >> 1)
}

proof fn parity_shows_the_last_shutter(signal: Signal, jam: Shutters) {
  claim parity(encode(signal) ^ jam ^ ((jam >> 1) << 1)) == jam & 1 by bits
}

proof fn light_errors_are_unique(a: Ring, b: Ring) {
  require a.count_ones() <= 3, b.count_ones() <= 3, remainder(a) == remainder(b)
  claim a == b

  remainders_add(a, b)
  right_rings_are_heavy(a ^ b)
}

proof fn right_rings_are_heavy(ring: Ring) {
  require remainder(ring) == 0
  claim ring == 0 or ring.count_ones() >= 7 by bits
}

proof fn mending_gives_a_codeword(seen: Shutters, errors: Ring) {
  require remainder(errors) == syndrome_of(seen)
  claim encode((seen ^ (errors << 1)) >> 12)
    == seen ^ ((errors << 1) | parity(seen ^ (errors << 1)))

  remainders_add(seen >> 1, errors)
  prove (seen ^ (errors << 1)) >> 1 == (seen >> 1) ^ errors by bits
  right_rings_are_codewords(seen ^ (errors << 1))
}

proof fn right_rings_are_codewords(shutters: Shutters) {
  require syndrome_of(shutters) == 0
  claim encode(shutters >> 12) == shutters ^ parity(shutters) by bits
}

// The syndrome of a ring after it has been turned to the left.
pub spec fn turned(start: Syndrome, turns: Turns) -> Syndrome {
  remainder(turn_back(start, ring_size - turns))
}

spec fn is_light(syndrome: Syndrome) -> Bool { syndrome.count_ones() <= 3 }

spec fn is_light_with(syndrome: Syndrome, trial: Ring) -> Bool {
  (syndrome ^ remainder(trial)).count_ones() <= 2
}

spec fn is_light_after_a_flip(syndrome: Syndrome) -> Bool {
  is_light_with(syndrome, 1 << 16) or is_light_with(syndrome, 1 << 17)
}

pub proof fn turning(start: Syndrome, turns: Turns) {
  require turns < ring_size
  claim turn(turned(start, turns)) == turned(start, turns + 1) by bits
  claim remainder(turn_back(turned(start, turns), turns)) == start by bits
}

proof fn two_flips_are_enough(start: Syndrome) {
  claim any turns in 0..23 {
    is_light(turned(start, turns)) or is_light_after_a_flip(turned(start, turns))
  } by bits
}

proof fn a_trial_keeps_the_errors(syndrome: Syndrome, trial: Ring, turns: Turns) {
  require trial == 1 << 16 or trial == 1 << 17
  claim remainder(turn_back(trial | (syndrome ^ remainder(trial)), turns))
    == remainder(turn_back(syndrome, turns)) by bits
}

// The extended Golay code, which shows twelve bits on twenty-four shutters.
//
// From its highest bit down, a codeword has the twelve bits, eleven check bits and a parity bit.
// All but the parity bit form the *ring*, a word of the cyclic (23, 12) Golay code. A ring is read
// as a polynomial whose coefficients are bits, and it's right if the generator divides it.
// The ring defines the code, and the player watches it turn, but towers decode by golay_traps.stet.
part golay_traps, golay_proofs, golay_trap_proofs

import ./halves {
  Bits, ByRow, Half, Halves, Lanes, Row, choose, half_size, has_lane, lanes_where, row_size,
  whole_row,
}

pub const shutter_count = 24
pub const signal_count = 1 << 12
pub const ring_size = 23
pub const check_size = 11

// The twelve bits that one signal carries.
pub type Signal = u32 where it < signal_count

// A set of shutters, one to a bit: those that are shut, or those that are jammed.
pub type Shutters = u32 where it < 1 << shutter_count

pub type Ring = u32 where it < 1 << ring_size

// What's left when a ring is divided by the generator. It depends only on which bits are wrong.
pub type Syndrome = u32 where it < 1 << check_size

const generator: u32 = 0b1100_0111_0101     // x^11 + x^10 + x^6 + x^5 + x^4 + x^2 + 1
const reciprocal: u32 = 0b1_1111_0010_0101  // x^23 divided by the generator
const whole_ring: Ring = (1 << ring_size) - 1
pub const trial_flips: [Ring; 2] = [1 << 16, 1 << 17]

// Where the errors in a ring were found. Once it was turned this far, all of them lay in the check
// bits, or under the trial flip.
pub data Catch { turns: Turns, trial: Ring, errors: Ring }

pub type Turns = Int where 0 <= it <= ring_size

// What a tower makes of its neighbor's shutters, and which of them it took to be jammed.
pub data Reading { signal: Signal, mended: Shutters }

pub fn encode(signal: Signal) -> Shutters {
  claim result >> 12 == signal
  claim never panics

  ring = signal << check_size
  shutters = (ring | remainder(ring)) << 1
  shutters | parity(shutters)
}

// Returns none if the shutters are unreadable, because no codeword is within three of them.
pub fn decode(seen: Shutters) -> Reading? {
  claim if result is some(reading) {
    reading.mended.count_ones() <= 3 and encode(reading.signal) == seen ^ reading.mended
  }

  claim every signal: Signal {
    if (encode(signal) ^ seen).count_ones() <= 3 {
      result == Reading { signal, mended: encode(signal) ^ seen }
    }
  }

  claim same as decode_by_ring
  claim never panics

  readings = decode_each(Words<1>.filled(seen))
  proof halves_agree_with_the_ring(seen)
  prove readings.at(0)?.bits() == decode_by_ring(seen)?.signal
  if has_lane(readings.unreadable, 0) { return none }
  signal = readings.signals.at(0).bits()
  Reading { signal, mended: encode(signal) ^ seen }
}

// The plain version of `decode`. It uses the ring, whose turns are what the player watches.
fn decode_by_ring(seen: Shutters) -> Reading? {
  claim if result is some(reading) {
    reading.mended.count_ones() <= 3 and encode(reading.signal) == seen ^ reading.mended
  }

  claim every signal: Signal {
    if (encode(signal) ^ seen).count_ones() <= 3 {
      result == Reading { signal, mended: encode(signal) ^ seen }
    }
  }

  claim never panics

  errors = trap(syndrome_of(seen)).errors
  mended = (errors << 1) | parity(seen ^ (errors << 1))
  proof mending_gives_a_codeword(seen, errors)
  proof mending_finds_any_jam(seen, errors)
  if mended.count_ones() > 3 { return none }
  Reading { signal: (seen ^ mended) >> 12, mended }
}

pub inline fn syndrome_of(seen: Shutters) -> Syndrome { remainder(seen >> 1) }

// Finds the three or fewer errors that give this syndrome, by error trapping.
//
// When all the errors lie in the check bits, the syndrome is just those errors, and otherwise it
// has more than three bits set. So the ring is turned until the syndrome is light. A stubborn
// pattern is spread too widely ever to fit. For those, Kasami showed that it's enough to go round
// again with a trial flip of bit 16 or of bit 17.
pub fn trap(start: Syndrome) -> Catch {
  claim result.errors.count_ones() <= 3 and remainder(result.errors) == start
  claim result.turns < ring_size and (result.trial == 0 or trial_flips.has(result.trial))
  claim result.errors == turn_back(
    result.trial | (turned(start, result.turns) ^ remainder(result.trial)),
    result.turns,
  )
  claim never panics
  claim terminates

  var syndrome = start
  for turns in 0..ring_size {
    invariant syndrome == turned(start, turns)
    invariant every earlier in 0..turns { not is_light(turned(start, earlier)) }

    proof turning(start, turns)

    if syndrome.count_ones() <= 3 { return caught(turns, 0, syndrome) }
    syndrome = turn(syndrome)
  }

  // The ring has come full circle, so the syndrome is `start` again.
  for turns in 0..ring_size {
    invariant syndrome == turned(start, turns)
    invariant every earlier in 0..turns { not is_light_after_a_flip(turned(start, earlier)) }

    proof turning(start, turns)

    for at, trial in trial_flips {
      // Without this, the proof needs a much longer search.
      invariant every tried in trial_flips[..at] { not is_light_with(syndrome, tried) }

      rest = syndrome ^ remainder(trial)
      proof a_trial_keeps_the_errors(syndrome, trial, turns)
      if rest.count_ones() <= 2 { return caught(turns, trial, rest) }
    }

    syndrome = turn(syndrome)
  }

  proof two_flips_are_enough(start)
  panic("every ring is within three bits of a right one")
}

inline fn caught(turns: Turns, trial: Ring, trapped: Syndrome) -> Catch {
  Catch { turns, trial, errors: turn_back(trial | trapped, turns) }
}

// Returns the syndrome that the ring would have if it were turned one bit to the left.
pub inline fn turn(syndrome: Syndrome) -> Syndrome {
  (syndrome << 1) ^ ((syndrome >> (check_size - 1)) * generator)
}

// Rotates a ring to the right.
pub inline fn turn_back(ring: Ring, turns: Turns) -> Ring {
  claim result.count_ones() == ring.count_ones() by bits

  (ring >> turns) | ((ring <<% (ring_size - turns)) & whole_ring)
}

// Divides the whole word at once, by multiplying by the reciprocal (Barrett's method).
inline fn remainder(ring: Ring) -> Syndrome {
  quotient = multiply(ring >> check_size, reciprocal) >> 12
  ring ^ multiply(quotient, generator)
}

// Multiplies two polynomials. With a constant factor, this compiles to a few shifts and xors.
inline fn multiply(bits: Signal, factor: u32) -> u32 {
  var product: u32 = 0
  for power in 0..13 {
    if (factor >> power) & 1 == 1 { product ^= bits << power }
  }

  product
}

inline fn parity(bits: u32) -> u32 { u32(bits.count_ones() & 1) }

// How a tower finds the errors in a word: by trapping them in one half of it, or else in the other.
//
// A codeword's signal gives its twelve checks, and its checks give its signal. So each half has a
// syndrome, which is how it differs from what the other half gives. When all the errors lie in one
// half, its syndrome is just those errors, and otherwise it has more than three bits set. A
// stubborn pattern lies in both. But then one half has just one error, and a trial flip of that
// shutter leaves the rest trapped in the other.
part of golay

// What it takes to trap errors in one half. It's all worked out from `encode` at build time.
data Trap {
  // What the upper and the lower row of the other half give this one.
  given_by_upper: ByRow,
  given_by_lower: ByRow,

  // The trial flips, in the other half, that leave at most two bits set in a row of the syndrome.
  flips_for_upper: ByRow,
  flips_for_lower: ByRow,
}

const check_trap = Trap.new(signal => checks_of(signal))
const signal_trap = Trap.new(checks => signal_of(checks))

// A row of ones for a weight that's 2 or 3 modulo 4. In a vector, this beats a test and a choice.
const inversions: [Row; 64] = arrays.filled_by(weight => if weight % 4 < 2 { 0 } else { whole_row })

fn Trap.new(given_by: fn(Bits) -> Bits) -> Trap {
  changes: Halves<half_size> = Halves.filled_by(flip => given_by(u32(1) << flip))
  Trap {
    given_by_upper: Halves.filled_by(row => given_by(u32(row) << row_size)),
    given_by_lower: Halves.filled_by(row => given_by(u32(row))),
    flips_for_upper: Halves.filled_by(row => within_two(u8(row), changes.uppers)),
    flips_for_lower: Halves.filled_by(row => within_two(u8(row), changes.lowers)),
  }
}

fn within_two(row: Row, changes: [Row; half_size]) -> Bits {
  bits_where(flip => (row ^ changes[flip]).count_ones() <= 2)
}

inline fn checks_of(signal: Signal) -> Bits { check_half(encode(signal)).bits() }

// The code is its own dual, so the transpose of `checks_of` undoes it.
fn signal_of(checks: Bits) -> Signal {
  bits_where(at => parity(checks_of(u32(1) << at) & checks) == 1)
}

fn bits_where(is_set: fn(Int) -> Bool) -> Bits {
  var bits: Bits = 0
  for at in 0..half_size {
    if is_set(at) { bits |= u32(1) << at }
  }

  bits
}

pub inline fn signal_half(shutters: Shutters) -> Half { Half.of(shutters >> half_size) }

pub inline fn check_half(shutters: Shutters) -> Half { Half.of(shutters & ((1 << half_size) - 1)) }

inline fn Trap.given_by(self, other: Half) -> Half {
  @given_by_upper.at(other.upper).xor(@given_by_lower.at(other.lower))
}

// Tries all twelve flips at once, one to a bit. Returns the one that leaves one or two bits set in
// this half's syndrome, or a clear half if none does.
//
// A flip that passes in both rows leaves at most four, so it only remains to rule out three and
// four. Every flip changes 7 or 11 bits, and its bit in the other half's syndrome says whether an
// odd number of those were set. With the weight, that gives how many it leaves, modulo 4.
inline fn Trap.try_flips(self, syndrome: Half, other_syndrome: Half) -> Half {
  inversion = inversions[syndrome.weight()]
  leaves_one_or_two = other_syndrome.xor(Half { upper: inversion, lower: inversion })
  @flips_for_upper.at(syndrome.upper)
    .shared_with(@flips_for_lower.at(syndrome.lower))
    .shared_with(leaves_one_or_two)
}

// Returns the errors in the signal half, or none if the word is unreadable.
inline fn find_errors(signal: Half, checks: Half) -> Half? {
  check_syndrome = checks.xor(check_trap.given_by(signal))
  signal_syndrome = signal_trap.given_by(check_syndrome)
  flip = check_trap.try_flips(check_syndrome, signal_syndrome)
  if check_syndrome.weight() <= 3 or not flip.is_clear() { return flip }
  if signal_syndrome.weight() <= 3 { return signal_syndrome }

  // The only pattern that's left has two errors in the signal and one in the checks. A syndrome's
  // weight is odd if the number of errors is, and an odd word is always within three of a codeword.
  if signal_syndrome.weight() & 1 == 0 { return none }
  signal_syndrome.xor(signal_trap.given_by(signal_trap.try_flips(signal_syndrome, check_syndrome)))
}

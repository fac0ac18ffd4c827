// How a tower finds the errors in a word: by trapping them in one half of it, or else in the other.
//
// A codeword's signal gives its twelve checks, and its checks give its signal. So each half has a
// syndrome, which is how it differs from what the other half gives. When all the errors lie in one
// half, its syndrome is just those errors, and otherwise it has more than three bits set. A
// stubborn pattern lies in both. But then one half has just one error, and a trial flip of that
// shutter leaves the rest trapped in the other.
part of golay

// What it takes to trap errors in one half. It's all worked out from `encode` at build time.
data Trap {
  // What the upper and the lower row of the other half give this one.
  given_by_upper: ByRow,
  given_by_lower: ByRow,

  // The trial flips, in the other half, that leave at most two bits set in a row of the syndrome.
  flips_for_upper: ByRow,
  flips_for_lower: ByRow,
}

const check_trap = Trap.new(signal => checks_of(signal))
const signal_trap = Trap.new(checks => signal_of(checks))

// A row of ones for a weight that's 2 or 3 modulo 4. In a vector, this beats a test and a choice.
const inversions = inversions_by_weight()

fn inversions_by_weight() -> [Row; 64] {
  var rows: [Row; 64] = [0; 64]
  for weight in 0..=half_size {
    if weight % 4 >= 2 { rows[weight] = whole_row }
  }

  rows
}

fn Trap.new(given_by: fn(Bits) -> Half) -> Trap {
  changes: Halves<half_size> = Halves.filled_by(flip => given_by(u32(1) << flip))
  Trap {
    given_by_upper: Halves.filled_by(row => given_by(u32(row) << row_size)),
    given_by_lower: Halves.filled_by(row => given_by(u32(row))),
    flips_for_upper: Halves.filled_by(row => within_two(u8(row), changes.uppers)),
    flips_for_lower: Halves.filled_by(row => within_two(u8(row), changes.lowers)),
  }
}

fn within_two(row: Row, changes: [Row; half_size]) -> Half {
  bits_where(flip => (row ^ changes[flip]).count_ones() <= 2)
}

inline fn checks_of(signal: Signal) -> Half { check_half(encode(signal)) }

// The code is its own dual, so the transpose of `checks_of` undoes it.
fn signal_of(checks: Bits) -> Half {
  bits_where(at => parity(checks_of(u32(1) << at).bits() & checks) == 1)
}

fn bits_where(is_set: fn(Int) -> Bool) -> Half {
  var bits: Bits = 0
  for at in 0..half_size {
    if is_set(at) { bits |= u32(1) << at }
  }

  Half.of(bits)
}

pub inline fn signal_half(shutters: Shutters) -> Half { Half.of(shutters >> half_size) }

pub inline fn check_half(shutters: Shutters) -> Half { Half.of(shutters & ((1 << half_size) - 1)) }

inline fn Trap.given_by(self, other: Half) -> Half {
  @given_by_upper.at(other.upper).xor(@given_by_lower.at(other.lower))
}

// Tries all twelve flips at once, one to a bit. Returns the one that leaves one or two bits set in
// this half's syndrome, or a clear half if none does.
//
// A flip that passes in both rows leaves at most four, so it only remains to rule out three and
// four. Every flip changes 7 or 11 bits, and its bit in the other half's syndrome says whether an
// odd number of those were set. With the weight, that gives how many it leaves, modulo 4.
inline fn Trap.try_flips(self, syndrome: Half, other_syndrome: Half) -> Half {
  inversion = inversions[syndrome.weight()]
  leaves_one_or_two = other_syndrome.xor(Half { upper: inversion, lower: inversion })
  @flips_for_upper.at(syndrome.upper)
    .shared_with(@flips_for_lower.at(syndrome.lower))
    .shared_with(leaves_one_or_two)
}

inline fn is_heavy(syndrome: Half) -> Bool { syndrome.weight() > 3 }

// The shutters of up to 64 towers, with one word in each lane.
pub data Words<n> { signals: Halves<n>, checks: Halves<n> }

// A lane's signal means nothing if it's unreadable.
pub data Readings<n> { signals: Halves<n>, unreadable: Lanes }

pub inline fn Words.filled<n>(shutters: Shutters) -> Words<n> {
  Words {
    signals: Halves.filled(signal_half(shutters)),
    checks: Halves.filled(check_half(shutters)),
  }
}

pub inline fn Words.xor<n>(self, other: Words<n>) -> Words<n> {
  Words { signals: @signals.xor(other.signals), checks: @checks.xor(other.checks) }
}

// Decodes each word on its own. A tower passes one, and the survey enough to fill a vector.
// A later step is skipped only if no word needs it.
pub inline fn decode_each<n>(seen: Words<n>) -> Readings<n> {
  claim every lane in 0..n {
    result.at(lane) == trap_in_halves(seen.signals.at(lane), seen.checks.at(lane))
  }

  check_syndromes: Halves<n> = Halves.filled_by(lane => {
    seen.checks.at(lane).xor(check_trap.given_by(seen.signals.at(lane)))
  })

  signal_syndromes: Halves<n> =
    Halves.filled_by(lane => signal_trap.given_by(check_syndromes.at(lane)))

  // Are the errors trapped in the checks, either at once or after a trial flip in the signal?
  flips: Halves<n> = Halves.filled_by(lane => {
    check_trap.try_flips(check_syndromes.at(lane), signal_syndromes.at(lane))
  })

  escaped = lanes_where<n>(lane => flips.at(lane).is_clear() & is_heavy(check_syndromes.at(lane)))
  if escaped == 0 {
    return Readings { signals: seen.signals.xor(flips), unreadable: 0 }
  }

  // Are they trapped in the signal? If a word was caught above too, the two answers are the same.
  heavy = lanes_where<n>(lane => is_heavy(signal_syndromes.at(lane)))
  errors = choose(heavy, flips, signal_syndromes)
  prove every lane in 0..n {
    has_lane(heavy, lane) or signal_errors(check_syndromes.at(lane)) == signal_syndromes.at(lane)
  } by {
    traps_agree(check_syndromes.at(lane))
  }

  // A syndrome's weight is odd if the number of errors is. An odd word is always within three of a
  // codeword, and the one pattern that's left has two errors in the signal and one in the checks.
  even = lanes_where<n>(lane => signal_syndromes.at(lane).weight() & 1 == 0)
  unreadable = escaped & heavy & even
  stubborn = escaped & heavy & ~even
  proof lanes_combine(escaped, heavy, even)
  if stubborn == 0 {
    return Readings { signals: seen.signals.xor(errors), unreadable }
  }

  trapped: Halves<n> = Halves.filled_by(lane => {
    syndrome = signal_syndromes.at(lane)
    syndrome.xor(signal_trap.given_by(signal_trap.try_flips(syndrome, check_syndromes.at(lane))))
  })

  mended = choose(stubborn, trapped, errors)
  prove every lane in 0..n {
    signal_errors(check_syndromes.at(lane))
      == if has_lane(unreadable, lane) { none } else { mended.at(lane) }
  }

  Readings { signals: seen.signals.xor(mended), unreadable }
}

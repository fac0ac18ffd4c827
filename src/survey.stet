// Tries every codeword against every jam of a given size, and counts what the next tower reads.
part survey_proofs

import parallel
import ./golay { Shutters, Words }
import ./halves { Halves, Lanes, has_lane, lanes_where }

// How many signals were read right, reported as unreadable, and mistaken for another.
pub data Tally { right: Int = 0, unreadable: Int = 0, fooled: Int = 0 }

pub type Crows = Int where 0 <= it <= golay.shutter_count

// Nothing is promised for a signal with more crows than this.
pub const most_promised = 4

// The cores take the jams in runs. Each is long enough that finding its first jam costs little.
const run_size = 128
const most_parts = 512

// Every codeword, in batches that fill a vector of 64 bytes.
const batch_size = 64

const batch_count = golay.signal_count / batch_size
const codewords = all_codewords()

fn all_codewords() -> [Words<batch_size>; batch_count] {
  var batches = [Words<batch_size>.filled(0); batch_count]
  for at, edit batch in batches { batch = codewords_from(at * batch_size) }
  batches
}

fn codewords_from(first: Size) -> Words<batch_size> {
  Words {
    signals: Halves.filled_by(lane => golay.signal_half(golay.encode(u32(first + lane)))),
    checks: Halves.filled_by(lane => golay.check_half(golay.encode(u32(first + lane)))),
  }
}

pub fn Tally.cases(self) -> Int { @right + @unreadable + @fooled }

fn Tally.add(edit self, other: Tally) {
  @right += other.right
  @unreadable += other.unreadable
  @fooled += other.fooled
}

pub fn try_every_jam(crows: Crows) -> Tally { add_up_jams(crows, jam => try_jam(jam)) }

// Adds up a tally for each jam with that many crows, on all cores.
inline fn add_up_jams(crows: Crows, tally_of: pure fn(Shutters) -> Tally) -> Tally {
  jam_count = ways_to_seat(crows, golay.shutter_count)
  runs = jam_count.ceil_div(run_size)
  parallel.fold(
    runs,
    min(runs, most_parts),
    Tally {},
    (edit tally, run) => {
      first = run * run_size
      tally.add(add_up_run(nth_jam(crows, first), min(run_size, jam_count - first), tally_of))
    },
    (edit tally, take part) => tally.add(part),
  )
}

// Adds up the tallies of `count` jams in a row.
fn add_up_run(first: Shutters, count: Size, tally_of: pure fn(Shutters) -> Tally) -> Tally {
  var tally = Tally {}, jam = first
  for tried in 0..count {
    if tried > 0 { jam = next_jam(jam) }
    tally.add(tally_of(jam))
  }

  tally
}

simd fn try_jam(jam: Shutters) -> Tally {
  // Each count is what a tower would make of the 4,096 jammed codewords, one at a time.
  claim result.counts(jam, 4096)

  // Every batch goes through the decoder, though the code's symmetry would give the same counts.
  claim golay.decode_each.calls.size == batch_count
  claim before golay.decode_each<batch_size>(seen) {
    seen == codewords[golay.decode_each.calls.size].xor(Words<batch_size>.filled(jam))
  }

  jams = Words<batch_size>.filled(jam)
  var tally = Tally {}
  for batch, shown in codewords {
    invariant tally.counts(jam, batch * batch_size)  // The batches so far are counted.
    invariant golay.decode_each.calls.size == batch

    readings = golay.decode_each(shown.xor(jams))
    changes = readings.signals.xor(shown.signals)
    unchanged = lanes_where<batch_size>(lane => changes.at(lane).is_clear())
    proof lanes_show_outcomes(jam, batch, readings, unchanged)
    proof lanes_are_counted(jam, batch, unchanged & ~readings.unreadable, :right)

    // The other two counts follow in the same way. Without these, the proof needs a long search.
    proof lanes_are_counted(jam, batch, readings.unreadable, :unreadable)
    proof lanes_are_counted(jam, batch, ~unchanged & ~readings.unreadable, :fooled)  // Likewise.
    tally.right += (unchanged & ~readings.unreadable).count_ones()
    tally.unreadable += readings.unreadable.count_ones()
    tally.fooled += (~unchanged & ~readings.unreadable).count_ones()
  }

  tally
}

type Outcome = right | unreadable | fooled

spec fn outcome(signal: Int, jam: Shutters) -> Outcome {
  match golay.decode(golay.encode(u32(signal.floor_mod(4096))) ^ jam) {
    some(reading) => if reading.signal == signal { :right } else { :fooled }
    none => :unreadable
  }
}

spec fn count_of(wanted: Outcome, jam: Shutters, signals: Int) -> Int {
  range_list(0, signals).count(signal => outcome(signal, jam) == wanted)
}

spec fn Tally.counts(self, jam: Shutters, signals: Int) -> Bool {
  @right == count_of(:right, jam, signals)
    and @unreadable == count_of(:unreadable, jam, signals)
    and @fooled == count_of(:fooled, jam, signals)
}

// Returns true if the tally is what the code promises for that many crows.
pub fn Tally.keeps_promise(self, crows: Crows) -> Bool {
  match crows {
    0..=3 => @right == @cases()
    4 => @unreadable == @cases()
    else => true
  }
}

// The binomial coefficient.
fn ways_to_seat(crows: Crows, shutters: Crows) -> Size {
  var ways = 1
  for seated in 0..crows { ways = ways * (shutters - seated) / (seated + 1) }
  ways
}

// Returns the jam that has `rank` smaller ones with as many crows.
fn nth_jam(crows: Crows, rank: Size) -> Shutters {
  require rank < ways_to_seat(crows, golay.shutter_count)

  var jam: Shutters = 0, unseated = crows, skipped = 0
  for shutter in reverse 0..golay.shutter_count {
    lower_jams = ways_to_seat(unseated, shutter)
    if skipped + lower_jams <= rank {
      jam |= u32(1) << shutter
      unseated -= 1
      skipped += lower_jams
    }
  }

  jam
}

// Returns the next larger jam with as many crows, and panics if there's none.
inline fn next_jam(jam: Shutters) -> Shutters {
  require jam != 0

  // Gosper's trick: carry the lowest run of bits one place up, and drop the rest of it to bit 0.
  carried = jam + (u32(1) << jam.trailing_zeros())
  carried | ((jam ^ carried) >> (jam.trailing_zeros() + 2))
}

// Tries every codeword against every jam of a given size, and counts what the next tower reads.
import parallel
import ./golay { Shutters, Words }
import ./halves { Halves, lanes_where }

// How many signals were read right, reported as unreadable, and mistaken for another.
pub data Tally { right: Int = 0, unreadable: Int = 0, fooled: Int = 0 }

pub type Crows = Int where 0 <= it <= golay.shutter_count

// The cores take the jams in runs. Each is long enough that finding its first jam costs little.
const run_size = 128
const most_parts = 512

// Every codeword, in batches that fill a vector of 64 bytes.
const batch_size = 64

const batch_count = golay.signal_count / batch_size
const codewords = all_codewords()

fn all_codewords() -> [Words<batch_size>; batch_count] {
  var batches = [Words<batch_size>.filled(0); batch_count]
  for at, edit batch in batches { batch = codewords_from(at * batch_size) }
  batches
}

fn codewords_from(first: Size) -> Words<batch_size> {
  Words {
    signals: Halves.filled_by(lane => golay.signal_half(golay.encode(u32(first + lane)))),
    checks: Halves.filled_by(lane => golay.check_half(golay.encode(u32(first + lane)))),
  }
}

pub fn Tally.cases(self) -> Int { @right + @unreadable + @fooled }

fn Tally.add(edit self, other: Tally) {
  @right += other.right
  @unreadable += other.unreadable
  @fooled += other.fooled
}

pub fn try_every_jam(crows: Crows) -> Tally {
  jam_count = ways_to_seat(crows, golay.shutter_count)
  runs = jam_count.ceil_div(run_size)
  parallel.fold(
    runs,
    min(runs, most_parts),
    Tally {},
    (edit tally, run) => {
      first = run * run_size
      tally.add(try_jams(nth_jam(crows, first), min(run_size, jam_count - first)))
    },
    (edit tally, take part) => tally.add(part),
  )
}

// Tries every codeword against `count` jams in a row.
fn try_jams(first: Shutters, count: Size) -> Tally {
  var tally = Tally {}, jam = first
  for tried in 0..count {
    if tried > 0 { jam = next_jam(jam) }
    tally.add(try_jam(jam))
  }

  tally
}

simd fn try_jam(jam: Shutters) -> Tally {
  jams = Words<batch_size>.filled(jam)
  var right = 0, unreadable = 0
  for shown in codewords {
    readings = golay.decode_each(shown.xor(jams))
    changes = readings.signals.xor(shown.signals)
    unchanged = lanes_where<batch_size>(lane => changes.at(lane).is_clear())
    right += (unchanged & ~readings.unreadable).count_ones()
    unreadable += readings.unreadable.count_ones()
  }

  Tally { right, unreadable, fooled: golay.signal_count - right - unreadable }
}

// Returns true if the tally is what the code promises for that many crows.
pub fn Tally.keeps_promise(self, crows: Crows) -> Bool {
  match crows {
    0..=3 => @right == @cases()
    4 => @unreadable == @cases()
    else => true
  }
}

// The binomial coefficient.
fn ways_to_seat(crows: Crows, shutters: Crows) -> Size {
  var ways = 1
  for seated in 0..crows { ways = ways * (shutters - seated) / (seated + 1) }
  ways
}

// Returns the jam that has `rank` smaller ones with as many crows.
fn nth_jam(crows: Crows, rank: Size) -> Shutters {
  require rank < ways_to_seat(crows, golay.shutter_count)

  var jam: Shutters = 0, unseated = crows, skipped = 0
  for shutter in reverse 0..golay.shutter_count {
    lower_jams = ways_to_seat(unseated, shutter)
    if skipped + lower_jams <= rank {
      jam |= u32(1) << shutter
      unseated -= 1
      skipped += lower_jams
    }
  }

  jam
}

// Returns the next larger jam with as many crows, and panics if there's none.
inline fn next_jam(jam: Shutters) -> Shutters {
  require jam != 0

  // Gosper's trick: carry the lowest run of bits one place up, and drop the rest of it to bit 0.
  carried = jam + (u32(1) << jam.trailing_zeros())
  carried | ((jam ^ carried) >> (jam.trailing_zeros() + 2))
}

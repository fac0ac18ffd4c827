// Tries every codeword against every jam of a given size, and counts what the next tower reads.
import ./golay { Shutters }

// How many signals were read right, reported as unreadable, and mistaken for another.
pub data Tally { right: Int = 0, unreadable: Int = 0, fooled: Int = 0 }

pub type Crows = Int where 0 <= it <= golay.shutter_count

pub fn Tally.cases(self) -> Int { @right + @unreadable + @fooled }

pub fn try_every_jam(crows: Crows) -> Tally {
  codewords = List.filled_by(golay.signal_count, signal => golay.encode(u32(signal)))
  var tally = Tally {}
  for jam in jams_of(crows) {
    for signal, shown in codewords {
      match golay.decode(shown ^ jam) {
        some(reading) if reading.signal == signal => tally.right += 1
        some(_) => tally.fooled += 1
        none => tally.unreadable += 1
      }
    }
  }

  tally
}

// Returns true if the tally is what the code promises for that many crows.
pub fn Tally.keeps_promise(self, crows: Crows) -> Bool {
  match crows {
    0..=3 => @right == @cases()
    4 => @unreadable == @cases()
    else => true
  }
}

// Lists every way to seat that many crows, in rising order.
pub fn jams_of(crows: Crows) -> List<Shutters> {
  if crows == 0 { return [0] }

  var jams = List<Shutters>(), next = (u32(1) << crows) - 1
  while Shutters.of(next) is some(jam) {
    jams.push(jam)

    // Gosper's trick: carry the lowest run of bits one place up, and drop the rest of it to bit 0.
    carried = jam + (u32(1) << jam.trailing_zeros())
    next = carried | ((jam ^ carried) >> (jam.trailing_zeros() + 2))
  }

  jams
}

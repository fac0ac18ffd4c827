// Twelve shutters, which are half of a word, in the form that the decoder works on.

pub const half_size = 12
pub const row_size = 6
const row_count = 1 << row_size

pub type Bits = u32 where it < 1 << half_size

// One of a tower's rows of six shutters. It's held in a byte so that a vector has room for many.
pub type Row = u8 where it < row_count

pub const whole_row: Row = row_count - 1

pub data Half { upper: Row, lower: Row }

pub inline fn Half.of(bits: Bits) -> Half {
  Half { upper: u8(bits >> row_size), lower: u8(bits & whole_row) }
}

pub inline fn Half.bits(self) -> Bits { (u32(@upper) << row_size) | u32(@lower) }

pub inline fn Half.is_clear(self) -> Bool { @upper | @lower == 0 }

pub inline fn Half.weight(self) -> u8 { u8(@upper.count_ones()) + u8(@lower.count_ones()) }

pub inline fn Half.xor(self, other: Half) -> Half {
  Half { upper: @upper ^ other.upper, lower: @lower ^ other.lower }
}

pub inline fn Half.shared_with(self, other: Half) -> Half {
  Half { upper: @upper & other.upper, lower: @lower & other.lower }
}

// Several halves side by side. Each array can be one vector.
pub data Halves<n> { uppers: [Row; n], lowers: [Row; n] }

// A half for each value of a row.
pub type ByRow = Halves<row_count>

pub inline fn Halves.filled<n>(half: Half) -> Halves<n> {
  Halves { uppers: [half.upper; n], lowers: [half.lower; n] }
}

pub inline fn Halves.filled_by<n>(half_at: pure fn(Int) -> Half) -> Halves<n> {
  claim every at in 0..n { result.at(at) == half_at(at) }

  var uppers: [Row; n] = [0; n], lowers: [Row; n] = [0; n]
  for at in 0..n {
    half = half_at(at)
    uppers[at] = half.upper
    lowers[at] = half.lower
  }

  Halves { uppers, lowers }
}

pub inline fn Halves.at<n>(self, at: Int) -> Half {
  Half { upper: @uppers[at], lower: @lowers[at] }
}

pub inline fn Halves.xor<n>(self, other: Halves<n>) -> Halves<n> {
  claim every lane in 0..n { result.at(lane) == @at(lane).xor(other.at(lane)) }

  Halves.filled_by(lane => @at(lane).xor(other.at(lane)))
}

// Up to 64 places in a `Halves`, one to a bit.
pub type Lanes = u64

pub inline fn lanes_where<n>(is_wanted: pure fn(Int) -> Bool) -> Lanes {
  require n <= 64
  claim every lane in 0..64 { has_lane(result, lane) == (lane < n and is_wanted(lane)) }

  var lanes: Lanes = 0
  for lane in 0..n {
    invariant every at in 0..64 { has_lane(lanes, at) == (at < lane and is_wanted(at)) }

    lanes |= if is_wanted(lane) { u64(1) << lane } else { 0 }
  }

  lanes
}

pub inline fn has_lane(lanes: Lanes, lane: Int) -> Bool { (lanes >> lane) & 1 == 1 }

pub inline fn choose<n>(lanes: Lanes, inside: Halves<n>, outside: Halves<n>) -> Halves<n> {
  claim every lane in 0..n {
    result.at(lane) == if has_lane(lanes, lane) { inside.at(lane) } else { outside.at(lane) }
  }

  Halves.filled_by(lane => if has_lane(lanes, lane) { inside.at(lane) } else { outside.at(lane) })
}

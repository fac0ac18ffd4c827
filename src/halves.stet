// Twelve shutters, which are half of a word, in the form that the decoder works on.
import arrays

pub const half_size = 12
pub const row_size = 6
const row_count = 1 << row_size

pub type Bits = u32 where it < 1 << half_size

// One of a tower's rows of six shutters. It's held in a byte so that a vector has room for many.
pub type Row = u8 where it < row_count

pub const whole_row: Row = row_count - 1

pub data Half { upper: Row, lower: Row }

pub inline fn Half.of(bits: Bits) -> Half {
  Half { upper: u8(bits >> row_size), lower: u8(bits & whole_row) }
}

pub inline fn Half.bits(self) -> Bits { (u32(@upper) << row_size) | u32(@lower) }

pub inline fn Half.is_clear(self) -> Bool { @upper | @lower == 0 }

pub inline fn Half.weight(self) -> u8 { u8(@upper.count_ones()) + u8(@lower.count_ones()) }

pub inline fn Half.xor(self, other: Half) -> Half {
  Half { upper: @upper ^ other.upper, lower: @lower ^ other.lower }
}

pub inline fn Half.shared_with(self, other: Half) -> Half {
  Half { upper: @upper & other.upper, lower: @lower & other.lower }
}

// Several halves side by side. Each array can be one vector.
pub data Halves<n> { uppers: [Row; n], lowers: [Row; n] }

// A half for each value of a row.
pub type ByRow = Halves<row_count>

pub fn Halves.filled_by<n>(bits_at: fn(Int) -> Bits) -> Halves<n> {
  Halves {
    uppers: arrays.filled_by(at => Half.of(bits_at(at)).upper),
    lowers: arrays.filled_by(at => Half.of(bits_at(at)).lower),
  }
}

pub inline fn Halves.at<n>(self, at: Int) -> Half {
  Half { upper: @uppers[at], lower: @lowers[at] }
}

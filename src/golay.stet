// The extended Golay code, which shows twelve bits on twenty-four shutters.
//
// From its highest bit down, a codeword has the twelve bits, eleven check bits and a parity bit.
// All but the parity bit form the *ring*, a word of the cyclic (23, 12) Golay code. A ring is read
// as a polynomial whose coefficients are bits, and it's right if the generator divides it.

pub const shutter_count = 24
pub const ring_size = 23
pub const check_size = 11

// The twelve bits that one signal carries.
pub type Signal = u32 where it < 1 << 12

// A set of shutters, one to a bit: those that are shut, or those that are jammed.
pub type Shutters = u32 where it < 1 << shutter_count

type Ring = u32 where it < 1 << ring_size

// What's left when a ring is divided by the generator. It depends only on which bits are wrong.
pub type Syndrome = u32 where it < 1 << check_size

const generator: u32 = 0b1100_0111_0101     // x^11 + x^10 + x^6 + x^5 + x^4 + x^2 + 1
const reciprocal: u32 = 0b1_1111_0010_0101  // x^23 divided by the generator

pub fn encode(signal: Signal) -> Shutters {
  claim result >> 12 == signal

  ring = signal << check_size
  shutters = (ring | remainder(ring)) << 1
  shutters | parity(shutters)
}

// Divides the whole word at once, by multiplying by the reciprocal (Barrett's method).
inline fn remainder(ring: Ring) -> Syndrome {
  quotient = multiply(ring >> check_size, reciprocal) >> 12
  ring ^ multiply(quotient, generator)
}

// Multiplies two polynomials. With a constant factor, this compiles to a few shifts and xors.
inline fn multiply(bits: Signal, factor: u32) -> u32 {
  var product: u32 = 0
  for power in 0..13 {
    if (factor >> power) & 1 == 1 { product ^= bits << power }
  }

  product
}

inline fn parity(bits: u32) -> u32 { u32(bits.count_ones() & 1) }

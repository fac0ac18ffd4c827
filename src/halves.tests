test "halves act as the twelve bits that they hold" (a: Bits, b: Bits) {
  half = Half.of(a)
  expect half.bits() == a and half.weight() == a.count_ones() and half.is_clear() == (a == 0)
  expect half.xor(Half.of(b)).bits() == a ^ b
  expect half.shared_with(Half.of(b)).bits() == a & b
}

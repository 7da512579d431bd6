// A net's level at each test vector. Codes and captures are both patterns.
pub module

import u128 { U128 }

pub const max_vectors = 128

pub type VectorCount = Int where 1 <= it <= max_vectors

// The first vector is the highest of the `vectors` low bits, so that a pattern reads as a binary
// number.
pub data Pattern { bits: U128, vectors: VectorCount } where fits(bits, vectors)

// Returns the bits of a net that's high at every vector.
pub fn all_ones(vectors: VectorCount) -> U128 {
  claim result.value() == u128.pow2(vectors) - 1

  u128.max_value.shr(max_vectors - vectors)
}

pub fn fits(bits: U128, vectors: VectorCount) -> Bool { bits.bit_and(all_ones(vectors)) == bits }

// Reads a 0 or a 1 for each vector, with the first vector on the left.
pub fn parse(digits: [u8]) -> Pattern? {
  vectors = try VectorCount.of(digits.size)
  var bits = u128.zero
  for digit in digits {
    if digit is not '0' | '1' { return none }
    bits = bits.shl(1).bit_or(U128 { low: u64(digit - '0') })
  }

  Pattern { bits, vectors }
}

// Writes the pattern as `parse` reads it.
pub fn Pattern.digits(self) -> Text {
  if @vectors <= 64 { return @bits.low.to_radix(2, @vectors) }
  @bits.high.to_radix(2, @vectors - 64) + @bits.low.to_radix(2, 64)
}

import u128 { U128 }

test "the first vector is the highest bit" {
  expect parse("0110") == Pattern { bits: U128 { low: 6 }, vectors: 4 }
  expect parse("1" + "0".repeat(127)) == Pattern { bits: U128 { high: 1 << 63 }, vectors: 128 }
}

test "only 1 to 128 zeros and ones are a pattern" {
  expect parse(each("", "012", "0 1", "-1", "0x1")) is none
  expect parse("0".repeat(129)) is none
}

test "all_ones has a one for each vector" {
  for vectors in 1..=128 {
    expect parse("1".repeat(vectors)) == Pattern { bits: all_ones(vectors), vectors }
  }
}

test "a pattern is written as it was read" (levels: [Bool; 128], vectors: VectorCount) {
  digits = levels[..vectors].map(is_high => if is_high { "1" } else { "0" }).join("")
  expect parse(digits)?.digits() == digits
}

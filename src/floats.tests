fn single(total: i128?, normalizer: Int = 1, rounds: Bool = false) -> F32 {
  F32.from_bits(u32(bits(total, normalizer, rounds, 2)))
}

fn double(total: i128?, normalizer: Int = 1) -> F64 {
  F64.from_bits(bits(total, normalizer, false, 4))
}

expect single(none).is_nan() and double(none).is_nan()
expect single(16384) == 0.5 and single(-32768) == -1.0 and single(3 * 32768) == 3.0
expect single(16384, -2) == -0.25 and single(-16384, -2) == 0.25
expect F32.from_bits(u32(bits(1 << 22, 1, false, 3))) == 0.5

test "zero has no sign" {
  expect single(0, -4).bits() == 0 and single(-1, 4, rounds: true).bits() == 0
}

test "--round rounds the value, and not the float" {
  expect [1, 3, 5, -3].map(total => single(total, 2, rounds: true) * 32768.0)
    == [0.0, 2.0, 2.0, -2.0]
}

test "a tie goes to the even float, even into the next power of two" {
  (total, wanted) =
    each((0x100_0001, 0x100_0000), (0x100_0003, 0x100_0004), (0x1ff_ffff, 0x200_0000))
  expect single(total) * 32768.0 == F32(wanted)
  expect double((i128(1) << 53) + 1) == double(i128(1) << 53)
}

// As a 64-bit float, this would look like a tie.
test "what's barely past a tie is rounded once" {
  expect single((i128(0x100_0001) << 60) + 1, 1 << 60) * 32768.0 == F32(0x100_0002)
}

test "the extremes are ordinary floats" {
  expect single(i128.max_value()) == F32(1).ldexp(127 - 15)
  expect F32.from_bits(u32(bits(1, Int.min_value(), false, 3))) == F32(-1).ldexp(-63 - 23)
}

// A processor's division is correctly rounded, if both numbers are exact as floats.
test "a quotient is the processor's" (total: i32, normalizer: i32, shift: u8) {
  if normalizer == 0 { return }
  large = Int(total) << (shift % 22)
  expect double(large, normalizer) == F64(large) / F64(normalizer) / 2147483648.0
  if normalizer / 256 != 0 {
    expect single(total / 256, normalizer / 256)
      == F32(total / 256) / F32(normalizer / 256) / 32768.0
  }
}

test "an unchanged sample comes back exactly" (sample: i32, normalizer: Int) {
  if normalizer == 0 { return }
  expect double(i128(sample) * normalizer, normalizer) * 2147483648.0 == F64(sample)
  expect F32.from_bits(u32(bits(i128(sample >> 8) * normalizer, normalizer, false, 3))) * 8388608.0
    == F32(sample >> 8)
}

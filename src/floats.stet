// Totals as the floats of a WAV. They're worked out in integers, since dividing one float by
// another would round a large total twice.
import ./samples { nearest }
import ./wav_header { SampleBytes }

// `precision` counts the significand's bits, including the leading 1 that isn't stored.
pub table Width | bytes: Int | precision: Int | bias: Int | sign_bit: u64 | nan: u64 {
  single        | 4          | 24             | 127       | 1 << 31       | 0x7fc0_0000
  double        | 8          | 53             | 1023      | 1 << 63       | 0x7ff8_0000_0000_0000
}

// Each has enough precision for any sample of the recording.
pub fn width_for(sample_bytes: SampleBytes) -> Width {
  if sample_bytes == 4 { :double } else { :single }
}

// `significand` times 2 to the power of `exponent`.
data Binary { significand: Int, exponent: Int }

// Whether the exponent leaves the fraction with `precision` bits before its point, and the
// significand is the nearest integer to that, with ties to even.
spec fn is_rounded(
  significand: Int,
  exponent: Int,
  numerator: Int,
  denominator: Int,
  precision: Int,
) -> Bool {
  above = numerator * (1 << max(-exponent, 0))
  below = denominator * (1 << max(exponent, 0))
  precision >= 1
    and below * (1 << (precision - 1)) <= above < below * (1 << precision)
    and significand == nearest(above, below)
}

inline fn bit_width(number: i128) -> Int {
  require number > 0
  claim 1 <= result <= 127 and 1 << (result - 1) <= number < 1 << result

  high = u64(number >> 64)
  word = if high > 0 { high } else { u64(number) }
  size = word_width(word)
  proof shift_of_sum(size - 1, 64)
  if high > 0 { 64 + size } else { size }
}

inline fn word_width(word: u64) -> Int {
  require word > 0
  claim 1 <= result <= 64 and 1 << (result - 1) <= word < 1 << result
  claim word >= 1 << 63 or result <= 63

  word.bit_width()
}

// A shift adds to a number's width.
proof fn widened(number: Int, width: Int, shift: Int) {
  require width >= 1, shift >= 0, 1 << (width - 1) <= number < 1 << width
  claim 1 << (width + shift - 1) <= number * (1 << shift) < 1 << (width + shift)

  shift_of_sum(width - 1, shift)
}

proof fn rounds_within(above: Int, below: Int, low: Int, high: Int) {
  require below > 0, below * low <= above < below * high
  claim low <= nearest(above, below) <= high
}

inline fn to_binary(numerator: i128, denominator: i128, width: Width) -> Binary {
  require numerator > 0, 0 < denominator <= 1 << 63
  claim is_rounded(result.significand, result.exponent, numerator, denominator, width.precision)
  claim 1 << (width.precision - 1) <= result.significand <= 1 << width.precision
  claim -63 <= result.exponent + width.precision <= 127

  // This is right, or one too low.
  (top, bottom) = (bit_width(numerator), bit_width(denominator))
  guess = top - bottom - width.precision
  is_low = numerator << max(-guess, 0) >= (denominator << max(guess, 0)) << width.precision
  exponent = if is_low { guess + 1 } else { guess }
  proof exponent_fits(numerator, denominator, top, bottom, width.precision, is_low, exponent)

  above = numerator << max(-exponent, 0)
  below = denominator << max(exponent, 0)
  proof rounds_within(above, below, 1 << (width.precision - 1), 1 << width.precision)
  Binary { significand: Int(samples.round(above, below)), exponent }
}

proof fn exponent_fits(
  numerator: Int,
  denominator: Int,
  top: Int,
  bottom: Int,
  precision: Int,
  is_low: Bool,
  exponent: Int,
) {
  spec guess = top - bottom - precision
  spec first_above = numerator * (1 << max(-guess, 0))
  spec first_below = denominator * (1 << max(guess, 0))
  spec above = numerator * (1 << max(-exponent, 0))
  spec below = denominator * (1 << max(exponent, 0))

  require top >= 1 and 1 << (top - 1) <= numerator < 1 << top
  require bottom >= 1 and 1 << (bottom - 1) <= denominator < 1 << bottom
  require precision is 24 | 53
  require is_low == (first_above >= first_below * (1 << precision))
  require exponent == if is_low { guess + 1 } else { guess }

  claim below * (1 << (precision - 1)) <= above < below * (1 << precision)

  widened(numerator, top, max(-guess, 0))
  widened(first_below, bottom + max(guess, 0), precision)
  prove first_above < 2 * first_below * (1 << precision)
    and first_below * (1 << precision) < 2 * first_above
}

// A float's parts, by IEEE 754. Its size is `significand` times 2 to the power of `exponent`.
spec data Parts { is_negative: Bool, is_normal: Bool, significand: Int, exponent: Int }

spec fn parts_of(float: Int, width: Width) -> Parts {
  match width {
    :single => Parts {
      is_negative: float >= 1 << 31,
      is_normal: float < 1 << 32 and 0 < float / (1 << 23) % 256 < 255,
      significand: (1 << 23) + float % (1 << 23),
      exponent: float / (1 << 23) % 256 - 150,
    }
    :double => Parts {
      is_negative: float >= 1 << 63,
      is_normal: 0 < float / (1 << 52) % 2048 < 2047,
      significand: (1 << 52) + float % (1 << 52),
      exponent: float / (1 << 52) % 2048 - 1075,
    }
  }
}

// Whether a float is the nearest to a fraction that's divided by the recording's full scale.
spec fn is_nearest(
  float: Int,
  numerator: Int,
  denominator: Int,
  sample_bytes: SampleBytes,
) -> Bool {
  if numerator == 0 { return float == 0 }
  width = width_for(sample_bytes)
  parts = parts_of(float, width)
  exponent = parts.exponent + 8 * sample_bytes - 1
  size = numerator.abs()

  // It may have been rounded up to a power of two.
  is_power = parts.significand == 1 << (width.precision - 1)
  parts.is_normal
    and parts.is_negative == (numerator < 0)
    and (is_rounded(parts.significand, exponent, size, denominator, width.precision)
      or (is_power
        and is_rounded(2 * parts.significand, exponent - 1, size, denominator, width.precision)))
}

// The bits of the float for one sample: NaN in a gap, and otherwise the nearest to its total,
// divided by the normalizer and by the recording's full scale. If `rounds` is true, it's rounded to
// an integer between the two divisions.
//
// It's inline so that it's compiled into each processor's copy of the writer's loop.
pub inline fn bits(total: i128?, normalizer: Int, rounds: Bool, sample_bytes: SampleBytes) -> u64 {
  require normalizer != 0
  claim if total is none {
    result == if sample_bytes == 4 { 0x7ff8 << 48 } else { 0x7fc0 << 16 }
  }

  claim if total is some(sum) {
    signed = if normalizer < 0 { -sum } else { sum }
    if rounds {
      is_nearest(result, nearest(signed, normalizer.abs()), 1, sample_bytes)
    } else {
      is_nearest(result, signed, normalizer.abs(), sample_bytes)
    }
  }

  sum = total else return width_for(sample_bytes).nan
  var numerator = if normalizer < 0 { -sum } else { sum }, denominator = i128(normalizer).abs()
  if rounds {
    (numerator, denominator) = (samples.round(numerator, denominator), 1)
  }

  nearest_float(numerator, denominator, sample_bytes)
}

inline fn nearest_float(numerator: i128, denominator: i128, sample_bytes: SampleBytes) -> u64 {
  require 0 < denominator <= 1 << 63
  claim is_nearest(result, numerator, denominator, sample_bytes)

  if numerator == 0 { return 0 }
  width = width_for(sample_bytes)
  binary = to_binary(numerator.abs(), denominator, width)
  pack(numerator < 0, binary.significand, binary.exponent - (8 * sample_bytes - 1), width)
}

// No total is large or small enough to leave the normal floats.
inline fn pack(is_negative: Bool, significand: Int, exponent: Int, width: Width) -> u64 {
  proved require 1 << (width.precision - 1) <= significand <= 1 << width.precision
  proved require -100 <= exponent + width.precision <= 120
  claim parts_of(result, width).is_normal and parts_of(result, width).is_negative == is_negative
  claim if significand == 1 << width.precision {
    2 * parts_of(result, width).significand == significand
      and parts_of(result, width).exponent == exponent + 1
  } else {
    parts_of(result, width).significand == significand
      and parts_of(result, width).exponent == exponent
  }

  // The leading 1 adds to the exponent's field, and so does a carry into the next power of two.
  field = exponent + width.bias + width.precision - 2
  magnitude = u64((field << (width.precision - 1)) + significand)
  if is_negative { width.sign_bit + magnitude } else { magnitude }
}

// If the filter changes nothing, a total is its sample times the normalizer. The nearest float is
// then exactly that sample, divided by the full scale.
pub proof fn unchanged_sample_is_exact(
  float: u64,
  sample: Int,
  divisor: Int,
  sample_bytes: SampleBytes,
) {
  spec parts = parts_of(float, width_for(sample_bytes))
  spec exponent = parts.exponent + 8 * sample_bytes - 1

  require divisor > 0, sample != 0, sample.abs() <= 1 << (8 * sample_bytes - 1)
  require is_nearest(float, sample * divisor, divisor, sample_bytes)

  claim parts.is_negative == (sample < 0)
  claim exponent <= 0 and parts.significand == sample.abs() * (1 << max(-exponent, 0))

  precision = width_for(sample_bytes).precision
  size = sample.abs()
  if is_rounded(parts.significand, exponent, size * divisor, divisor, precision) {
    whole_number_is_kept(parts.significand, exponent, size, divisor, precision)
  } else {
    whole_number_is_kept(2 * parts.significand, exponent - 1, size, divisor, precision)
  }
}

proof fn whole_number_is_kept(
  significand: Int,
  exponent: Int,
  size: Int,
  divisor: Int,
  precision: Int,
) {
  require precision is 24 | 53, divisor > 0, 0 < size < 1 << precision
  require is_rounded(significand, exponent, size * divisor, divisor, precision)
  claim exponent <= 0
    and significand == size * (1 << max(-exponent, 0))
    and significand < 1 << precision
}

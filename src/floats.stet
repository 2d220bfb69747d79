// Totals as the floats of a WAV. They're worked out in integers, since dividing one float by
// another would round a large total twice.
import ./samples { nearest }
import ./wav_header { SampleBytes }

// `precision` counts the significand's bits, including the leading 1 that isn't stored.
pub table Width | bytes: Int | precision: Int | bias: Int | sign_bit: u64 | nan: u64 {
  single        | 4          | 24             | 127       | 1 << 31       | 0x7fc0_0000
  double        | 8          | 53             | 1023      | 1 << 63       | 0x7ff8_0000_0000_0000
}

// Each has enough precision for any sample of the recording.
pub fn width_for(sample_bytes: SampleBytes) -> Width {
  if sample_bytes == 4 { :double } else { :single }
}

// `significand` times 2 to the power of `exponent`.
data Binary { significand: Int, exponent: Int }

// Whether the exponent leaves the fraction with `precision` bits before its point, and the
// significand is the nearest integer to that, with ties to even.
spec fn is_rounded(
  significand: Int,
  exponent: Int,
  numerator: Int,
  denominator: Int,
  precision: Int,
) -> Bool {
  above = numerator * (1 << max(-exponent, 0))
  below = denominator * (1 << max(exponent, 0))
  precision >= 1
    and below * (1 << (precision - 1)) <= above < below * (1 << precision)
    and significand == nearest(above, below)
}

inline fn bit_width(number: i128) -> Int {
  require number > 0
  claim 1 <= result <= 127 and 1 << (result - 1) <= number < 1 << result

  high = Int(number >> 64)
  if high > 0 { 64 + high.bit_width() } else { Int(u64(number).bit_width()) }
}

inline fn to_binary(numerator: i128, denominator: i128, width: Width) -> Binary {
  require numerator > 0, 0 < denominator <= 1 << 63
  claim is_rounded(result.significand, result.exponent, numerator, denominator, width.precision)
  claim 1 << (width.precision - 1) <= result.significand <= 1 << width.precision
  claim -63 <= result.exponent + width.precision <= 127

  // This is right, or one too low.
  var exponent = bit_width(numerator) - bit_width(denominator) - width.precision
  var above = numerator << max(-exponent, 0), below = denominator << max(exponent, 0)
  if above >= below << width.precision {
    exponent += 1
    above = numerator << max(-exponent, 0)
    below = denominator << max(exponent, 0)
  }

  Binary { significand: Int(samples.round(above, below)), exponent }
}

// The bits of the float for one sample: NaN in a gap, and otherwise the nearest to its total,
// divided by the normalizer and by the recording's full scale. If `rounds` is true, it's rounded to
// an integer between the two divisions.
pub fn bits(total: i128?, normalizer: Int, rounds: Bool, sample_bytes: SampleBytes) -> u64 {
  require normalizer != 0

  width = width_for(sample_bytes)
  sum = total else return width.nan
  var numerator = sum.abs(), denominator = i128(normalizer).abs()
  if rounds {
    (numerator, denominator) = (samples.round(numerator, denominator), 1)
  }

  if numerator == 0 { return 0 }

  // The leading 1 adds to the exponent's field, and so does a significand that was rounded up to
  // the next power of two. No total is large or small enough to leave the normal floats.
  binary = to_binary(numerator, denominator, width)
  full_scale_bits = 8 * sample_bytes - 1
  field = binary.exponent - full_scale_bits + width.bias + width.precision - 2
  magnitude = u64((field << (width.precision - 1)) + binary.significand)
  if (sum < 0) != (normalizer < 0) { width.sign_bit + magnitude } else { magnitude }
}

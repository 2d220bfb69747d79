// The standard windows, which can be asked for by name.
import math { tau }
import ./plan { Hop, Weight, overlap_sum }
import ./rounding { billion, is_close, nearest, round_to_total }

// A weight is `constant - first × cos x + second × cos 2x`. If the hop divides the length into
// `min_parts` or more, the cosines cancel out among the weights that overlap.
pub table Name | constant: Int | first: Int | second: Int | min_parts: Int {
  hann         | 500_000       | 500_000    | 0           | 2
  hamming      | 540_000       | 460_000    | 0           | 2
  blackman     | 420_000       | 500_000    | 80_000      | 3
}

pub const max_length = 1_048_576
pub type Length = Int where 1 <= it <= max_length

// Returns the formula's value in billionths.
fn unrounded_weight(name: Name, length: Length, index: Size) -> Int {
  // The formulas are symmetric, and this keeps the floats' errors from spoiling that.
  x = tau * F64(min(index, length - index)) / F64(length)
  weight = F64(name.constant) - F64(name.first) * x.cos() + F64(name.second) * (2.0 * x).cos()
  (weight * F64(billion)).round().to_int() else panic("a weight is from 0 to 1,000,000")
}

pub fn weights(name: Name, length: Length, hop: Hop) -> List<Weight> uses nothing {
  claim result.size == length
  claim every index, weight in result { is_close(weight, unrounded_weight(name, length, index)) }

  unrounded = List.filled_by(length, index => unrounded_weight(name, length, index))
  var rounded = unrounded.map(weight => Weight(nearest(weight)))

  parts = length / hop
  cosines_cancel = length % hop == 0 and parts >= name.min_parts
  if not cosines_cancel or has_even_overlaps(rounded, hop) { return rounded }

  // The formula's overlaps are even, so it's only the rounding that has spoiled them.
  for offset in 0..hop {
    overlapping = List.filled_by(parts, part => unrounded[offset + part * hop])
    for part, weight in round_to_total(overlapping, parts * name.constant) {
      rounded[offset + part * hop] = Weight(weight)
    }
  }

  rounded
}

fn has_even_overlaps(rounded: [Weight], hop: Hop) -> Bool {
  first_sum = overlap_sum(rounded, hop, 0)
  every offset in 1..hop { overlap_sum(rounded, hop, offset) == first_sum }
}

// The standard windows, which can be asked for by name.
import math { tau }
import ./plan { Weight }

// A formula is `constant - first × cos x + second × cos 2x`, and these are 1,000,000 times its
// terms.
pub table Name | constant: Int | first: Int | second: Int {
  hann         | 500_000       | 500_000    | 0
  hamming      | 540_000       | 460_000    | 0
  blackman     | 420_000       | 500_000    | 80_000
}

pub const max_length = 1_048_576
pub type Length = Int where 1 <= it <= max_length

// Weights are worked out in billionths before they're rounded.
const billion = 1_000_000_000

fn unrounded_weight(name: Name, length: Length, index: Size) -> Int {
  // The formulas are symmetric, and this keeps the floats' errors from spoiling that.
  x = tau * F64(min(index, length - index)) / F64(length)
  weight = F64(name.constant) - F64(name.first) * x.cos() + F64(name.second) * (2.0 * x).cos()
  (weight * F64(billion)).round().to_int() else panic("a weight is from 0 to 1,000,000")
}

fn nearest(billionths: Int) -> Int { (billionths + billion / 2).floor_div(billion) }

pub fn weights(name: Name, length: Length) -> List<Weight> uses nothing {
  List.filled_by(length, index => Weight(nearest(unrounded_weight(name, length, index))))
}

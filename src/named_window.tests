import ./plan { Plan }

test "each window follows its formula" {
  expect weights(:hann, 4, 2) == [0, 500_000, 1_000_000, 500_000]
  expect weights(:hann, 5, 1) == [0, 345_492, 904_508, 904_508, 345_492]
  expect weights(:hamming, 6, 2) == [80_000, 310_000, 770_000, 1_000_000, 770_000, 310_000]
  expect weights(:blackman, 6, 2) == [0, 130_000, 630_000, 1_000_000, 630_000, 130_000]
}

// The claims on rounding rely on this. The exact values were worked out to 50 places.
test "before rounding, a weight is within 2 billionths of its formula" {
  (name, index, exact) = each(
    (Name.hann, 1, 8_976),
    (Name.hann, 262_143, 499_997_752_955_687),
    (Name.hamming, 400_001, 878_221_697_848_440),
    (Name.blackman, 333_333, 574_268_164_044_502),
    (Name.blackman, 1_000_000, 7_854_199_284_506),
  )

  expect (unrounded_weight(name, 1_048_575, index) - exact).abs() <= 2
}

// The ticket's formulas, with none of the program's code.
fn formula(name: Name, length: Int, index: Int) -> F64 {
  x = 6.283185307179586 * F64(index) / F64(length)
  1e6 * match name {
    :hann => 0.5 - 0.5 * x.cos()
    :hamming => 0.54 - 0.46 * x.cos()
    :blackman => 0.42 - 0.5 * x.cos() + 0.08 * (2.0 * x).cos()
  }
}

fn nearest_weights(name: Name, length: Int) -> List<Weight> {
  List.filled_by(length, index => {
    Weight(formula(name, length, index).round().to_int() else panic("it's a number"))
  })
}

fn is_accepted(window: List<Weight>, hop: Hop) -> Bool {
  _ = Plan(window, hop) catch _ { return false }
  true
}

fn has_to_work(name: Name, length: Int, hop: Int) -> Bool {
  length % hop == 0 and length / hop >= if name is :blackman { 3 } else { 2 }
}

test "a few weights are rounded the other way if the nearest don't add up to a constant" {
  expect not is_accepted(nearest_weights(:hamming, 9), 3)

  // The formula gives 187,619.56, 460,121.84 and 972,258.61.
  expect weights(:hamming, 9, 3)
    == [80_000, 187_619, 460_122, 770_000, 972_259, 972_259, 770_000, 460_122, 187_619]
}

fn expect_accepted_and_close(name: Name, length: Length, hop: Hop) {
  found = weights(name, length, hop)
  expect found.size == length and is_accepted(found, hop)
  for index, weight in found {
    expect (F64(weight) - formula(name, length, index)).abs() < 1.0 - 1e-8
  }
}

test "every hop that has to work does, with each weight less than 1 from its formula" {
  name = each(Name.all)
  for length in List.filled_by(300, i => i + 1) + [1000, 1024, 4096, 4410] {
    for hop in 1..=length {
      if has_to_work(name, length, hop) { expect_accepted_and_close(name, length, hop) }
    }
  }
}

test "the longest windows work, though the most errors add up there" {
  set_time_limit(120s)
  (length, hop) = each((1_048_576, 2), (1_048_576, 1024), (1_048_575, 3), (1_048_575, 349_525))
  expect_accepted_and_close(each(Name.all), length, hop)
}

test "the weights are the nearest if those are accepted, or if the hop doesn't have to work" {
  name = each(Name.all)
  for length in 1..=64 {
    plain = nearest_weights(name, length)
    for hop in 1..=length + 1 {
      if is_accepted(plain, hop) or not has_to_work(name, length, hop) {
        expect weights(name, length, hop) == plain
      }
    }
  }
}

test "each window follows its formula" {
  expect weights(:hann, 4) == [0, 500_000, 1_000_000, 500_000]
  expect weights(:hann, 5) == [0, 345_492, 904_508, 904_508, 345_492]
  expect weights(:hamming, 6) == [80_000, 310_000, 770_000, 1_000_000, 770_000, 310_000]
  expect weights(:blackman, 6) == [0, 130_000, 630_000, 1_000_000, 630_000, 130_000]
}

fn tally(take pieces: List<PieceLength>) -> Tally { Tally { needle: 38, tolerance: 0.5, pieces } }

test "a needle is whole up to the tolerance, on either side" {
  expect tally([30, 7.49]).verdict() is :short
  expect tally([30, 7.5]).verdict() is :whole
  expect tally([30, 8.5]).verdict() is :whole
  expect tally([30, 8.51]).verdict() is :too_long
}

test "what's missing is the rest of the needle, and is never negative" {
  expect tally([]).missing() == 38
  expect tally([20.1, 10.2, 0.3]).missing() == 7.4
  expect tally([38.2]).missing() == 0
}

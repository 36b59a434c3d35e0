test "a band holds down to its floor exactly" {
  expect [999, 175, 174, 150, 149, 125, 124, 100, 99].map(total => band_of(total).limit)
    == [6, 6, 5, 5, 4, 4, 3, 3, 2]
  expect [75, 74, 50, 49, 25, 24, 0].map(total => band_of(total).limit) == [2, 1, 1, 0, 0, -2, -2]
}

expect Band.drifting.faster() == :turning
expect Band.breakup.faster() is none

import ./sketches { planet_of, push_of, sketch }

test "the total is the ice plus each weight times its distance" {
  expect planet_of("N:g3 A2:t2g3 B3:t1", ice: 40).total() == 40 + 0 + 5 * 3 + 1 * 6
}

test "a push toward the axis speeds the spin, and a push outward slows it" {
  expect planet_of("A2:g3", ice: 147).band() == :turning
  expect planet_of("A2:g3", ice: 147).pushed(:gold, push_of("A2-A1")).band() == :brisk
  expect planet_of("A2:g3", ice: 161).pushed(:gold, push_of("A2-A3")).band() == :drifting
}

test "only a side's own top boulder moves, by one cell, and never onto a stack" {
  planet = planet_of("A1:g1 A2:g1t2 B1:t1", ice: 200)
  expect planet.pushes(:gold) == ["A1-N", "A1-B1", "A1-F1"].map(push_of)
  expect not ["A2-A3", "B1-C1", "A1-C1", "A1-A1", "D4-D5"].any(
    it => planet.allows(:gold, push_of(it))
  )
}

test "a loose boulder holds at the limit, and a stack one step beyond it" {
  // The total is 110 + 3 + 4 + 8 + 10 = 135, so the limit is 4.
  expect planet_of("A2:g1 B2:g1 E2:g1t1 A3:t1t1", ice: 110).waves().is_empty()

  // At 124 it's 3.
  waves = planet_of("A2:g1 B2:g1 E2:g1t1 A3:t1t1", ice: 99).waves()
  expect waves.map(wave => sketch(wave.flung)) == ["B2:g1 A3:t1t1"]
}

test "boulders leave together, and only then is the spin worked out again" {
  waves = planet_of("B2:g1 A3:t1 B3:g3 C3:t3 E3:t3 A4:g2", ice: 84).waves()
  expect waves.map(wave => sketch(wave.flung)) == ["B3:g3 E3:t3", "B2:g1 A3:t1 C3:t3", "A4:g2"]
  expect waves.map(wave => wave.band) == [:turning, :whirling, :dizzy]
  expect waves.map(wave => wave.after.total()) == [114, 90, 84]
}

test "nothing holds in the last band" {
  expect planet_of("N:g1g1", ice: 25).waves().is_empty()
  expect planet_of("N:g1g1", ice: 24).shed().aboard(:gold) == 0
}

test "a fast boil takes all the ice that's left, if that's less than 2" {
  left = [3, 2, 1].map(
    ice => planet_of("A1:g1", ice: ice, rules: :rough).pushed(:gold, push_of("A1-N")).ice
  )
  expect left == [1, 0, 0]
}

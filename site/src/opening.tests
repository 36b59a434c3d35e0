test "both sides start on equal ground, with a total of 184" (
  seed: Int,
  first: Side,
  rules: RuleSet,
) {
  game = deal(seed, first, rules)
  expect game.planet.patches == deal(seed, first, :classic).planet.patches
  expect game.mover() == first
  expect game.planet.total() == 184
  expect game.planet.aboard(:gold) == 7 and game.planet.aboard(:teal) == 7
  for patch in game.planet.patches {
    boulder = patch.pile.top() else continue
    twin = game.planet.pile(grid.opposite(patch.cell)).top()
    expect twin?.weight == boulder.weight and twin?.side == boulder.side.other()
  }
}

expect deal(1, :gold, :classic) != deal(2, :gold, :classic)

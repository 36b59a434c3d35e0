import ./sketches { push_of, sketch }

test "both sides start on equal ground, with a total of 184" (
  seed: Int,
  first: Side,
  rules: RuleSet,
) {
  game = deal(seed, first, rules)
  expect game.planet.patches == deal(seed, first, :classic).planet.patches
  expect game.mover() == first
  expect game.planet.total() == 184
  expect game.planet.aboard(:gold) == 7 and game.planet.aboard(:teal) == 7
  for patch in game.planet.patches {
    boulder = patch.pile.top() else continue
    twin = game.planet.pile(grid.opposite(patch.cell)).top()
    expect twin?.weight == boulder.weight and twin?.side == boulder.side.other()
  }
}

expect deal(1, :gold, :classic) != deal(2, :gold, :classic)

test "on seed 1, One boulder empties D4, and Two boulders F4 as well" {
  others = "A2:g3 B2:t2 C2:g2 E2:g2 A3:t1 B3:t1 C3:t1 D3:g1 E3:g1 F3:g1 B4:t2"
  (head_start, rest, ice, total) = each(
    (HeadStart.even, "D4:t3 E4:g2 F4:t2", 90, 184),
    (HeadStart.one_boulder, "E4:g2 F4:t2", 90, 175),
    (HeadStart.two_boulders, "E4:g2", 96, 175),
  )
  planet = deal(1, :gold, :classic, head_start: head_start).planet
  expect sketch(planet.patches) == "{others} {rest}"
  expect (planet.ice, planet.total(), planet.band()) == (ice, total, :drifting)
}

test "a head start takes off just Teal's 3 and its innermost 2, and nothing else moves or slips" (
  seed: Int,
  first: Side,
  rules: RuleSet,
) {
  full = deal(seed, first, rules).planet.patches
  teal = full.filter(patch => patch.pile.top()?.side == :teal)
  three = teal.first_where(patch => patch.pile.weight() == 3) else panic("Teal has a 3")
  two = teal.filter(patch => patch.pile.weight() == 2).min_by(patch => grid.distance(patch.cell))
    else panic("Teal has a 2")
  for head_start in HeadStart.all {
    gone = [three, two][..Int(head_start)]
    game = deal(seed, first, rules, head_start: head_start)
    expect game.planet.patches
      == full.map(it => if gone.has(it) { Patch { cell: it.cell } } else { it })
    expect game.mover() == first and game.planet.slipping().is_empty()
    aboard = game.planet.patches.flat_map(patch => patch.pile.boulders()).sorted_by(it => it.id)
    expect aboard == Side.all.flat_map(side => boulders_of(side, head_start))
  }
}

test "README.md's first push works on every deal" (seed: Int) {
  game = deal(seed, :gold, :rough)
  [push] = ["B3-B2", "E3-E2"].map(push_of).filter(it => game.pushes().has(it))
    else panic("Gold has just one tip")
  expect game.planet.pile(push.from).weight() == 1
  expect game.pushes().count(it => it.from == push.from) == 4
  turn = game.turn(push) else panic("a listed push is allowed")
  expect turn.shove is none and turn.waves.is_empty() and turn.after.planet.total() == 181
}

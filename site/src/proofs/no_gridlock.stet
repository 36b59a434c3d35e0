// The proof that the two sides are never both stuck. A boulder that can't move has stacks all round
// it, and so would each of those, until stacks covered the planet. That's more than a full load.
part of game

pub proof fn some_side_has_a_push(planet: Planet) {
  require planet.aboard(:gold) > 0
  claim planet.has_a_push(:gold) or planet.has_a_push(:teal)

  if is_locked(planet) and planet.patches.first_where(it => it.pile != :empty) is some(patch) {
    matches_the_north_pole(planet, patch.cell)
    prove every other in planet.patches { other.pile != :empty } by {
      matches_the_north_pole(planet, other.cell)
    }

    // A boulder on each of the 32 cells would weigh more than the 24 that there are.
    sum_le(planet.patches, _ => 1, it => it.pile.weight())
  }
}

spec fn is_locked(planet: Planet) -> Bool {
  not planet.has_a_push(:gold) and not planet.has_a_push(:teal)
}

// A boulder beside an empty cell could be pushed there, and every cell has a path to the pole.
proof fn matches_the_north_pole(planet: Planet, cell: Cell) {
  require is_locked(planet)
  claim (planet.pile(cell) == :empty) == (planet.pile(grid.north_pole) == :empty)
  decreases cell

  if cell == grid.north_pole { return }
  north = grid.cell_at(grid.row(cell) - 1, grid.column(cell))
  prove grid.are_adjacent(cell, north) and grid.are_adjacent(north, cell)
  matches_the_north_pole(planet, north)
}

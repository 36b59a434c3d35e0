// Lays out a new planet. Each boulder has a twin of the other side straight through the center, so
// neither side starts with better ground.
import random
import ./game { Game }
import ./grid
import ./pile { Boulder, Pile, Side, Weight }
import ./planet { Planet }

pub const first_ice = 90

// Each of a side's boulders has a weight, and a distance from the axis at which it starts.
const lineup: List<(Weight, Int)> = [(1, 6), (1, 5), (1, 5), (2, 4), (2, 4), (2, 3), (3, 3)]

pub const boulders_a_side = lineup.size

pub fn deal(seed: Int, first: Side) -> Game {
  var rng = random.new(seed)
  var piles = List.filled(grid.cell_count, Pile.empty)
  for id, (weight, distance) in lineup {
    free = grid.cells.filter(cell => grid.distance(cell) == distance and piles[cell] == :empty)
    cell = rng.choice(free) else panic("the grid has room for the lineup")
    piles[cell] = :loose(Boulder { id, side: :gold, weight })
    piles[grid.opposite(cell)] = :loose(Boulder { id: id + boulders_a_side, side: :teal, weight })
  }

  planet = Planet.of(piles, first_ice) else panic("the lineup makes a full load")
  Game.of(planet, first) else panic("the lineup holds in the first band")
}

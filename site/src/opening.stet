// Lays out a new planet. Each boulder has a twin of the other side straight through the center, so
// neither side starts with better ground.
import random
import ./game { Game }
import ./grid
import ./pile { Boulder, Pile, Side, Weight }
import ./planet { Planet }

pub const first_ice = 90

// Each of a side's boulders has a weight, and a distance from the axis at which it starts.
const lineup: List<(Weight, Int)> = [(1, 6), (1, 5), (1, 5), (2, 4), (2, 4), (2, 3), (3, 3)]

// Every game is played with the same boulders.
pub fn boulders_of(side: Side) -> List<Boulder> {
  List.filled_by(lineup.size, number => {
    Boulder { id: Int(side) * lineup.size + number, side, weight: lineup[number].0 }
  })
}

pub fn deal(seed: Int, first: Side) -> Game {
  var rng = random.new(seed)
  var piles = List.filled(grid.cell_count, Pile.empty)
  for number, (_, distance) in lineup {
    free = grid.cells.filter(cell => grid.distance(cell) == distance and piles[cell] == :empty)
    cell = rng.choice(free) else panic("the grid has room for the lineup")
    piles[cell] = :loose(boulders_of(:gold)[number])
    piles[grid.opposite(cell)] = :loose(boulders_of(:teal)[number])
  }

  planet = Planet.of(piles, first_ice) else panic("the lineup makes a full load")
  Game.of(planet, first) else panic("the lineup holds in the first band")
}

// Lays out a new planet. Each boulder has a twin of the other side straight through the center, so
// neither side starts with better ground. A head start then takes off some of Teal's.
import random
import ./game { Game }
import ./grid { Cell }
import ./head_start { HeadStart }
import ./pile { Boulder, Pile, Side, Weight }
import ./planet { Patch, Planet }
import ./rule_set { RuleSet }

pub const first_ice = 90

// Each of a side's boulders has a weight, and a distance from the axis at which it starts. A head
// start takes Teal's from the end.
const lineup: List<(Weight, Int)> = [(1, 6), (1, 5), (1, 5), (2, 4), (2, 4), (2, 3), (3, 3)]

const bare_ground = grid.cells.map(cell => Patch { cell })

// The boulders that a side starts with.
pub fn boulders_of(side: Side, head_start: HeadStart) -> List<Boulder> {
  missing = if side == :teal { head_start.missing } else { 0 }
  List.filled_by(lineup.size - missing, number => {
    Boulder { id: Int(side) * lineup.size + number, side, weight: lineup[number].0 }
  })
}

// Without two boulders, the usual ice would leave a total of 169, at which both tips fly off, and
// one of those is Gold's. So that deal has just enough more to start in the first band.
fn ice_for(head_start: HeadStart) -> Size {
  if head_start == :two_boulders { first_ice + 6 } else { first_ice }
}

pub fn deal(seed: Int, first: Side, rules: RuleSet, head_start: HeadStart = :even) -> Game {
  claim terminates
  claim never panics
  claim result.planet.rules == rules
  claim result.planet.total() == if head_start == :even { 184 } else { 175 }
  claim result.planet.aboard(:gold) == 7 and result.planet.aboard(:teal) == 7 - head_start.missing
  claim if head_start == :even { is_mirrored(result.planet.patches) }

  // The boulders come off only after the layout, since a free cell would change its later draws.
  var patches = lay_out(seed)
  for boulder in boulders_of(:teal, :even)[lineup.size - head_start.missing..] {
    take_off(edit patches, boulder)
  }

  planet = Planet.of(patches.map(patch => patch.pile), ice_for(head_start), rules)
    else panic("the lineup makes a full load")
  prove planet.patches == patches
  Game.of(planet, first) else panic("the lineup holds in the first band")
}

fn take_off(edit patches: List<Patch>, boulder: Boulder) {
  cell = patches.find_where(patch => patch.pile == :loose(boulder)) else panic("it was laid out")
  patches[cell].pile = :empty
}

// The patches are in order, and each boulder has its twin on the opposite cell.
spec fn is_mirrored(patches: [Patch]) -> Bool {
  patches.size == grid.cell_count and every cell: Cell {
    (here, there) = (patches[cell].pile, patches[grid.opposite(cell)].pile)
    patches[cell].cell == cell
      and here.weight() == there.weight()
      and here.count(:gold) == there.count(:teal)
  }
}

fn is_free(patch: Patch, distance: Int) -> Bool {
  grid.distance(patch.cell) == distance and patch.pile == :empty
}

// The sums are what `deal` needs: a full load, and a total that's in the first band.
fn lay_out(seed: Int) -> List<Patch> {
  claim terminates
  claim never panics
  claim is_mirrored(result)
  claim result.sum(patch => patch.pile.weight()) == 24
  claim result.sum(patch => patch.share()) == 94
  claim every side: Side { result.sum(patch => patch.pile.count(side)) == 7 }

  var rng = random.new(seed)
  var patches = bare_ground
  for number, (_, distance) in lineup {
    invariant is_mirrored(patches)
    invariant patches.sum(patch => patch.pile.weight()) == 2 * lineup[..number].sum(it => it.0)
    invariant patches.sum(patch => patch.share()) == 2 * lineup[..number].sum(it => it.0 * it.1)
    invariant every side: Side { patches.sum(patch => patch.pile.count(side)) == number }
    invariant every ring in 3..=6 {
      patches.count(patch => is_free(patch, ring))
        == bare_ground.count(patch => is_free(patch, ring))
          - 2 * lineup[..number].count(it => it.1 == ring)
    }

    free = patches.filter(patch => is_free(patch, distance))

    // Each earlier pair at this distance took two of its cells, which leaves at least one.
    proof the_grid_has_room_for(number, distance)
    prove patches.count(patch => is_free(patch, distance))
      == bare_ground.count(patch => is_free(patch, distance))
        - 2 * lineup[..number].count(it => it.1 == distance)
    prove patches.count(patch => is_free(patch, distance)) > 0
    prove free.size > 0

    // A save has only the seed, and `below` is promised to draw the same in later releases.
    cell = free[rng.below(free.size)].cell
    place_twins(edit patches, cell, number)
  }

  proof the_lineup_adds_up()
  patches
}

proof fn the_lineup_adds_up() {
  claim lineup.sum(it => it.0) == 12 and lineup.sum(it => it.0 * it.1) == 47
}

proof fn the_grid_has_room_for(number: Int, ring: Int) {
  require 0 <= number < lineup.size and ring == lineup[number].1

  claim 3 <= ring <= 6
  claim bare_ground.count(patch => is_free(patch, ring))
    > 2 * lineup[..number].count(it => it.1 == ring)
}

fn place_twins(edit patches: List<Patch>, cell: Cell, number: Int) {
  proved require is_mirrored(patches) and patches[cell].pile == :empty and 0 <= number < lineup.size
  spec weight = lineup[number].0
  claim is_mirrored(patches)
  claim patches.sum(patch => patch.pile.weight())
    == old patches.sum(patch => patch.pile.weight()) + 2 * weight
  claim patches.sum(patch => patch.share())
    == old patches.sum(patch => patch.share()) + 2 * weight * grid.distance(cell)
  claim every side: Side {
    patches.sum(patch => patch.pile.count(side))
      == (old patches).sum(patch => patch.pile.count(side)) + 1
  }

  claim every ring: Int {
    patches.count(patch => is_free(patch, ring))
      == (old patches).count(patch => is_free(patch, ring)) - 2 * Int(ring == grid.distance(cell))
  }

  patches[cell].pile = :loose(boulders_of(:gold, :even)[number])
  patches[grid.opposite(cell)].pile = :loose(boulders_of(:teal, :even)[number])
}

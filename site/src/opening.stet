// Lays out a new planet. Each boulder has a twin of the other side straight through the center, so
// neither side starts with better ground. A head start then takes off some of Teal's.
import random
import ./game { Game }
import ./grid { Cell }
import ./head_start { HeadStart }
import ./pile { Boulder, Pile, Side, Weight }
import ./planet { Patch, Planet }
import ./rule_set { RuleSet }

part proofs/opening

pub const first_ice = 90

// Each of a side's boulders has a weight, and a distance from the axis at which it starts. A head
// start takes Teal's from the end.
const lineup: List<(Weight, Int)> = [(1, 6), (1, 5), (1, 5), (2, 4), (2, 4), (2, 3), (3, 3)]

const bare_ground = grid.cells.map(cell => Patch { cell })

pub fn deal(seed: Int, first: Side, rules: RuleSet, head_start: HeadStart = :even) -> Game {
  claim terminates
  claim never panics
  claim result.planet.rules == rules
  claim result.planet.total() == if head_start == :even { 184 } else { 175 }
  claim result.planet.aboard(:gold) == 7 and result.planet.aboard(:teal) == 7 - head_start.missing
  claim result.planet.ice == if head_start == :two_boulders { 96 } else { 90 }
  claim if head_start == :even { is_mirrored(result.planet.patches) }

  // The layout is the seed's alone, and only the boulders that are given up are missing from it.
  claim every cell, patch in lay_out(seed) {
    result.planet.pile(cell) == if is_given_up(patch, head_start) { :empty } else { patch.pile }
  }

  // The boulders come off only after the layout, since a free cell would change its later draws.
  patches = give_head_start(lay_out(seed), head_start)
  planet = Planet.of(patches.map(patch => patch.pile), ice_for(head_start), rules)
    else panic("the lineup makes a full load")
  prove planet.patches == patches
  proof a_game_can_start_on(planet)
  Game.of(planet, first) else panic("the lineup holds in the first band")
}

// The sums are what `deal` needs: a full load, and a total that's in the first band.
fn lay_out(seed: Int) -> List<Patch> {
  claim terminates
  claim never panics
  claim is_mirrored(result) and has_lineup(result, lineup.size)
  claim weight_of(result) == 24 and share_of(result) == 94
  claim every side: Side { count_of(result, side) == 7 }

  // `is_given_up` takes the 2 at distance 3, and no 2 is nearer the axis.
  claim every patch in result { patch.pile.weight() != 2 or grid.distance(patch.cell) >= 3 }

  var rng = random.new(seed)
  var patches = bare_ground
  for number, (_, distance) in lineup {
    invariant is_mirrored(patches) and has_lineup(patches, number)
    invariant has_sums_of_lineup(patches, number) and has_cells_left(patches, number)

    free = patches.filter(patch => is_free(patch, distance))
    proof a_cell_is_free_for(number, patches)
    prove free.size > 0

    // A save has only the seed, and `below` is promised to draw the same in later releases.
    cell = free[rng.below(free.size)].cell
    place_twins(edit patches, cell, number)
  }

  proof the_lineup_adds_up()
  patches
}

fn is_free(patch: Patch, distance: Int) -> Bool {
  grid.distance(patch.cell) == distance and patch.pile == :empty
}

fn place_twins(edit patches: List<Patch>, cell: Cell, number: Int) {
  proved require is_mirrored(patches) and patches[cell].pile == :empty and 0 <= number < lineup.size
  proved require has_lineup(patches, number) and grid.distance(cell) == lineup[number].1
  claim is_mirrored(patches) and has_lineup(patches, number + 1)
  claim gains_twins(old patches, patches, lineup[number].0, grid.distance(cell))

  patches[cell].pile = :loose(boulder_of(:gold, number))
  patches[grid.opposite(cell)].pile = :loose(boulder_of(:teal, number))
}

// The sums are what `deal` needs. Both of the boulders that can go are at distance 3.
fn give_head_start(full: List<Patch>, head_start: HeadStart) -> List<Patch> {
  proved require is_mirrored(full) and has_lineup(full, lineup.size)
  spec weight = if head_start == :even { 0 } else if head_start == :one_boulder { 3 } else { 5 }
  claim terminates
  claim never panics
  claim result.size == full.size
  claim every cell, patch in full {
    result[cell] == if is_given_up(patch, head_start) { Patch { cell } } else { patch }
  }

  claim weight_of(result) == weight_of(full) - weight
  claim share_of(result) == share_of(full) - 3 * weight
  claim count_of(result, :gold) == count_of(full, :gold)
  claim count_of(result, :teal) == count_of(full, :teal) - head_start.missing

  var patches = full
  if head_start.missing >= 1 { patches[home_of(full, lineup.size - 1)].pile = :empty }
  if head_start.missing >= 2 { patches[home_of(full, lineup.size - 2)].pile = :empty }
  patches
}

// The cell on which one of Teal's boulders was laid out.
fn home_of(patches: [Patch], number: Int) -> Cell {
  proved require is_mirrored(patches) and has_lineup(patches, lineup.size)
  proved require 0 <= number < lineup.size
  claim never panics
  claim patches[result].pile == :loose(boulder_of(:teal, number))
  claim grid.distance(result) == lineup[number].1

  boulder = boulder_of(:teal, number)
  patches.find_where(patch => patch.pile == :loose(boulder)) else panic("it was laid out")
}

// Without two boulders, the usual ice would leave a total of 169, at which both tips fly off, and
// one of those is Gold's. So that deal has just enough more to start in the first band.
fn ice_for(head_start: HeadStart) -> Size {
  if head_start == :two_boulders { first_ice + 6 } else { first_ice }
}

// The boulders that a side starts with.
pub fn boulders_of(side: Side, head_start: HeadStart) -> List<Boulder> {
  missing = if side == :teal { head_start.missing } else { 0 }
  List.filled_by(lineup.size - missing, number => boulder_of(side, number))
}

fn boulder_of(side: Side, number: Int) -> Boulder {
  proved require 0 <= number < lineup.size
  claim terminates
  claim never panics

  Boulder { id: Int(side) * lineup.size + number, side, weight: lineup[number].0 }
}

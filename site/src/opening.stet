// Lays out a new planet. Each boulder has a twin of the other side straight through the center, so
// neither side starts with better ground. A head start then takes off some of Teal's.
import random
import ./game { Game }
import ./grid { Cell }
import ./head_start { HeadStart }
import ./pile { Boulder, Pile, Side, Weight }
import ./planet { Patch, Planet }
import ./rule_set { RuleSet }

pub const first_ice = 90

// Each of a side's boulders has a weight, and a distance from the axis at which it starts. A head
// start takes Teal's from the end.
const lineup: List<(Weight, Int)> = [(1, 6), (1, 5), (1, 5), (2, 4), (2, 4), (2, 3), (3, 3)]

const bare_ground = grid.cells.map(cell => Patch { cell })

fn boulder_of(side: Side, number: Int) -> Boulder {
  proved require 0 <= number < lineup.size
  claim terminates
  claim never panics

  Boulder { id: Int(side) * lineup.size + number, side, weight: lineup[number].0 }
}

// The boulders that a side starts with.
pub fn boulders_of(side: Side, head_start: HeadStart) -> List<Boulder> {
  missing = if side == :teal { head_start.missing } else { 0 }
  List.filled_by(lineup.size - missing, number => boulder_of(side, number))
}

// Without two boulders, the usual ice would leave a total of 169, at which both tips fly off, and
// one of those is Gold's. So that deal has just enough more to start in the first band.
fn ice_for(head_start: HeadStart) -> Size {
  if head_start == :two_boulders { first_ice + 6 } else { first_ice }
}

pub fn deal(seed: Int, first: Side, rules: RuleSet, head_start: HeadStart = :even) -> Game {
  claim terminates
  claim never panics
  claim result.planet.rules == rules
  claim result.planet.total() == if head_start == :even { 184 } else { 175 }
  claim result.planet.aboard(:gold) == 7 and result.planet.aboard(:teal) == 7 - head_start.missing
  claim result.planet.ice == if head_start == :two_boulders { 96 } else { 90 }
  claim if head_start == :even { is_mirrored(result.planet.patches) }

  // The layout is the seed's alone, and only the boulders that are given up are missing from it.
  claim every cell, patch in lay_out(seed) {
    result.planet.pile(cell) == if is_given_up(patch, head_start) { :empty } else { patch.pile }
  }

  // The boulders come off only after the layout, since a free cell would change its later draws.
  patches = give_odds(lay_out(seed), head_start)
  planet = Planet.of(patches.map(patch => patch.pile), ice_for(head_start), rules)
    else panic("the lineup makes a full load")
  prove planet.patches == patches

  // A game can start here, since every cell holds in the first band, and both sides are in.
  prove planet.total() >= 175
  prove planet.band() == :drifting
  prove planet.is_at_rest()
  prove planet.aboard(:gold) == 7 and planet.aboard(:teal) >= 5
  Game.of(planet, first) else panic("the lineup holds in the first band")
}

// The rule for a head start, kept apart from the lineup's order so that a slip there breaks a
// claim.
spec fn is_given_up(patch: Patch, head_start: HeadStart) -> Bool {
  patch.pile is :loose(it) and it.side == :teal and match head_start {
    :even => false
    :one_boulder => it.weight == 3
    :two_boulders => it.weight == 3 or (it.weight == 2 and grid.distance(patch.cell) == 3)
  }
}

// This doesn't use that rule, and says what no head start may do, whatever the rule is.
pub proof fn a_head_start_never_touches_gold(
  seed: Int,
  first: Side,
  rules: RuleSet,
  head_start: HeadStart,
  cell: Cell,
) {
  spec usual = deal(seed, first, rules).planet.pile(cell)
  spec planet = deal(seed, first, rules, head_start: head_start).planet
  claim planet.pile(cell) == usual or (planet.pile(cell) == :empty and usual.count(:gold) == 0)
  claim not planet.patches[cell].flies_in(planet.band())
}

// The sums are what `deal` needs. Both of the boulders that can go are at distance 3.
fn give_odds(full: List<Patch>, head_start: HeadStart) -> List<Patch> {
  proved require is_mirrored(full) and has_lineup(full, lineup.size)
  spec weight = if head_start == :even { 0 } else if head_start == :one_boulder { 3 } else { 5 }
  claim terminates
  claim never panics
  claim result.size == full.size
  claim every cell, patch in full {
    result[cell] == if is_given_up(patch, head_start) { Patch { cell } } else { patch }
  }

  claim result.sum(patch => patch.pile.weight()) == full.sum(patch => patch.pile.weight()) - weight
  claim result.sum(patch => patch.share()) == full.sum(patch => patch.share()) - 3 * weight
  claim result.sum(patch => patch.pile.count(:gold)) == full.sum(patch => patch.pile.count(:gold))
  claim result.sum(patch => patch.pile.count(:teal))
    == full.sum(patch => patch.pile.count(:teal)) - head_start.missing

  var patches = full
  if head_start.missing >= 1 { patches[home_of(full, lineup.size - 1)].pile = :empty }
  if head_start.missing >= 2 { patches[home_of(full, lineup.size - 2)].pile = :empty }
  patches
}

// The cell on which one of Teal's boulders was laid out.
fn home_of(patches: [Patch], number: Int) -> Cell {
  proved require is_mirrored(patches) and has_lineup(patches, lineup.size)
  proved require 0 <= number < lineup.size
  claim never panics
  claim patches[result].pile == :loose(boulder_of(:teal, number))
  claim grid.distance(result) == lineup[number].1

  boulder = boulder_of(:teal, number)
  patches.find_where(patch => patch.pile == :loose(boulder)) else panic("it was laid out")
}

// The first `count` of each side's boulders are loose at their distances, and there's nothing else.
spec fn has_lineup(patches: [Patch], count: Int) -> Bool {
  require count <= lineup.size

  (every patch in patches {
    patch.pile == :empty or (patch.pile is :loose(it) and is_in_place(it, patch.cell, count))
  })
    and (every number in 0..count {
      any patch in patches { patch.pile == :loose(boulder_of(:teal, number)) }
    })
    and every a in patches {
      every b in patches { a.pile == :empty or a.pile != b.pile or a.cell == b.cell }
    }
}

spec fn is_in_place(boulder: Boulder, cell: Cell, count: Int) -> Bool {
  number = boulder.id - Int(boulder.side) * lineup.size
  0 <= number < min(count, lineup.size)
    and lineup[number].0 == boulder.weight
    and lineup[number].1 == grid.distance(cell)
}

// The patches are in order, and each boulder has its twin on the opposite cell.
spec fn is_mirrored(patches: [Patch]) -> Bool {
  patches.size == grid.cell_count and every cell: Cell {
    (here, there) = (patches[cell].pile, patches[grid.opposite(cell)].pile)
    patches[cell].cell == cell
      and here.weight() == there.weight()
      and here.count(:gold) == there.count(:teal)
  }
}

fn is_free(patch: Patch, distance: Int) -> Bool {
  grid.distance(patch.cell) == distance and patch.pile == :empty
}

// The sums are what `deal` needs: a full load, and a total that's in the first band.
fn lay_out(seed: Int) -> List<Patch> {
  claim terminates
  claim never panics
  claim is_mirrored(result) and has_lineup(result, lineup.size)
  claim result.sum(patch => patch.pile.weight()) == 24
  claim result.sum(patch => patch.share()) == 94
  claim every side: Side { result.sum(patch => patch.pile.count(side)) == 7 }

  // `is_given_up` takes the 2 at distance 3, and no 2 is nearer the axis.
  claim every patch in result { patch.pile.weight() != 2 or grid.distance(patch.cell) >= 3 }

  var rng = random.new(seed)
  var patches = bare_ground
  for number, (_, distance) in lineup {
    invariant is_mirrored(patches) and has_lineup(patches, number)
    invariant patches.sum(patch => patch.pile.weight()) == 2 * lineup[..number].sum(it => it.0)
    invariant patches.sum(patch => patch.share()) == 2 * lineup[..number].sum(it => it.0 * it.1)
    invariant every side: Side { patches.sum(patch => patch.pile.count(side)) == number }
    invariant every ring in 3..=6 {
      patches.count(patch => is_free(patch, ring))
        == bare_ground.count(patch => is_free(patch, ring))
          - 2 * lineup[..number].count(it => it.1 == ring)
    }

    free = patches.filter(patch => is_free(patch, distance))

    // Each earlier pair at this distance took two of its cells, which leaves at least one.
    proof the_grid_has_room_for(number, distance)
    prove patches.count(patch => is_free(patch, distance))
      == bare_ground.count(patch => is_free(patch, distance))
        - 2 * lineup[..number].count(it => it.1 == distance)
    prove patches.count(patch => is_free(patch, distance)) > 0
    prove free.size > 0

    // A save has only the seed, and `below` is promised to draw the same in later releases.
    cell = free[rng.below(free.size)].cell
    place_twins(edit patches, cell, number)
  }

  proof the_lineup_adds_up()
  patches
}

proof fn the_lineup_adds_up() {
  claim lineup.sum(it => it.0) == 12 and lineup.sum(it => it.0 * it.1) == 47
}

proof fn the_grid_has_room_for(number: Int, ring: Int) {
  require 0 <= number < lineup.size and ring == lineup[number].1

  claim 3 <= ring <= 6
  claim bare_ground.count(patch => is_free(patch, ring))
    > 2 * lineup[..number].count(it => it.1 == ring)
}

fn place_twins(edit patches: List<Patch>, cell: Cell, number: Int) {
  proved require is_mirrored(patches) and patches[cell].pile == :empty and 0 <= number < lineup.size
  proved require has_lineup(patches, number) and grid.distance(cell) == lineup[number].1
  spec weight = lineup[number].0
  claim is_mirrored(patches) and has_lineup(patches, number + 1)
  claim patches.sum(patch => patch.pile.weight())
    == old patches.sum(patch => patch.pile.weight()) + 2 * weight
  claim patches.sum(patch => patch.share())
    == old patches.sum(patch => patch.share()) + 2 * weight * grid.distance(cell)
  claim every side: Side {
    patches.sum(patch => patch.pile.count(side))
      == (old patches).sum(patch => patch.pile.count(side)) + 1
  }

  claim every ring: Int {
    patches.count(patch => is_free(patch, ring))
      == (old patches).count(patch => is_free(patch, ring)) - 2 * Int(ring == grid.distance(cell))
  }

  patches[cell].pile = :loose(boulder_of(:gold, number))
  patches[grid.opposite(cell)].pile = :loose(boulder_of(:teal, number))
}

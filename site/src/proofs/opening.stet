// The terms in which the deal's claims are made, and their lemmas.
part of opening

// The rule for a head start, kept apart from the lineup's order so that a slip there breaks a
// claim.
spec fn is_given_up(patch: Patch, head_start: HeadStart) -> Bool {
  patch.pile is :loose(it) and it.side == :teal and match head_start {
    :even => false
    :one_boulder => it.weight == 3
    :two_boulders => it.weight == 3 or (it.weight == 2 and grid.distance(patch.cell) == 3)
  }
}

// This doesn't use that rule, and says what no head start may do, whatever the rule is.
pub proof fn a_head_start_never_touches_gold(
  seed: Int,
  first: Side,
  rules: RuleSet,
  head_start: HeadStart,
  cell: Cell,
) {
  spec usual = deal(seed, first, rules).planet.pile(cell)
  spec planet = deal(seed, first, rules, head_start: head_start).planet
  claim planet.pile(cell) == usual or (planet.pile(cell) == :empty and usual.count(:gold) == 0)
  claim not planet.patches[cell].flies_in(planet.band())
}

// The first `count` of each side's boulders are loose at their distances, and there's nothing else.
spec fn has_lineup(patches: [Patch], count: Int) -> Bool {
  require count <= lineup.size

  (every patch in patches {
    patch.pile == :empty or (patch.pile is :loose(it) and is_in_place(it, patch.cell, count))
  })
    and (every number in 0..count {
      any patch in patches { patch.pile == :loose(boulder_of(:teal, number)) }
    })
    and every a in patches {
      every b in patches { a.pile == :empty or a.pile != b.pile or a.cell == b.cell }
    }
}

spec fn is_in_place(boulder: Boulder, cell: Cell, count: Int) -> Bool {
  number = boulder.id - Int(boulder.side) * lineup.size
  0 <= number < min(count, lineup.size)
    and lineup[number].0 == boulder.weight
    and lineup[number].1 == grid.distance(cell)
}

// The patches are in order, and each boulder has its twin on the opposite cell.
spec fn is_mirrored(patches: [Patch]) -> Bool {
  patches.size == grid.cell_count and every cell: Cell {
    (here, there) = (patches[cell].pile, patches[grid.opposite(cell)].pile)
    patches[cell].cell == cell
      and here.weight() == there.weight()
      and here.count(:gold) == there.count(:teal)
  }
}

spec fn weight_of(patches: [Patch]) -> Int { patches.sum(patch => patch.pile.weight()) }

spec fn share_of(patches: [Patch]) -> Int { patches.sum(patch => patch.share()) }

spec fn count_of(patches: [Patch], side: Side) -> Int {
  patches.sum(patch => patch.pile.count(side))
}

spec fn free_cells(patches: [Patch], ring: Int) -> Int {
  patches.count(patch => is_free(patch, ring))
}

// The sums are those of the first `count` of each side's boulders.
spec fn has_sums_of_lineup(patches: [Patch], count: Int) -> Bool {
  require 0 <= count <= lineup.size

  weight_of(patches) == 2 * lineup[..count].sum(it => it.0)
    and share_of(patches) == 2 * lineup[..count].sum(it => it.0 * it.1)
    and every side: Side { count_of(patches, side) == count }
}

// Each of the first `count` pairs has taken two of the cells at its distance.
spec fn has_cells_left(patches: [Patch], count: Int) -> Bool {
  require 0 <= count <= lineup.size

  every ring in 3..=6 {
    free_cells(patches, ring)
      == free_cells(bare_ground, ring) - 2 * lineup[..count].count(it => it.1 == ring)
  }
}

// What one more pair does to those sums and counts.
spec fn gains_twins(before: [Patch], after: [Patch], weight: Int, distance: Int) -> Bool {
  weight_of(after) == weight_of(before) + 2 * weight
    and share_of(after) == share_of(before) + 2 * weight * distance
    and (every side: Side { count_of(after, side) == count_of(before, side) + 1 })
    and every ring: Int {
      free_cells(after, ring) == free_cells(before, ring) - 2 * Int(ring == distance)
    }
}

proof fn the_lineup_adds_up() {
  claim lineup.sum(it => it.0) == 12 and lineup.sum(it => it.0 * it.1) == 47
}

// The earlier pairs at this distance leave at least one of its cells.
proof fn a_cell_is_free_for(number: Int, patches: [Patch]) {
  require 0 <= number < lineup.size and has_cells_left(patches, number)
  claim free_cells(patches, lineup[number].1) > 0
}

// Every cell holds in the first band.
proof fn a_game_can_start_on(planet: Planet) {
  require planet.total() >= 175 and planet.aboard(:gold) == 7 and planet.aboard(:teal) >= 5
  claim planet.is_at_rest()
}

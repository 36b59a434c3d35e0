// The planet's physics: its total, a push, and the boulders that fly off.
import ./grid { Cell }
import ./pile { Boulder, Pile, Side }
import ./rule_set { RuleSet }
import ./spin { Band }

// A stack holds this much further from the axis than a loose boulder does.
pub const stack_grip = 1

// What both sides' boulders weigh together when a game starts.
pub const full_load = 24

// Under Rough rules, ice boils faster while the total is below this.
pub const fast_boil_total = 100

// A cell, and what's on it.
pub data Patch { key cell: Cell, pile: Pile = :empty }

pub data Push { from: Cell, to: Cell }

// The boulder that a push knocks out of its way, and where that lands.
pub data Shove { boulder: Boulder, landing: Cell }

// The patch's share of the total.
pub fn Patch.share(self) -> Int { @pile.weight() * grid.distance(@cell) }

pub fn Patch.flies_in(self, band: Band) -> Bool {
  match @pile {
    :empty => false
    :loose(_) => grid.distance(@cell) > band.limit
    :stack(_, _) => grid.distance(@cell) > band.limit + stack_grip
  }
}

pub proof fn stacks_and_inner_cells_are_safer(safe: Patch, lost: Patch, band: Band) {
  require safe.pile != :empty and not safe.flies_in(band) and lost.flies_in(band)
  claim grid.distance(lost.cell) > grid.distance(safe.cell)
    or (safe.pile.is_stack() and not lost.pile.is_stack())
}

// The claim above would still hold if a stack had no more grip than a loose boulder.
pub proof fn a_stack_holds_one_step_further_out(patch: Patch, band: Band) {
  spec excess = grid.distance(patch.cell) - band.limit
  claim if excess <= 0 { not patch.flies_in(band) }
  claim if excess == 1 { patch.flies_in(band) == (patch.pile.boulders().size == 1) }
  claim if excess > 1 { patch.flies_in(band) == (patch.pile.boulders().size > 0) }
}

// What a cell can hold in a band.
pub type Footing = firm | stacks_only | lost

pub fn footing(cell: Cell, band: Band) -> Footing {
  claim every pile: Pile {
    Patch { cell, pile }.flies_in(band) == match result {
      :firm => false
      :stacks_only => pile is :loose(_)
      :lost => pile != :empty
    }
  }

  excess = grid.distance(cell) - band.limit
  if excess <= 0 { :firm } else if excess <= stack_grip { :stacks_only } else { :lost }
}

// The ice is a weight at distance 1. Each push boils some off, so that nobody can stall forever.
pub type Planet {
  pub readonly patches: List<Patch>,
  pub readonly ice: Size,
  pub readonly rules: RuleSet,
}
  claim @patches.size == grid.cell_count
  claim every cell, patch in @patches { patch.cell == cell }
  claim @patches.sum(patch => patch.pile.weight()) <= full_load

// Takes a pile for each cell. It's none for any other number, or for more than a full load.
pub fn Planet.of(piles: [Pile], ice: Size, rules: RuleSet) -> Planet? {
  claim (result is not none)
    == (piles.size == grid.cell_count and piles.sum(pile => pile.weight()) <= full_load)
  claim if result is some(planet) {
    planet.ice == ice
      and planet.rules == rules
      and every cell, pile in piles { planet.patches[cell].pile == pile }
  }

  if piles.size != grid.cell_count { return none }
  patches = List.filled_by(grid.cell_count, cell => Patch { cell, pile: piles[cell] })
  if patches.sum(patch => patch.pile.weight()) > full_load { return none }
  Planet { patches, ice, rules }
}

pub fn Planet.pile(self, cell: Cell) -> Pile { @patches[cell].pile }

pub fn Planet.total(self) -> Int { @ice + @patches.sum(patch => patch.share()) }

pub fn Planet.band(self) -> Band { spin.band_of(@total()) }

// How much ice the next push boils off, if there's that much left.
pub fn Planet.boil(self) -> Int {
  if @rules == :rough and @total() < fast_boil_total { 2 } else { 1 }
}

pub proof fn the_spin_comes_from_the_exact_total(planet: Planet) {
  spec boulders = planet.patches.sum(patch => patch.pile.weight() * grid.distance(patch.cell))
  claim planet.total() == planet.ice + boulders
  claim planet.band() == spin.band_of(planet.total())
}

pub fn Planet.aboard(self, side: Side) -> Int { @patches.sum(patch => patch.pile.count(side)) }

pub spec fn Planet.is_at_rest(self) -> Bool {
  every patch in @patches { not patch.flies_in(@band()) }
}

pub proof fn enough_ice_holds_everything(planet: Planet) {
  claim if planet.ice >= 175 { planet.is_at_rest() }
}

// The rule for a shove, kept apart from `Planet.shove` so that a slip there breaks a claim.
pub spec fn Planet.is_shove(self, push: Push) -> Bool {
  @rules == :rough
    and @pile(push.from).top() is some(pusher)
    and @pile(push.to).top() is some(other)
    and other.side == pusher.side.other()
    and other.weight < pusher.weight
    and @pile(grid.beyond(push.from, push.to)).boulders().size < 2
}

pub fn Planet.shove(self, push: Push) -> Shove? {
  claim (result is not none) == @is_shove(push)
  claim if result is some(shove) {
    shove.boulder == @pile(push.to).top() and shove.landing == grid.beyond(push.from, push.to)
  }

  if @rules == :classic { return none }
  boulder = try @pile(push.to).top()
  pusher = try @pile(push.from).top()
  if boulder.side == pusher.side or boulder.weight >= pusher.weight { return none }
  landing = grid.beyond(push.from, push.to)
  if @pile(landing).is_stack() { none } else { Shove { boulder, landing } }
}

pub fn Planet.allows(self, side: Side, push: Push) -> Bool {
  @pile(push.from).top()?.side == side
    and grid.are_adjacent(push.from, push.to)
    and (not @pile(push.to).is_stack() or @shove(push) is not none)
}

pub spec fn Planet.has_a_push(self, side: Side) -> Bool {
  any push: Push { @allows(side, push) }
}

pub fn Planet.pushes(self, side: Side) -> List<Push> {
  claim every push in result { @allows(side, push) }
  claim every push: Push {
    if @allows(side, push) { result.has(push) }
  }

  claim result.size <= 6 * @aboard(side)

  var found = List<Push>()
  for done, patch in @patches {
    invariant found.size <= 6 * @patches[..done].sum(it => it.pile.count(side))

    if patch.pile.top()?.side != side { continue }
    proof grid.no_neighbor_is_left_out(patch.cell)
    proof grid.no_cell_has_more_than_six_neighbors(patch.cell)
    for tried, to in grid.neighbors[patch.cell] {
      invariant every push: Push {
        is_tried = push.from == done and grid.neighbors[patch.cell][..tried].has(push.to)
        if @allows(side, push) and (push.from < done or is_tried) { found.has(push) }
      }

      push = Push { from: patch.cell, to }
      if @allows(side, push) { found.push(push) }
    }
  }

  found
}

// The planet just after a push, before anything has flown off.
pub fn Planet.pushed(self, side: Side, push: Push) -> Planet {
  require @allows(side, push)

  // One boulder moves, or two in a shove, and every other stays where it was.
  spec shoves = @is_shove(push)
  spec beyond = grid.beyond(push.from, push.to)
  claim result.pile(push.from) == @pile(push.from).without_top()
  claim result.pile(push.to).without_top()
    == if shoves { @pile(push.to).without_top() } else { @pile(push.to) }
  claim result.pile(push.to).top() == @pile(push.from).top()
  claim if shoves {
    result.pile(beyond).without_top() == @pile(beyond)
      and result.pile(beyond).top() == @pile(push.to).top()
  }

  claim every cell: Cell {
    is_touched = cell == push.from or cell == push.to or (shoves and cell == beyond)
    is_touched or result.pile(cell) == @pile(cell)
  }

  claim result.aboard(:gold) == @aboard(:gold) and result.aboard(:teal) == @aboard(:teal)
  claim result.ice == max(@ice - (if @rules == :rough and @total() < 100 { 2 } else { 1 }), 0)
  claim result.rules == @rules

  // Apart from the ice, the total changes by just the boulders that move.
  spec shoved_gain = if shoves { gain(@pile(push.to), push.to, beyond) } else { 0 }
  claim result.total() - result.ice
    == @total() - @ice + gain(@pile(push.from), push.from, push.to) + shoved_gain

  var patches = @patches
  if @shove(push) is some(shove) { move_top(edit patches, push.to, shove.landing) }
  move_top(edit patches, push.from, push.to)
  Planet { patches, ice: max(@ice - @boil(), 0), rules: @rules }
}

// This doesn't use the rule for a shove, and says what no push may do, whatever that rule is.
pub proof fn a_push_displaces_only_a_lighter_top_of_the_other_side(
  planet: Planet,
  side: Side,
  push: Push,
  cell: Cell,
  level: Size,
) {
  require planet.allows(side, push) and level < planet.pile(cell).boulders().size

  spec before = planet.pile(cell).boulders()
  spec stays = planet.pushed(side, push).pile(cell).boulders().get(level) == before[level]
  claim stays or level == before.size - 1
  claim stays or cell == push.from or (planet.rules == :rough and cell == push.to)
  claim if not stays and cell != push.from and planet.pile(push.from).top() is some(pusher) {
    before[level].side != side and before[level].weight < pusher.weight
  }
}

// What moving a pile's top boulder adds to the total: its weight, for each step out from the axis.
spec fn gain(pile: Pile, from: Cell, to: Cell) -> Int {
  if pile.top() is some(moved) {
    moved.weight * (grid.distance(to) - grid.distance(from))
  } else {
    0
  }
}

fn move_top(edit patches: List<Patch>, from: Cell, to: Cell) {
  proved require patches.size == grid.cell_count and from != to
  proved require every cell, patch in patches { patch.cell == cell }
  proved require patches[from].pile != :empty and not patches[to].pile.is_stack()
  claim patches.sum(patch => patch.pile.weight()) == old patches.sum(patch => patch.pile.weight())
  claim patches.sum(patch => patch.share())
    == old patches.sum(patch => patch.share()) + gain(old patches[from].pile, from, to)
  claim every side: Side {
    patches.sum(patch => patch.pile.count(side))
      == (old patches).sum(patch => patch.pile.count(side))
  }

  boulder = patches[from].pile.top() else panic("there's a boulder to move")
  left = Patch { cell: from, pile: patches[from].pile.without_top() }
  reached = Patch { cell: to, pile: patches[to].pile.with_top(boulder) }
  prove left.share() == patches[from].share() - boulder.weight * grid.distance(from)
  prove reached.share() == patches[to].share() + boulder.weight * grid.distance(to)
  patches[from] = left
  patches[to] = reached
}

// The piles that can't hold at the present spin.
pub fn Planet.slipping(self) -> List<Patch> {
  claim result.is_empty() == @is_at_rest()
  claim every patch: Patch {
    result.has(patch) == (@patches.has(patch) and patch.flies_in(@band()))
  }

  band = @band()
  @patches.filter(patch => patch.flies_in(band))
}

// Whether what's on a cell would fly off if the spin rose by one band.
pub fn Planet.is_at_risk(self, cell: Cell) -> Bool {
  claim result == @patches[cell].flies_in(spin.band_of(@band().floor - 1))

  @patches[cell].flies_in(@band().faster() else @band())
}

// The planet after one wave.
pub fn Planet.shed(self) -> Planet {
  // Every pile is judged by the spin as it was before any of them left.
  claim every cell: Cell {
    result.pile(cell) == if @patches[cell].flies_in(@band()) { :empty } else { @pile(cell) }
  }

  claim result.ice == @ice and result.rules == @rules
  claim result.aboard(:gold) <= @aboard(:gold) and result.aboard(:teal) <= @aboard(:teal)

  band = @band()
  patches = @patches.map(patch => {
    if patch.flies_in(band) { Patch { cell: patch.cell } } else { patch }
  })

  Planet { patches, ice: @ice, rules: @rules }
}

// One wave of boulders: the band that threw them, where they were, and what they left behind.
pub data Wave { band: Band, flung: List<Patch>, after: Planet }

// Each wave lowers the total, which may bring on a faster band and another wave. This follows them
// to their end.
pub fn Planet.waves(self) -> List<Wave> {
  claim terminates
  claim (result.last()?.after else self).is_at_rest()
  claim every wave in result { wave.after.ice == @ice and wave.after.rules == @rules }
  claim every wave in result {
    wave.after.aboard(:gold) <= @aboard(:gold) and wave.after.aboard(:teal) <= @aboard(:teal)
  }

  claim every number, wave in result {
    wave.follows(if number == 0 { self } else { result[number - 1].after })
  }

  var waves = List<Wave>(), planet = self
  loop {
    invariant waves.size + planet.patches.count(patch => patch.pile != :empty) <= grid.cell_count
    decreases planet.patches.count(patch => patch.pile != :empty)

    flung = planet.slipping()
    if flung.is_empty() { return waves }
    band = planet.band()
    planet = planet.shed()
    waves.push(Wave { band, flung, after: planet })
  }
}

spec fn Wave.follows(self, before: Planet) -> Bool {
  not before.is_at_rest()
    and @band == before.band()
    and @flung == before.slipping()
    and @after == before.shed()
}

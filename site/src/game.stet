// Taking turns, and winning.
import ./grid { Cell }
import ./pile { Boulder, Side }
import ./planet { Planet, Push, Shove, Wave, enough_ice_holds_everything, fast_boil_total }

part proofs/no_endless_game, proofs/no_gridlock

// A side is out as soon as it has fewer than this aboard.
pub const fewest_aboard = 3

pub type Standing = to_push(Side) | won(Side) | drawn

// `turns_left` is the most that the game can still last. It starts at the ice and falls by exactly
// one with each turn, so it dates a position even when the ice boils faster.
pub type Game {
  pub readonly planet: Planet,
  pub readonly standing: Standing,
  pub readonly turns_left: Size,
}
  // The ice only gets ahead of the count once a fast boil is possible.
  claim @planet.ice <= @turns_left <= max(@planet.ice, fast_boil_total)
  // Between turns nothing is over the limit, and nobody plays on against a side that's out.
  claim @planet.is_at_rest()
  claim (@standing is :to_push(_)) == (@planet.aboard(:gold) >= 3 and @planet.aboard(:teal) >= 3)
  // The game never waits for a side that has no push.
  claim if @standing is :to_push(side) { @planet.has_a_push(side) }
  // No game ends while the ice alone keeps the planet in its slowest band.
  claim @standing is :to_push(_) or @planet.ice < 175

// A push and its shove, the planet just after them, the waves that follow, and the game that's
// left.
pub data Turn {
  side: Side,
  push: Push,
  shove: Shove?,
  pushed: Planet,
  waves: List<Wave>,
  after: Game,
}

fn is_in(planet: Planet, side: Side) -> Bool { planet.aboard(side) >= fewest_aboard }

fn are_both_in(planet: Planet) -> Bool { is_in(planet, :gold) and is_in(planet, :teal) }

// It's none if a boulder is already over the limit, or a side is already out.
pub fn Game.of(planet: Planet, first: Side) -> Game? {
  claim (result is not none) == (planet.is_at_rest() and are_both_in(planet))
  claim if result is some(game) {
    game.planet == planet
      and game.turns_left == planet.ice
      and (game.mover() == first) == planet.has_a_push(first)
  }

  if not planet.slipping().is_empty() or not are_both_in(planet) { return none }
  Game { planet, standing: :to_push(next_side(planet, first.other())), turns_left: planet.ice }
}

pub fn Game.mover(self) -> Side? {
  if @standing is :to_push(side) { side } else { none }
}

// The rule for a push, kept apart from `Planet.allows` so that a slip there breaks a claim.
pub spec fn Game.allows(self, push: Push) -> Bool {
  @mover() is some(side)
    and @planet.pile(push.from).top()?.side == side
    and grid.are_adjacent(push.from, push.to)
    and (@planet.pile(push.to) is :empty | :loose(_) or @planet.is_shove(push))
}

pub fn Game.pushes(self) -> List<Push> {
  claim every push: Push { result.has(push) == @allows(push) }
  claim result.is_empty() == (@mover() is none)
  claim if @mover() is some(side) { result.size <= 6 * @planet.aboard(side) }

  if @mover() is some(side) { @planet.pushes(side) } else { [] }
}

// Follows a push to its end. It's none if the push isn't allowed.
pub fn Game.turn(self, push: Push) -> Turn? {
  claim terminates
  claim never panics
  claim (result is not none) == @allows(push)
  claim if result is some(turn) { turn.side == @mover() and turn.push == push }
  claim if result is some(turn) {
    turn.shove == @planet.shove(push)
      and turn.pushed == @planet.pushed(turn.side, push)
      and turn.waves == turn.pushed.waves()
      and turn.after.planet == (turn.waves.last()?.after else turn.pushed)
  }

  claim if result is some(turn) { turn.after.planet.rules == @planet.rules }

  // Each turn uses up some of the ice, so a game has no more turns than it had ice.
  spec is_fast = @planet.rules == :rough and @planet.total() < 100
  claim if result is some(turn) {
    turn.after.planet.ice == @planet.ice - if is_fast { min(@planet.ice, 2) } else { 1 }
  }

  claim if result is some(turn) {
    turn.after.planet.ice < @planet.ice and turn.after.turns_left == @turns_left - 1
  }

  // The sides alternate, and one is skipped exactly when it has no push.
  claim if result is some(turn) and turn.after.mover() is some(next) {
    every waiting: Side {
      if waiting != turn.side { (next == waiting) == turn.after.planet.has_a_push(waiting) }
    }
  }

  // A side wins only if it still had three aboard when the other didn't.
  claim if result is some(turn) and turn.after.standing is :won(winner) {
    any wave in turn.waves {
      wave.after.aboard(winner) >= 3 and wave.after.aboard(winner.other()) < 3
    }
  }

  // It's a draw only if a single wave took both sides out.
  claim if result is some(turn) and turn.after.standing == :drawn {
    any number, wave in turn.waves {
      wave.after.aboard(:gold) < 3
        and wave.after.aboard(:teal) < 3
        and (number == 0 or are_both_in(turn.waves[number - 1].after))
    }
  }

  proof a_game_is_over_before_the_ice_is_gone(self)
  side = try @mover()
  if not @planet.allows(side, push) { return none }
  pushed = @planet.pushed(side, push)
  proof enough_ice_holds_everything(pushed)
  waves = pushed.waves()

  // On the page, a search through many waves takes four times as long without this `copy`.
  planet = copy (waves.last()?.after else pushed)
  standing = if are_both_in(planet) {
    Standing.to_push(next_side(planet, side))
  } else {
    verdict(waves)
  }

  after = Game { planet, standing, turns_left: @turns_left - 1 }
  Turn { side, push, shove: @planet.shove(push), pushed, waves, after }
}

// A side that has no push misses its turn.
fn next_side(planet: Planet, last: Side) -> Side {
  proved require are_both_in(planet)
  claim planet.has_a_push(result)

  proof some_side_has_a_push(planet)
  if planet.pushes(last.other()).is_empty() { last } else { last.other() }
}

// The first wave that puts a side out decides, even if a later one takes the winner's boulders too.
fn verdict(waves: [Wave]) -> Standing {
  deciding =
    waves.first_where(wave => not are_both_in(wave.after)) else panic("only a wave puts a side out")
  match (is_in(deciding.after, :gold), is_in(deciding.after, :teal)) {
    (true, _) => :won(:gold)
    (_, true) => :won(:teal)
    else => :drawn
  }
}

// Nobody gains a boulder by a turn, so a side that's out never comes back in.
pub proof fn a_turn_adds_no_boulder(game: Game, push: Push, side: Side) {
  claim if game.turn(push) is some(turn) {
    turn.losses(side) == game.planet.aboard(side) - turn.after.planet.aboard(side)
      and turn.losses(side) >= 0
  }
}

pub fn Turn.losses(self, side: Side) -> Int { @pushed.aboard(side) - @after.planet.aboard(side) }

pub fn Turn.flings(self, boulder: Boulder) -> Bool {
  @waves.any(wave => wave.flung.any(patch => patch.pile.boulders().has(boulder)))
}

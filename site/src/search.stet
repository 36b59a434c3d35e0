// The page's own play: an alpha-beta search over whole turns. It sees a push only through
// `Game.turn`, so it follows every wave to the end, and counts its own losses with the other
// side's.
import random
import ./game { Game, Turn }
import ./grid
import ./opening
import ./pile { Side }
import ./planet { Patch, Push }

part proofs/search

const win_score = 100_000
const beyond_any_score = 1_000_000

const boulder_score = 100

// A boulder is worth this much less for each step from the axis, and this much more in a stack.
const step_cost = 8
const stack_bonus = 6

// How much less a boulder is worth, for each step from the axis, if the other side has it pinned.
const pin_cost = 5

type Score = Int where -beyond_any_score < it < beyond_any_score

// Whether a side can make sure of at least this score after `depth` more turns, whatever the other
// side does. It tries every push, and is what the search is proved against.
spec fn can_secure(game: Game, side: Side, depth: Int, score: Int) -> Bool {
  decreases max(depth, 0)

  if depth <= 0 or game.mover() is none { return appraise(game, side) >= score }
  if game.mover() == side {
    any push: Push {
      game.turn(push) is some(turn) and can_secure(turn.after, side, depth - 1, score)
    }
  } else {
    every push: Push {
      if game.turn(push) is some(turn) { can_secure(turn.after, side, depth - 1, score) }
    }
  }
}

spec fn has_no_more_than_a_deal(game: Game) -> Bool {
  game.planet.aboard(:gold) <= 7 and game.planet.aboard(:teal) <= 7
}

// The best push for the side to move, looking `depth` turns ahead. The seed chooses among equals.
pub fn best_push(game: Game, depth: Int, seed: Int) -> Push? {
  require depth > 0

  // The page waits for this answer, so it would think forever without one.
  claim terminates
  claim never panics except ["deep recursion"]
  claim (result is none) == (game.mover() is none)
  claim if result is some(push) { game.allows(push) }

  // A search's time goes on following pushes, and this many take a few seconds.
  claim if has_no_more_than_a_deal(game) { Game.turn.calls.size <= 830_000 }

  // Pruning loses nothing: the push keeps any score that some push could make sure of.
  claim if result is some(push) and game.turn(push) is some(turn) {
    every goal: Score {
      if can_secure(game, turn.side, depth, goal) {
        can_secure(turn.after, turn.side, depth - 1, goal)
      }
    }
  }

  var rng = random.new(seed)
  var pushes = game.pushes()
  rng.shuffle(edit pushes)
  var best: Push? = none, best_score = -beyond_any_score
  turns = promising_first(game, pushes)
  prove if pushes.size > 0 { game.allows(pushes[0]) and game.turn(pushes[0]) is not none }
  prove every push: Push {
    if game.turn(push) is some(turn) { turns.has(turn) }
  }

  prove turns.is_empty() == (game.mover() is none)
  for tried, turn in turns {
    // Any score beats the starting one, so the first push that's tried is always taken.
    invariant (best is none) == (tried == 0)
    invariant -beyond_any_score <= best_score < beyond_any_score

    // The best push so far makes sure of its score, and none that's been tried makes sure of more.
    invariant if best is some(push) and game.turn(push) is some(chosen) {
      every goal: Int {
        if -beyond_any_score < goal <= best_score {
          can_secure(chosen.after, chosen.side, depth - 1, goal)
        }
      }
    }

    invariant every other in turns[..tried] {
      every goal: Int {
        if best_score < goal <= beyond_any_score {
          not can_secure(other.after, other.side, depth - 1, goal)
        }
      }
    }

    score = score_turn(turn, depth - 1, best_score, beyond_any_score)
    prove every goal: Int {
      if best_score < score and goal <= score { can_secure(turn.after, turn.side, depth - 1, goal) }
    } by {
      a_lower_score_is_no_harder(turn.after, turn.side, depth - 1, goal, score)
    }

    if score > best_score { (best, best_score) = (turn.push, score) }
  }

  prove every goal: Score {
    if game.mover() is some(side) and goal > best_score { not can_secure(game, side, depth, goal) }
  }

  best
}

// Whether a side can force a win in at most this many pushes, counting both sides'.
spec fn can_win_in(game: Game, side: Side, pushes: Int) -> Bool {
  claim if result { pushes >= 0 }
  decreases max(pushes, 0)

  if pushes <= 0 or game.mover() is none { return pushes >= 0 and game.standing == :won(side) }
  if game.mover() == side {
    any push: Push {
      game.turn(push) is some(turn) and can_win_in(turn.after, side, pushes - 1)
    }
  } else {
    every push: Push {
      if game.turn(push) is some(turn) { can_win_in(turn.after, side, pushes - 1) }
    }
  }
}

// These claims name no score, so they don't share a mistake in `appraise`. They hold for each
// number of pushes up to the depth, which means that a win is the quickest, and a loss the slowest.
pub proof fn no_win_is_put_off_and_no_loss_is_hurried(
  game: Game,
  depth: Int,
  seed: Int,
  pushes: Int,
) {
  require 1 <= pushes <= depth <= opening.first_ice
  claim if best_push(game, depth, seed) is some(push) and game.turn(push) is some(turn) {
    if can_win_in(game, turn.side, pushes) { can_win_in(turn.after, turn.side, pushes - 1) }
  }

  claim if best_push(game, depth, seed) is some(push) and game.turn(push) is some(turn) {
    other = turn.side.other()
    if can_win_in(turn.after, other, pushes - 1) { can_win_in(game, other, pushes) }
  }

  push = best_push(game, depth, seed) else return
  turn = game.turn(push) else return
  a_win_is_a_score(game, turn.side, depth, pushes)
  a_win_is_a_score(game, turn.side.other(), depth, pushes)
  a_win_is_a_score(turn.after, turn.side, depth - 1, pushes - 1)
  a_win_is_a_score(turn.after, turn.side.other(), depth - 1, pushes - 1)
  score = win_score + game.turns_left - pushes
  one_sides_gain_is_the_others_loss(game, turn.side.other(), depth, score)
}

// What a turn is worth to the side that takes it, with `depth` more turns of best play. The answer
// is exact only between `low` and `high`.
fn score_turn(turn: Turn, depth: Int, low: Int, high: Int) -> Int {
  proved require -beyond_any_score <= low < high <= beyond_any_score
  claim -beyond_any_score < result < beyond_any_score
  claim every goal: Int {
    if low < goal <= high {
      (result >= goal) == can_secure(turn.after, turn.side, depth, goal)
    }
  }

  decreases (max(depth, 0), 1)

  next = turn.after.mover()
  if depth <= 0 or next is none { return appraise(turn.after, turn.side) }
  if next == turn.side { return score_game(turn.after, depth, low, high) }
  prove every goal: Int {
    can_secure(turn.after, turn.side, depth, goal)
      != can_secure(turn.after, turn.side.other(), depth, 1 - goal)
  } by {
    one_sides_gain_is_the_others_loss(turn.after, turn.side, depth, goal)
  }

  -score_game(turn.after, depth, -high, -low)
}

fn score_game(game: Game, depth: Int, low: Int, high: Int) -> Int {
  proved require -beyond_any_score <= low < high <= beyond_any_score
  proved require depth > 0 and game.mover() is not none
  claim -beyond_any_score < result < beyond_any_score
  claim if game.mover() is some(side) {
    every goal: Int {
      if low < goal <= high { (result >= goal) == can_secure(game, side, depth, goal) }
    }
  }

  claim terminates
  decreases (depth, 0)

  var best = low
  turns = promising_first(game, game.pushes())
  prove every push: Push {
    if game.turn(push) is some(turn) { turns.has(turn) }
  }

  for tried, turn in turns {
    invariant every goal: Int {
      if low < goal <= best and game.mover() is some(side) { can_secure(game, side, depth, goal) }
    }

    invariant every other in turns[..tried] {
      every goal: Int {
        if best < goal <= high { not can_secure(other.after, other.side, depth - 1, goal) }
      }
    }

    best = max(best, score_turn(turn, depth - 1, best, high))
    if best >= high { break }
  }

  best
}

// Trying good turns first lets the search skip more of the bad ones.
fn promising_first(game: Game, pushes: [Push]) -> List<Turn> {
  claim every turn in result { game.turn(turn.push) == turn }
  claim every push in pushes {
    if game.turn(push) is some(turn) { result.has(turn) }
  }

  var turns = pushes.filter_map(push => game.turn(push))
  turns.sort_by(turn => -appraise(turn.after, turn.side))
  turns
}

// More turns left means an earlier end, so the search hurries to a win and puts off a loss.
fn appraise(game: Game, side: Side) -> Int {
  claim -beyond_any_score < result < beyond_any_score

  match game.standing {
    :won(winner) => sign(winner, side) * (win_score + game.turns_left)
    :drawn => 0
    :to_push(_) => game.planet.patches.sum(patch => appraise_patch(patch, side))
  }
}

fn appraise_patch(patch: Patch, side: Side) -> Int {
  distance = grid.distance(patch.cell)
  loose = boulder_score - step_cost * distance
  match patch.pile {
    :empty => 0
    :loose(boulder) => sign(boulder.side, side) * loose
    :stack(under, over) => {
      stacked = loose + stack_bonus
      pinned = if under.side == over.side { 0 } else { pin_cost * distance }
      sign(over.side, side) * stacked + sign(under.side, side) * (stacked - pinned)
    }
  }
}

fn sign(owner: Side, side: Side) -> Int {
  if owner == side { 1 } else { -1 }
}

// What it means for a push to score as well as any, and the lemmas by which the search's does.
part of search

type Score = Int where -beyond_any_score < it < beyond_any_score

// Whether a side can make sure of at least this score after `depth` more turns, whatever the other
// side does. It tries every push, and is what the search is proved against.
spec fn can_secure(game: Game, side: Side, depth: Int, score: Int) -> Bool {
  decreases max(depth, 0)

  if depth <= 0 or game.mover() is none { return appraise(game, side) >= score }
  if game.mover() == side {
    any push: Push {
      game.turn(push) is some(turn) and can_secure(turn.after, side, depth - 1, score)
    }
  } else {
    every push: Push {
      if game.turn(push) is some(turn) { can_secure(turn.after, side, depth - 1, score) }
    }
  }
}

// Pruning loses nothing: the push keeps any score that some push could make sure of.
spec fn scores_as_well_as_any(game: Game, push: Push, depth: Int) -> Bool {
  game.turn(push) is some(turn) and every goal: Score {
    if can_secure(game, turn.side, depth, goal) {
      can_secure(turn.after, turn.side, depth - 1, goal)
    }
  }
}

// The choice's push is as good as any, and its score can be made sure of.
spec fn is_best(game: Game, choice: Choice) -> Bool {
  scores_as_well_as_any(game, choice.push, choice.depth)
    and game.mover() is some(side)
    and can_secure(game, side, choice.depth, choice.score)
}

// How far `best_push` looks, when it's asked to look this far.
spec fn depth_looked(game: Game, asked: Int, seed: Int) -> Int {
  require asked > 0

  deepen(game, asked, seed, full_allowance)?.depth else 0
}

// A score that's found with pruning is right about each goal above `low` and up to `high`.
spec fn is_exact_between(
  game: Game,
  side: Side,
  depth: Int,
  low: Int,
  high: Int,
  score: Int,
) -> Bool {
  every goal: Int {
    if low < goal <= high { (score >= goal) == can_secure(game, side, depth, goal) }
  }
}

// The next three say what a loop knows of the best score so far.
spec fn mover_can_secure_all(game: Game, depth: Int, low: Int, best: Int) -> Bool {
  every goal: Int {
    if low < goal <= best and game.mover() is some(side) { can_secure(game, side, depth, goal) }
  }
}

spec fn makes_sure_of(game: Game, push: Push, depth: Int, best: Int) -> Bool {
  game.turn(push) is some(turn) and can_secure(game, turn.side, depth, best) and every goal: Int {
    if -beyond_any_score < goal <= best { can_secure(turn.after, turn.side, depth - 1, goal) }
  }
}

spec fn none_beats(turns: [Turn], depth: Int, best: Int, high: Int) -> Bool {
  every turn in turns {
    every goal: Int {
      if best < goal <= high { not can_secure(turn.after, turn.side, depth, goal) }
    }
  }
}

spec fn has_every_turn(game: Game, turns: [Turn]) -> Bool {
  every push: Push {
    if game.turn(push) is some(turn) { turns.has(turn) }
  }
}

proof fn every_gain_is_the_others_loss(game: Game, side: Side, depth: Int) {
  claim every goal: Int {
    can_secure(game, side, depth, goal) != can_secure(game, side.other(), depth, 1 - goal)
  } by {
    one_sides_gain_is_the_others_loss(game, side, depth, goal)
  }
}

proof fn every_lower_score_is_no_harder(game: Game, side: Side, depth: Int, score: Int) {
  claim every goal: Int {
    if goal <= score and can_secure(game, side, depth, score) {
      can_secure(game, side, depth, goal)
    }
  } by {
    a_lower_score_is_no_harder(game, side, depth, goal, score)
  }
}

proof fn one_sides_gain_is_the_others_loss(game: Game, side: Side, depth: Int, score: Int) {
  claim can_secure(game, side, depth, score) != can_secure(game, side.other(), depth, 1 - score)
  decreases max(depth, 0)

  if depth <= 0 or game.mover() is none {
    sum_scaled(
      game.planet.patches,
      -1,
      patch => appraise_patch(patch, side),
      patch => appraise_patch(patch, side.other()),
    )
    return
  }

  prove every push: Push {
    if game.turn(push) is some(turn) {
      can_secure(turn.after, side, depth - 1, score)
        != can_secure(turn.after, side.other(), depth - 1, 1 - score)
    }
  } by {
    if game.turn(push) is some(next) {
      one_sides_gain_is_the_others_loss(next.after, side, depth - 1, score)
    }
  }
}

proof fn a_lower_score_is_no_harder(game: Game, side: Side, depth: Int, lower: Int, higher: Int) {
  claim if lower <= higher and can_secure(game, side, depth, higher) {
    can_secure(game, side, depth, lower)
  }

  decreases max(depth, 0)

  if depth <= 0 { return }
  prove every push: Push {
    if game.turn(push) is some(turn)
        and lower <= higher
        and can_secure(turn.after, side, depth - 1, higher) {
      can_secure(turn.after, side, depth - 1, lower)
    }
  } by {
    if game.turn(push) is some(next) {
      a_lower_score_is_no_harder(next.after, side, depth - 1, lower, higher)
    }
  }
}

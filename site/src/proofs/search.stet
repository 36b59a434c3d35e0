// What the search's claims need: the terms in which its work is counted, and lemmas, each of which
// is an induction on the depth.
part of search

spec fn has_no_more_than_a_deal(game: Game) -> Bool {
  game.planet.aboard(:gold) <= 7 and game.planet.aboard(:teal) <= 7
}

// Each push that has been followed has come out of the allowance.
spec fn is_charged(at_first: Int, left: Int) -> Bool {
  left == max(at_first - Game.turn.calls.size, 0)
}

// What it would take to try everything, with seven boulders that each have six pushes.
spec fn most_followed(depth: Int) -> Int {
  if depth <= 0 { 0 } else if depth == 1 { 42 } else if depth == 2 { 1_806 } else { 75_894 }
}

// Only a look of three pushes or fewer goes on once the allowance has run out.
spec fn is_in_bounds(game: Game, depth: Int, allowance: Int) -> Bool {
  limit = if depth < 3 {
    most_followed(depth)
  } else if allowance == 0 {
    0
  } else {
    allowance + most_followed(3)
  }

  if has_no_more_than_a_deal(game) { Game.turn.calls.size <= limit } else { true }
}

// The same, once some of a game's pushes have been tried.
spec fn is_on_course(game: Game, depth: Int, allowance: Int, tried: Int) -> Bool {
  limit = if depth <= 3 {
    42 + tried * most_followed(depth - 1)
  } else {
    allowance + most_followed(3)
  }

  if has_no_more_than_a_deal(game) { Game.turn.calls.size <= limit } else { true }
}

proof fn one_sides_gain_is_the_others_loss(game: Game, side: Side, depth: Int, score: Int) {
  claim can_secure(game, side, depth, score) != can_secure(game, side.other(), depth, 1 - score)
  decreases max(depth, 0)

  if depth <= 0 or game.mover() is none {
    sum_scaled(
      game.planet.patches,
      -1,
      patch => appraise_patch(patch, side),
      patch => appraise_patch(patch, side.other()),
    )
    return
  }

  prove every push: Push {
    if game.turn(push) is some(turn) {
      can_secure(turn.after, side, depth - 1, score)
        != can_secure(turn.after, side.other(), depth - 1, 1 - score)
    }
  } by {
    if game.turn(push) is some(next) {
      one_sides_gain_is_the_others_loss(next.after, side, depth - 1, score)
    }
  }
}

proof fn a_lower_score_is_no_harder(game: Game, side: Side, depth: Int, lower: Int, higher: Int) {
  claim if lower <= higher and can_secure(game, side, depth, higher) {
    can_secure(game, side, depth, lower)
  }

  decreases max(depth, 0)

  if depth <= 0 { return }
  prove every push: Push {
    if game.turn(push) is some(turn)
        and lower <= higher
        and can_secure(turn.after, side, depth - 1, higher) {
      can_secure(turn.after, side, depth - 1, lower)
    }
  } by {
    if game.turn(push) is some(next) {
      a_lower_score_is_no_harder(next.after, side, depth - 1, lower, higher)
    }
  }
}

// The turns that are left date a win, and no game that's still on scores anywhere near one.
proof fn a_win_is_a_score(game: Game, side: Side, depth: Int, pushes: Int) {
  require 0 <= depth <= opening.first_ice and depth - opening.first_ice <= pushes <= depth
  claim can_win_in(game, side, pushes)
    == can_secure(game, side, depth, win_score + game.turns_left - pushes)
  claim if can_win_in(game, side, pushes) { game.turns_left - pushes < 175 }
  decreases depth

  if depth == 0 or game.mover() is none {
    sum_bounds(game.planet.patches, patch => appraise_patch(patch, side), -300, 300)
    return
  }

  score = win_score + game.turns_left - pushes
  prove every push: Push {
    if game.turn(push) is some(turn) {
      wins = can_win_in(turn.after, side, pushes - 1)
      wins == can_secure(turn.after, side, depth - 1, score)
        and (not wins or game.turns_left - pushes < 175)
    }
  } by {
    if game.turn(push) is some(next) { a_win_is_a_score(next.after, side, depth - 1, pushes - 1) }
  }

  prove game.pushes().size > 0
  first = game.pushes().first() else return
  prove game.allows(first)
  prove game.turn(first) is not none
  sample = game.turn(first) else return
  a_win_is_a_score(sample.after, side, depth - 1, pushes - 1)
  prove every push: Push {
    if pushes <= 0 and game.turn(push) is some(turn) {
      not can_secure(turn.after, side, depth - 1, score)
    }
  }

  prove if pushes <= 0 { not can_secure(game, side, depth, score) } by {
    cases game.mover() == side
  }

  prove if pushes > 0 {
    can_win_in(game, side, pushes) == can_secure(game, side, depth, score)
  } by {
    cases game.mover() == side
  }
}

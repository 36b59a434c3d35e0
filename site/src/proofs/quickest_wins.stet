// The proof that the search takes the quickest win and the slowest loss.
part of search

// Whether a side can force a win in at most this many pushes, counting both sides'.
spec fn can_win_in(game: Game, side: Side, pushes: Int) -> Bool {
  claim if result { pushes >= 0 }
  decreases max(pushes, 0)

  if pushes <= 0 or game.mover() is none { return pushes >= 0 and game.standing == :won(side) }
  if game.mover() == side {
    any push: Push {
      game.turn(push) is some(turn) and can_win_in(turn.after, side, pushes - 1)
    }
  } else {
    every push: Push {
      if game.turn(push) is some(turn) { can_win_in(turn.after, side, pushes - 1) }
    }
  }
}

// These claims name no score, so they don't share a mistake in `appraise`. They hold for each
// number of pushes as far as it looked, which means that a win is the quickest, and a loss the
// slowest.
pub proof fn no_win_is_put_off_and_no_loss_is_hurried(
  game: Game,
  asked: Int,
  seed: Int,
  pushes: Int,
) {
  require 1 <= pushes <= asked <= opening.first_ice

  spec looked = depth_looked(game, asked, seed)
  claim if pushes <= looked
      and best_push(game, asked, seed) is some(push)
      and game.turn(push) is some(turn) {
    if can_win_in(game, turn.side, pushes) { can_win_in(turn.after, turn.side, pushes - 1) }
  }

  claim if pushes <= looked
      and best_push(game, asked, seed) is some(push)
      and game.turn(push) is some(turn) {
    other = turn.side.other()
    if can_win_in(turn.after, other, pushes - 1) { can_win_in(game, other, pushes) }
  }

  choice = deepen(game, asked, seed, full_allowance) else return
  depth = choice.depth
  turn = game.turn(choice.push) else return
  if pushes > depth { return }
  a_win_is_a_score(game, turn.side, depth, pushes)
  a_win_is_a_score(game, turn.side.other(), depth, pushes)
  a_win_is_a_score(turn.after, turn.side, depth - 1, pushes - 1)
  a_win_is_a_score(turn.after, turn.side.other(), depth - 1, pushes - 1)
  score = score_of_win(game, pushes)
  one_sides_gain_is_the_others_loss(game, turn.side.other(), depth, score)
}

pub proof fn a_win_that_ends_the_search_is_forced(game: Game, asked: Int, seed: Int) {
  require 1 <= asked <= opening.first_ice
  claim if deepen(game, asked, seed, full_allowance) is some(choice)
      and game.mover() is some(side) {
    if is_win(game, choice) { can_win_in(game, side, choice.depth) }
  }

  choice = deepen(game, asked, seed, full_allowance) else return
  side = game.mover() else return
  a_win_is_a_score(game, side, choice.depth, choice.depth)
  a_lower_score_is_no_harder(
    game,
    side,
    choice.depth,
    score_of_win(game, choice.depth),
    choice.score,
  )
}

// The turns that are left date a win, and no game that's still on scores anywhere near one.
proof fn a_win_is_a_score(game: Game, side: Side, depth: Int, pushes: Int) {
  require 0 <= depth <= opening.first_ice and depth - opening.first_ice <= pushes <= depth
  claim can_win_in(game, side, pushes) == can_secure(game, side, depth, score_of_win(game, pushes))
  claim if can_win_in(game, side, pushes) { game.turns_left - pushes < 175 }
  decreases depth

  if depth == 0 or game.mover() is none {
    sum_bounds(game.planet.patches, patch => appraise_patch(patch, side), -300, 300)
    return
  }

  score = score_of_win(game, pushes)
  prove every push: Push {
    if game.turn(push) is some(turn) {
      wins = can_win_in(turn.after, side, pushes - 1)
      wins == can_secure(turn.after, side, depth - 1, score)
        and (not wins or game.turns_left - pushes < 175)
    }
  } by {
    if game.turn(push) is some(next) { a_win_is_a_score(next.after, side, depth - 1, pushes - 1) }
  }

  prove game.pushes().size > 0
  first = game.pushes().first() else return
  prove game.allows(first)
  prove game.turn(first) is not none
  sample = game.turn(first) else return
  a_win_is_a_score(sample.after, side, depth - 1, pushes - 1)
  prove every push: Push {
    if pushes <= 0 and game.turn(push) is some(turn) {
      not can_secure(turn.after, side, depth - 1, score)
    }
  }

  prove if pushes <= 0 { not can_secure(game, side, depth, score) } by {
    cases game.mover() == side
  }

  prove if pushes > 0 {
    can_win_in(game, side, pushes) == can_secure(game, side, depth, score)
  } by {
    cases game.mover() == side
  }
}

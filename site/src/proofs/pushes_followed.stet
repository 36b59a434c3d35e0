// The terms in which the search's work is counted. Following a push is one call of `Game.turn`.
part of search

spec fn has_no_more_than_a_deal(game: Game) -> Bool {
  game.planet.aboard(:gold) <= 7 and game.planet.aboard(:teal) <= 7
}

// Each push that has been followed has come out of the allowance.
spec fn is_charged(at_first: Int, left: Int) -> Bool {
  left == max(at_first - Game.turn.calls.size, 0)
}

// What it would take to try everything, with seven boulders that each have six pushes.
spec fn most_followed(depth: Int) -> Int {
  if depth <= 0 { 0 } else if depth == 1 { 42 } else if depth == 2 { 1_806 } else { 75_894 }
}

// Only a look of three pushes or fewer goes on once the allowance has run out.
spec fn is_in_bounds(game: Game, depth: Int, allowance: Int) -> Bool {
  limit = if depth < 3 {
    most_followed(depth)
  } else if allowance == 0 {
    0
  } else {
    allowance + most_followed(3)
  }

  if has_no_more_than_a_deal(game) { Game.turn.calls.size <= limit } else { true }
}

// The same, once some of a game's pushes have been tried.
spec fn is_on_course(game: Game, depth: Int, allowance: Int, tried: Int) -> Bool {
  limit = if depth <= 3 {
    42 + tried * most_followed(depth - 1)
  } else {
    allowance + most_followed(3)
  }

  if has_no_more_than_a_deal(game) { Game.turn.calls.size <= limit } else { true }
}

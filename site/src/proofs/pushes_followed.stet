// The terms in which the search's work is counted. Following a push is one call of `Game.turn`.
part of search

// A side has at most seven boulders, and a cell at most six neighbors.
const most_pushes_on_offer = 7 * 6

// The allowance can run out just as the last three pushes of a line begin, and those are finished.
const most_overrun = pushes_three_deep

// To look one further, a search follows each push on offer, and then searches after it.
const pushes_two_deep = most_pushes_on_offer * (1 + most_pushes_on_offer)  // 1,806
const pushes_three_deep = most_pushes_on_offer * (1 + pushes_two_deep)     // 75,894

// What it would take to try everything, to a depth of three or less.
spec fn pushes_in_full_search(depth: Int) -> Int {
  if depth <= 0 { return 0 }
  if depth == 1 {
    most_pushes_on_offer
  } else if depth == 2 {
    pushes_two_deep
  } else {
    pushes_three_deep
  }
}

// A position that has more boulders than a deal gives has no limit.
spec fn has_followed_at_most(game: Game, pushes: Int) -> Bool {
  is_dealt = game.planet.aboard(:gold) <= 7 and game.planet.aboard(:teal) <= 7
  if is_dealt { Game.turn.calls.size <= pushes } else { true }
}

// Each push that has been followed has come out of the allowance.
spec fn is_charged(at_first: Int, allowance: Allowance) -> Bool {
  allowance.left == max(at_first - Game.turn.calls.size, 0)
}

// The most pushes that it takes to score a position, with this much left of the allowance.
spec fn most_pushes_to_score(depth: Int, left: Int) -> Int {
  if depth < sure_depth { return pushes_in_full_search(depth) }
  if left == 0 { 0 } else { left + most_overrun }
}

// The most pushes that it takes to sort a position's turns, and then score `tried` of them.
spec fn most_pushes_to_try(tried: Int, depth: Int, left: Int) -> Int {
  if depth > sure_depth { return left + most_overrun }
  most_pushes_on_offer + tried * pushes_in_full_search(depth - 1)
}
